import test_tabs { BrowserTab, css, open_tab, wait }
import ./helpers { meeting, open_paused }

with test_tabs

// The right wheel of the first round has three letters, and turns counterclockwise.
fn steps_drawn(tab: BrowserTab) -> F64 {
  transform = tab.attribute(css(".wheel:not(.lemon) .turning"), "transform") else panic("no wheel")
  degrees = transform.replace("rotate(", "").replace(")", "").to_float() else panic("no angle")
  degrees / -120.0
}

// A whole turn looks like none, so this takes the shorter way round.
fn steps_between(from: F64, to: F64) -> F64 { to - from - 3.0 * ((to - from) / 3.0).round() }

test "after a key, the wheels glide the right way and the right distance, without a leap" {
  (earlier_keys, key, distance) = each(
    ("right", "right", 1.0),
    ("left", "right", 1.0),
    ("right left", "left", -1.0),
    ("space right right", "u", -2.0),
    ("left space right right", "u", -2.0),
    ("right right right", "space", 3.0),
  )
  tab = open_paused()
  for earlier in earlier_keys.split(' ') { tab.press(earlier) }
  wait(2s)

  var drawn = steps_drawn(tab), moved = 0.0
  tab.press(key)
  expect steps_between(drawn, steps_drawn(tab)) == 0.0
  for _ in 0..30 {
    wait(50ms)
    change = steps_between(drawn, steps_drawn(tab))
    expect change * distance >= 0.0
    moved += change
    drawn = steps_drawn(tab)
  }

  expect (moved - distance).abs() < 0.001
}

test "a restart puts the wheels at their marks, where they wait" {
  tab = open_tab("/")
  wait(3.5s)
  expect tab.count(css(".wheel.home")) == 0
  tab.click("Restart")
  wait(1.4s)
  expect steps_drawn(tab) == 0.0
}

test "the wheels don't turn while the tab is hidden, or leap when it comes back" {
  tab = open_tab("/")
  wait(2.9s)
  expect meeting(tab) == "LO"
  tab.hide()
  wait(20s)
  tab.show()
  wait(300ms)
  expect meeting(tab) == "LO"
}

test "a held arrow repeats, but only once the wheels have caught up" {
  (key, pairs) = each(("right", ["LO", "EN"]), ("left", ["LN", "EO"]))
  tab = open_paused()
  tab.key_down(key)
  for pair in pairs {
    for _ in 0..3 { tab.key_repeat(key) }
    expect meeting(tab) == pair
    wait(500ms)
  }
}
