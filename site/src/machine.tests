import test_tabs { BrowserTab, css, open_tab, wait }
import ./helpers { at_the_gate, meeting, open_paused, press_all }

with test_tabs

// The right wheel of the first round has three letters, and turns counterclockwise.
fn steps_drawn(tab: BrowserTab) -> F64 {
  transform = tab.attribute(css(".wheel:not(.lemon) .turning"), "transform") else panic("no wheel")
  degrees = transform.replace("rotate(", "").replace(")", "").to_float() else panic("no angle")
  degrees / -120.0
}

// A whole turn looks like none, so this takes the shorter way round.
fn steps_between(from: F64, to: F64) -> F64 { to - from - 3.0 * ((to - from) / 3.0).round() }

test "after a key, the wheels glide the right way and the right distance, without a leap" {
  (earlier_keys, key, distance) = each(
    ("right", "right", 1.0),
    ("left", "right", 1.0),
    ("right left", "left", -1.0),
    ("space right right", "u", -2.0),
    ("left space right right", "u", -2.0),
    ("right right right", "space", 3.0),
  )
  tab = open_paused()
  press_all(tab, earlier_keys)
  wait(2s)

  var drawn = steps_drawn(tab), moved = 0.0
  tab.press(key)
  expect steps_between(drawn, steps_drawn(tab)) == 0.0
  for _ in 0..30 {
    wait(50ms)
    change = steps_between(drawn, steps_drawn(tab))
    expect change * distance >= 0.0
    moved += change
    drawn = steps_drawn(tab)
  }

  expect (moved - distance).abs() < 0.001
}

test "a restart puts the wheels at their marks, where they wait" {
  tab = open_tab("/")
  wait(3.5s)
  expect tab.count(css(".wheel.home")) == 0
  tab.click("Restart")
  wait(1.4s)
  expect steps_drawn(tab) == 0.0
}

test "the wheels don't turn while the tab is hidden, or leap when it comes back" {
  tab = open_tab("/")
  wait(2.9s)
  expect meeting(tab) == "LO"
  tab.hide()
  wait(20s)
  tab.show()
  wait(300ms)
  expect meeting(tab) == "LO"
}

test "a held arrow repeats, but only once the wheels have caught up" {
  (key, pairs) = each(("right", ["LO", "EN"]), ("left", ["LN", "EO"]))
  tab = open_paused()
  tab.key_down(key)
  for pair in pairs {
    for _ in 0..3 { tab.key_repeat(key) }
    expect meeting(tab) == pair
    wait(500ms)
  }
}

test "two seconds after several undos, the pair to swap is back at the gate" {
  tab = open_paused("/?turn=teardrop&into=predator")
  for _ in 0..6 { press_all(tab, "left space") }
  for _ in 0..6 { tab.press("u") }
  wait(2s)
  expect meeting(tab) == "TP" and at_the_gate(tab) == "TP"
}

test "however many moves are made at once, the drawing catches up in two seconds" {
  set_time_limit(120s)
  words = each("turn=teardrop&into=predator", "turn=lemons&into=melons")
  (earlier_keys, keys) = each(
    ("left space", "u"),
    ("right right space", "u"),
    ("left space", "u left"),
    ("space", "right right right"),
    ("space", "left left left"),
    ("left space", "u space"),
  )
  tab = open_paused("/?{words}")
  tab.set_frame_rate(20)
  if each(false, true) { tab.press("p") }
  for burst in [earlier_keys, keys] {
    for _ in 0..9 { press_all(tab, burst) }
  }

  // Whirling wheels could pass the right place by chance, so this looks more than once.
  wait(2s)
  for _ in 0..3 {
    expect at_the_gate(tab) == meeting(tab)
    wait(300ms)
  }
}

test "a wheel with one letter shows all round its tile, and nothing covers its mark" {
  (on_left, on_right) = (".wheel.lemon", ".wheel:not(.lemon)")
  (link, side) = each(
    ("/?turn=cat&into=act", on_left),
    ("/?turn=stop&into=pots", on_left),
    ("/?turn=rescue&into=secure", on_left),
    ("/?turn=stressed&into=desserts&left=1", on_left),
    ("/?turn=cat&into=act&left=2", on_right),
    ("/?turn=stressed&into=desserts&left=7", on_right),
  )
  tab = open_paused(link)
  tab.resize(320, 568)
  (wheel, mark) =
    (tab.bounding_box(css("{side} .rind")), tab.bounding_box(css("{side} .wheel-mark")))
  expect wheel.width > 2.0 * tab.bounding_boxes(css(".machine .face"))[0].width
  expect mark.width >= 10.0 and mark.y >= wheel.y
  expect not tab.bounding_boxes(css(".machine .tile, .gate")).any(box => box.overlaps(mark))
}
