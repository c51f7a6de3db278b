import test_tabs { css, role, wait }
import ./helpers { in_row, open_paused, shows_drawing, swap, swap_as_hinted, tally }

// These were worked out by a separate program.
const pars = [1, 2, 4, 5, 3, 3, 2, 2, 3, 4, 5, 5]

expect built_in.map(it => it.par) == pars
expect built_in.map(it => it.start.size) == [5, 5, 5, 5, 6, 6, 7, 7, 7, 7, 8, 8]

test "each round's challenge has its allowance, and the ordinary par" {
  expect built_in.map(it => it.allowance) == [1, 2, 1, 2, 3, 2, 1, 1, 1, 2, 1, 1]
  expect built_in.map(it => Int(it.puzzle().in_mode(:laps).par())) == pars
}

test "a visit starts at the first round with no stars, or at the very first if all have some" {
  var so_far = Scores {}
  so_far.record("teardrop into predator", 3)
  for unplayed in built_in[..11] {
    expect first_to_play(so_far).title == unplayed.title
    so_far.record(unplayed.title, 1)
  }

  expect first_to_play(so_far).title == "lemon into melon"
}

test "each round leads to the next, and following the hints wins it in par" with test_tabs {
  set_time_limit(120s)
  tab = open_paused()
  tab.set_frame_rate(10)
  for i, par in pars {
    (start, target) = (built_in[i].start.upper_ascii(), built_in[i].target.upper_ascii())
    if i > 0 { tab.click("Next round") }
    expect tab.is_visible("Round {i + 1} of {pars.size}") and in_row(tab) == start
    expect tab.is_visible(role(:img, "Picture: {start.lower_ascii()}"))
    for _ in 0..par {
      tab.click("Hint")
      swap_as_hinted(tab)
    }

    wait(3s)
    expect in_row(tab) == target and tally(tab) == "{par} {par} {target.size}/{target.size}"
    expect tab.is_visible(role(:img, "Picture: {target.lower_ascii()}"))
    expect shows_drawing(tab, built_in[i].after)
  }

  tab.click("See all the rounds")
  expect not tab.is_visible("Next round") and tab.is_visible("You have 24 of 36 stars.")
  expect tab.texts(css(".round small")) == pars.map(par => "Par {par}")
}

test "Space goes on to the next round, but only once the wheels are home" with test_tabs {
  tab = open_paused()
  swap(tab, "LM")
  wait(500ms)
  tab.press("space")
  expect in_row(tab) == "MELON" and tab.is_disabled("Heading home…")
  wait(2s)
  expect tab.count(css(".wheel.home")) == 2
  tab.press("space")
  expect in_row(tab) == "BREAD" and tally(tab) == "0 2 2/5"
  swap(tab, "RA")
  expect tab.is_visible(role(:img, "Picture: 33% of the way from bread to beard"))
}
