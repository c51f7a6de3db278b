import test_tabs { css, open_tab, role, wait }
import ./helpers {
  by_wheel, in_row, meeting, on_wheels, open_paused, press_all, prize, status, swap, tally,
}

with test_tabs

test "the first screen shows the word, its target and what's out of place" {
  tab = open_tab("/")
  expect tab.texts(css("h1")) == ["lemon into melon"]
  expect on_wheels(tab) == "LEMON" and in_row(tab) == "LEMON"
  expect tab.texts(css(".goal")).join("") == "MELON"
  expect tab.texts(css(".wanted")) == ["M", "L"]
  expect tab.texts(css(".tile.right")).join("") == "EONEON"
  expect tally(tab) == "0 1 3/5"
}

test "the wheels turn by themselves, and a press trades the pair that meet" {
  tab = open_tab("/")
  wait(1.5s)
  for pair in ["EM", "LO", "EN", "LM", "EO", "LN", "EM"] {
    expect meeting(tab) == pair
    wait(1.4s)
  }

  tab.click("Swap L and O")
  expect on_wheels(tab) == "OEMLN" and in_row(tab) == "OEMLN"
  expect tally(tab) == "1 1 2/5"
}

test "the lemon wilts after a bad swap, and becomes a melon when the letters are right" {
  (yellow, red) =
    (css(`.picture [fill="rgb(255 219 61)"]`), css(`.picture [fill="rgb(244 103 95)"]`))
  body = css(".picture path:first-child")
  tab = open_paused()
  fresh = tab.attribute(body, "d")
  swap(tab, "EM")
  wait(2s)
  expect tab.is_visible(role(:img, "Picture: lemon, wilting")) and tab.attribute(body, "d") != fresh
  tab.click("Undo")
  wait(2s)
  expect tab.attribute(body, "d") == fresh and tab.count(yellow) > 0 and tab.count(red) == 0
  swap(tab, "LM")
  wait(2s)
  expect tab.is_visible(role(:img, "Picture: melon"))
    and tab.count(yellow) == 0
    and tab.count(red) == 1
}

test "the round in README.md plays as it's shown, however long the wheels have run" {
  tab = open_tab("/?turn=bread&into=beard")
  expect by_wheel(tab) == "BR EAD"
  wait(each(0s, 5s))
  tab.press("p")
  for (keys, word, button) in [
    ("r", "BREAD", "Swap R and E"),
    ("right right right right", "BREAD", "Swap R and A"),
    ("space", "BAERD", "Swap A and R"),
    ("right right", "BAERD", "Swap A and E"),
    ("space", "BEARD", "Next round"),
  ] {
    press_all(tab, keys)
    wait(1s)
    expect in_row(tab) == word and tab.name_of(css(".big")) == button
  }

  expect tab.is_visible(role(:img, "Picture: beard")) and prize(tab) == 3
  expect status(tab) == "BEARD in 2 swaps. That's par, and it can't be done in fewer!"
}

test "muting is remembered" {
  tab = open_tab("/")
  tab.click("Mute")
  tab.reload()
  tab.click("Unmute")
  expect tab.is_visible("Mute")
}

test "random use never breaks the page" {
  set_time_limit(120s)
  tab = open_tab("/")
  tab.run_random_steps(80)
}

test "between two meetings, the wheels are drawn on their way to the next" {
  tab = open_tab("/")
  wait(2.1s)
  transform = tab.attribute(css(".lemon .turning"), "transform") else ""
  degrees = transform.replace("rotate(", "").replace(")", "").to_float() else panic("no angle")
  expect meeting(tab) == "EM" and 5.0 < degrees < 90.0
}

test "each letter of the target stands under its tile" {
  tab = open_tab("/")
  for (x, above, below) in [(-121, "L", "M"), (-65, "E", "E"), (9, "M", "L"), (121, "N", "N")] {
    expect tab.texts(css(".word [transform='translate({x}.0 0.0)']")) == [above]
    expect tab.texts(css(".goal[x='{x}']")) == [below]
  }
}
