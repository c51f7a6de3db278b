import test_tabs { css, open_tab, wait }
import ./helpers { in_row, meeting, on_wheels, tally }

with test_tabs

test "the first screen shows the word, its target and what's out of place" {
  tab = open_tab("/")
  expect tab.texts(css("h1")) == ["lemon into melon"]
  expect on_wheels(tab) == "LEMON" and in_row(tab) == "LEMON"
  expect tab.texts(css(".goal")).join("") == "MELON"
  expect tab.texts(css(".wanted")) == ["M", "L"]
  expect tab.texts(css(".tile.right")).join("") == "EONEON"
  expect tally(tab) == "0 1 3/5"
}

test "the wheels turn by themselves, and a press trades the pair that meet" {
  tab = open_tab("/")
  wait(1.5s)
  for pair in ["EM", "LO", "EN", "LM", "EO", "LN", "EM"] {
    expect meeting(tab) == pair
    wait(1.4s)
  }

  tab.click("Swap L and O")
  expect on_wheels(tab) == "OEMLN" and in_row(tab) == "OEMLN"
  expect tally(tab) == "1 1 2/5"
}
