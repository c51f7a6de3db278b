import test_tabs { css, open_tab, wait }
import ./helpers { in_row, meeting, open_paused, swap, tally }

with test_tabs

test "the wheels and the keys wait while the list is open, and the game is there afterward" {
  tab = open_tab("/")
  swap(tab, "LO")
  tab.click("Rounds")
  tab.press("r")
  wait(5s)
  tab.click(css(".round[aria-current=true]"))
  expect in_row(tab) == "OEMLN" and meeting(tab) == "OL"
}

test "a round can be chosen while the last is heading home, and that win still counts" {
  tab = open_paused()
  swap(tab, "LM")
  tab.click("Rounds")
  tab.click(css(".round strong", text: "raptor into parrot"))
  wait(2s)
  expect in_row(tab) == "RAPTOR" and tally(tab) == "0 3 2/6" and meeting(tab) == "RA"
  tab.click("Rounds")
  expect tab.is_visible("You have 3 of 36 stars.")
  expect tab.count(css(`li:first-child [fill="rgb(244 103 95)"]`)) == 1
}

test "choosing the round that was just won starts it again" {
  tab = open_paused()
  swap(tab, "LM")
  tab.click("Rounds")
  tab.click(css(".round[aria-current=true]"))
  expect in_row(tab) == "LEMON" and tally(tab) == "0 1 3/5"
}

test "two tabs add to the same scores, and a worse win takes nothing away" {
  (first, second) = (open_paused(), open_paused())
  second.click("Hint")
  swap(first, "LM")
  swap(second, "LM")
  wait(2s)
  second.click("Next round")
  second.click("Hint")
  for pair in ["RA", "AE"] { swap(second, pair) }
  first.click("Rounds")
  expect first.is_visible("You have 5 of 36 stars.")
  expect first.count(css(".gallery li:first-child .earned")) == 3
}
