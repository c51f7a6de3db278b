import test_tabs { css, wait }
import ./helpers {
  choose_round, in_row, meeting, on_wheels, open_paused, shows_paused, swap, tally,
}

with test_tabs

test "a round comes back paused at its last swap, and its swaps can be undone" {
  tab = open_paused()
  choose_round(tab, "earth into heart")
  for key in ["space", "right", "space", "right"] { tab.press(key) }
  tab.reload()
  wait(5s)
  expect in_row(tab) == "TRAEH" and on_wheels(tab) == "TRAEH" and tally(tab) == "2 4 1/5"
  expect shows_paused(tab) and meeting(tab) == "TE" and tab.address() == "/"
  tab.click("Undo")
  expect in_row(tab) == "ERATH" and tally(tab) == "1 4 1/5"
  tab.click("Undo")
  wait(2s)
  expect in_row(tab) == "EARTH" and tally(tab) == "0 4 0/5" and tab.count(css(".wheel.home")) == 2
}

test "a hint still counts after a reload, and a spelled word doesn't come back" {
  tab = open_paused()
  tab.click("Hint")
  tab.reload()
  swap(tab, "LM")
  wait(2s)
  expect tab.count(css(".prize .earned")) == 2
  tab.reload()
  expect in_row(tab) == "BREAD" and tally(tab) == "0 2 2/5"
}

test "a round that was just chosen or restarted comes back at the marks, and turning" {
  tab = open_paused()
  choose_round(tab, "ocean into canoe")
  tab.reload()
  expect in_row(tab) == "OCEAN" and tally(tab) == "0 5 0/5"
  tab.press("space")
  expect in_row(tab) == "OECAN"
  tab.click("Restart")
  tab.reload()
  expect in_row(tab) == "OCEAN" and tally(tab) == "0 5 0/5" and meeting(tab) == "CE"
  wait(3s)
  expect meeting(tab) == "OA"
}

test "homemade words return to the address, and a link to another pair replaces them" {
  tab = open_paused("/?turn=listen&into=silent")
  tab.press("space")
  tab.visit("/")
  expect in_row(tab) == "ILSTEN" and tally(tab) == "1 5 0/6"
  expect tab.address() == "/?turn=listen&into=silent"
  tab.visit("/?turn=cat&into=act")
  tab.visit("/?turn=listen&into=silent")
  expect in_row(tab) == "LISTEN" and tally(tab) == "0 5 1/6"
}
