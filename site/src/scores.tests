import test_tabs { BrowserTab, css, wait }
import ./helpers { in_row, open_paused, status, swap }

with test_tabs

expect [0, 1, 2, 3].map(over => stars_for(over, false)) == [3, 2, 2, 1]
expect [0, 1, 2, 3].map(over => stars_for(over, true)) == [2, 2, 2, 1]

// The stars that the gallery shows for the first few rounds.
fn saved_stars(tab: BrowserTab, rounds: Size = 3) -> List<Int> {
  tab.click("Rounds")
  earned = List.filled_by(rounds, i => tab.count(css(".gallery li:nth-child({i + 1}) .earned")))
  tab.click("Close")
  earned
}

test "par earns three stars, and the next visit starts at the next round" {
  tab = open_paused()
  swap(tab, "LM")
  tab.press("h")
  wait(2s)
  expect status(tab) == "MELON in 1 swap. That's par, and it can't be done in fewer!"
  expect tab.count(css(".prize .earned")) == 3
  tab.reload()
  expect in_row(tab) == "BREAD"
}

test "a hint costs the third star, until the round is restarted" {
  tab = open_paused()
  tab.click("Hint")
  swap(tab, "LM")
  wait(2s)
  expect status(tab) == "MELON in 1 swap. That's par. Do it without a hint for the third star."
  expect tab.count(css(".prize .earned")) == 2
  tab.click("Restart")
  swap(tab, "LM")
  wait(2s)
  expect tab.count(css(".prize .earned")) == 3
}

test "a hint still costs the third star after a swap and an undo, which cost nothing themselves" {
  (keys, stars) = each(("h space u", 2), ("space h u", 2), ("space u", 3))
  tab = open_paused()
  for key in keys.split(' ') { tab.press(key) }
  expect in_row(tab) == "LEMON" and tab.count(css(".hinted")) == 0
  expect saved_stars(tab) == [0, 0, 0]
  swap(tab, "LM")
  wait(2s)
  expect tab.count(css(".prize .earned")) == stars and saved_stars(tab) == [stars, 0, 0]
}

test "two swaps over par earn two stars, and a better win later raises just that round's" {
  tab = open_paused()
  for pair in ["EM", "ME", "LM"] { swap(tab, pair) }
  wait(2s)
  expect status(tab) == "MELON in 3 swaps. That's 2 over par."
  expect saved_stars(tab) == [2, 0, 0]
  tab.click("Restart")
  swap(tab, "LM")
  tab.reload()
  expect saved_stars(tab) == [3, 0, 0]
}

test "a long way round earns one star" {
  tab = open_paused()
  for pair in ["EM", "ME", "LO", "OL", "LM"] { swap(tab, pair) }
  wait(2s)
  expect status(tab) == "MELON in 5 swaps. That's 4 over par."
  expect tab.count(css(".prize .earned")) == 1
}

test "saved scores that make no sense are ignored" {
  tab = open_paused()
  tab.store(:local, "lemon-into-melon.scores", `{"best":{"lemon into melon":99}}`)
  tab.reload()
  expect in_row(tab) == "LEMON"
}

fn open_with_scores(text: Str) -> BrowserTab {
  tab = open_paused()
  tab.store(:local, "lemon-into-melon.scores", text)
  tab.reload()
  tab
}

test "damaged scores spare the others, and so does the next win" {
  tab = open_with_scores(
    `{"best":{"lemon into melon":3,"bread into beard":99,"earth into heart":2,"ocean into canoe":"x"}}`
  )
  expect in_row(tab) == "BREAD" and saved_stars(tab, rounds: 4) == [3, 0, 2, 0]
  for pair in ["RA", "AE"] { swap(tab, pair) }
  tab.reload()
  expect in_row(tab) == "OCEAN" and saved_stars(tab, rounds: 4) == [3, 3, 2, 0]
}
