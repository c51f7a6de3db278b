import test_tabs { css, open_tab, wait }
import ./helpers {
  challenge_scores_key, choose_round, in_row, laps, meeting, open_challenge, open_paused, press_all,
  prize, scores_key, swap, tally,
}

with test_tabs

test "the wheels and the keys wait while the list is open, and the game is there afterward" {
  tab = open_tab("/")
  swap(tab, "LO")
  tab.click("Rounds")
  tab.press("r")
  wait(5s)
  tab.click(css(".round[aria-current=true]"))
  expect in_row(tab) == "OEMLN" and meeting(tab) == "OL"
}

test "a round can be chosen while the last is heading home, and that win still counts" {
  tab = open_paused()
  swap(tab, "LM")
  choose_round(tab, "raptor into parrot")
  wait(2s)
  expect in_row(tab) == "RAPTOR" and tally(tab) == "0 3 2/6" and meeting(tab) == "RA"
  tab.click("Rounds")
  expect tab.is_visible("You have 3 of 36 stars.")
  expect tab.count(css(`li:first-child [fill="rgb(244 103 95)"]`)) == 1
}

test "choosing the round that was just won starts it again" {
  tab = open_paused()
  swap(tab, "LM")
  tab.click("Rounds")
  tab.click(css(".round[aria-current=true]"))
  expect in_row(tab) == "LEMON" and tally(tab) == "0 1 3/5"
}

test "two tabs add to the same scores, and a worse win takes nothing away" {
  (first, second) = (open_paused(), open_paused())
  second.click("Hint")
  swap(first, "LM")
  swap(second, "LM")
  wait(2s)
  second.click("Next round")
  second.click("Hint")
  for pair in ["RA", "AE"] { swap(second, pair) }
  first.click("Rounds")
  expect first.is_visible("You have 5 of 36 stars.")
  expect first.count(css(".gallery li:first-child .earned")) == 3
}

test "the list shows each round's allowance, its stars in both modes, and two totals" {
  tab = open_challenge(title: "earth into heart")
  tab.store(:local, scores_key, `{"best":{"earth into heart":2}}`)
  expect laps(tab) == "Lap 1 of 1, 6 steps left"
  for (keys, word) in [
    ("space", "ERATH"),
    ("right space", "TRAEH"),
    ("right right right space", "TEARH"),
    ("right space", "HEART"),
  ] {
    press_all(tab, keys)
    expect in_row(tab) == word
  }

  wait(2s)
  expect prize(tab) == 3
  tab.click("Rounds")
  expect tab.count(css("li:nth-child(3) small .earned")) == 2
  expect tab.count(css("li:nth-child(3) .challenge .earned")) == 3
  expect tab.count(css(".gallery .earned")) == 5
  expect tab.is_visible("You have 2 of 36 stars.")
  expect tab.is_visible("In the Lap challenge, you have 3 of 36.")
  expect tab.texts(css(".challenge"))[..5]
    == ["In 1 lap", "In 2 laps", "In 1 lap", "In 2 laps", "In 3 laps"]
  tab.click("Close")
  tab.click("Next round")
  expect in_row(tab) == "OCEAN" and laps(tab) == "Lap 1 of 2, 12 steps left"
}

test "two tabs win the same words in different modes, and neither changes the other's stars" {
  (challenge, ordinary) = (open_challenge(), open_paused("/?turn=lemon&into=melon"))
  ordinary.click("Hint")
  for tab in each([challenge, ordinary], [ordinary, challenge]) { swap(tab, "LM") }
  challenge.click("Rounds")
  expect challenge.count(css("small .earned")) == 2
    and challenge.count(css(".challenge .earned")) == 3
}

test "a damaged challenge score spares the others, and a challenge's win shows its picture" {
  tab = open_tab("/")
  earned = `{"best":{"lemon into melon":1,"bread into beard":9}}`
  tab.store(:local, challenge_scores_key, earned)
  tab.click("Rounds")
  expect tab.is_visible("You have 0 of 36 stars.")
  expect tab.is_visible("In the Lap challenge, you have 1 of 36.")
  expect tab.count(css(`li:first-child [fill="rgb(244 103 95)"]`)) == 1
}
