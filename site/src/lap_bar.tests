import test_tabs { becomes_true, css, open_tab, wait }
import ./helpers {
  choose_round, enter_own_words, in_row, laps, meeting, open_challenge, open_paused, press_all,
  prize, scores_key, shows_paused, status, swap, tally,
}

with test_tabs

test "the switch begins the same words afresh, and forgets a hint" {
  tab = open_paused()
  press_all(tab, "h space")
  expect laps(tab) == "" and not tab.is_checked("Lap challenge")
  tab.click("Lap challenge")
  expect in_row(tab) == "LEMON" and tally(tab) == "0 1 3/5" and tab.is_checked("Lap challenge")
  expect laps(tab) == "Lap 1 of 1, 6 steps left"
  press_all(tab, "right right right space")
  wait(2s)
  expect status(tab) == "MELON in 1 swap. That's par, the fewest that can do it in 1 lap!"
  expect prize(tab) == 3 and tab.count(css(".wheel.home")) == 2
  expect tab.stored(:local, scores_key) is none

  tab.click("Lap challenge")
  expect in_row(tab) == "LEMON" and laps(tab) == ""
}

test "a meeting allows one swap, and turning back stops there" {
  tab = open_challenge(title: "bread into beard")
  press_all(tab, "right right right right space space left")
  expect in_row(tab) == "BAERD" and tally(tab) == "1 2 3/5"
  expect laps(tab) == "Lap 1 of 2, 8 steps left"
  expect tab.is_disabled("Swapped") and tab.is_disabled("Turn back")
  press_all(tab, "right right")
  expect laps(tab) == "Lap 2 of 2, 6 steps left"
  press_all(tab, "left left left")
  expect laps(tab) == "Lap 1 of 2, 8 steps left"
  press_all(tab, "right right space")
  wait(2s)
  expect in_row(tab) == "BEARD" and prize(tab) == 3
}

test "only the meetings that are within the allowance are shown as coming" {
  tab = open_challenge()
  press_all(tab, "right right right")
  expect tab.texts(css(".coming span")) == ["E · O", "L · N"]
  press_all(tab, "right right")
  expect tab.texts(css(".coming")) == ["This is the last meeting."]
  expect laps(tab) == "Lap 1 of 1, 1 step left"
  tab.press("right")
  expect tab.count(css(".coming span")) == 0 and meeting(tab) == ""
}

test "running wheels stop at their marks when the laps run out, and going back pauses them" {
  (key, steps_left, is_paused) =
    each(("left", "1 step", true), ("u", "6 steps", true), ("r", "6 steps", false))
  tab = open_challenge()
  tab.set_frame_rate(10)
  press_all(tab, "space p")
  wait(15s)
  expect status(tab).starts_with("Out of laps") and laps(tab) == "Lap 1 of 1, 0 steps left"
  expect tab.count(css(".wheel.home")) == 2 and not shows_paused(tab)
  expect tab.is_disabled("Out of laps") and tab.is_disabled("Turn ahead")
  tab.press(key)
  wait(if is_paused { 5s } else { 1s })
  expect laps(tab) == "Lap 1 of 1, {steps_left} left" and shows_paused(tab) == is_paused
}

test "Restart, Next round, Rounds and Your own words keep the mode" {
  tab = open_challenge()
  press_all(tab, "right space r")
  expect laps(tab) == "Lap 1 of 1, 6 steps left"
  swap(tab, "LM")
  wait(2s)
  tab.click("Next round")
  expect in_row(tab) == "BREAD" and laps(tab) == "Lap 1 of 2, 12 steps left"
  choose_round(tab, "rescue into secure")
  expect laps(tab) == "Lap 1 of 3, 15 steps left"
  enter_own_words(tab, "alert", "alter")
  expect tally(tab) == "0 6 2/5" and laps(tab) == "Lap 1 of 2, 12 steps left"
}

test "a challenge comes back paused at its last swap's lap and step" {
  tab = open_challenge(title: "rescue into secure")
  press_all(tab, "right right right space right right right right space right right right")
  expect laps(tab) == "Lap 3 of 3, 5 steps left"
  tab.reload()
  wait(5s)
  expect in_row(tab) == "CESURE" and tally(tab) == "2 3 4/6" and shows_paused(tab)
  expect laps(tab) == "Lap 2 of 3, 8 steps left"
  tab.click("Undo")
  expect in_row(tab) == "UESCRE" and laps(tab) == "Lap 2 of 3, 8 steps left"
  tab.click("Undo")
  expect in_row(tab) == "RESCUE" and laps(tab) == "Lap 1 of 3, 12 steps left"
}

test "after a challenge is won, a visit starts in ordinary play, at the first round not won there" {
  tab = open_challenge()
  swap(tab, "LM")
  tab.reload()
  expect in_row(tab) == "LEMON" and laps(tab) == ""
}

test "the keys still work once the button that was clicked has been disabled" {
  tab = open_tab("/")
  tab.click("Pause")
  tab.click("Lap challenge")

  // A swap is heard, so this runs in Chromium.
  tab.press("space")
  for _ in 0..6 { tab.click("Turn ahead") }
  tab.press("left")
  expect tally(tab) == "1 1 2/5" and laps(tab) == "Lap 1 of 1, 1 step left"
}

test "a challenge loses no step while a dialog is open, and runs on once it's closed" {
  tab = open_tab("/?turn=bread&into=beard&mode=laps")
  tab.set_frame_rate(10)
  expect becomes_true(5s, () => laps(tab) == "Lap 1 of 2, 11 steps left")
  for panel in ["How to play", "Your own words"] {
    tab.click(panel)
    wait(30s)
    expect laps(tab) == "Lap 1 of 2, 11 steps left"
    tab.click("Close")
  }

  wait(2s)
  expect laps(tab) == "Lap 1 of 2, 10 steps left" and not shows_paused(tab)
}
