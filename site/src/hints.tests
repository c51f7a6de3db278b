import test_tabs { css, open_tab, wait }
import ./helpers {
  at_the_gate, choose_round, in_row, is_squarely_in_the_gate, laps, meeting, open_challenge,
  open_paused, press_all, prize, shows_paused, status, swap, tally,
}

with test_tabs

test "out of laps, a hint says how far to turn back, and that costs the third star" {
  tab = open_challenge()
  tab.press("left")
  expect laps(tab) == "Lap 1 of 1, 6 steps left"
  for _ in 0..6 { tab.press("right") }
  before = tab.screen()
  press_all(tab, "space right")
  expect status(tab).starts_with("Out of laps") and tab.screen() == before
  tab.click("Hint")
  expect status(tab) == "Out of laps. Turn back 3 steps."
  press_all(tab, "left left left")
  expect status(tab).starts_with("The wheels are paused.")
  tab.click("Swap L and M")
  wait(2s)
  expect in_row(tab) == "MELON" and prize(tab) == 2
}

test "a hint leads back to a finish, and the next goes when its meeting has passed" {
  tab = open_challenge(title: "earth into heart")
  press_all(tab, "space right right space right space h")
  expect in_row(tab) == "AHETR" and tab.count(css(".hinted")) == 0
  for (way, key) in [
    ("Undo 2 swaps, then turn back 1 step", "u"),
    ("Undo 1 swap, then turn back 1 step", "u"),
    ("Turn back 1 step", "left"),
  ] {
    expect status(tab) == "It can't be finished from here. {way}."
    tab.press(key)
  }

  expect in_row(tab) == "ERATH" and laps(tab) == "Lap 1 of 1, 5 steps left"
  tab.press("h")
  expect status(tab) == "Swap the blue E and T when they meet."
  expect tab.texts(css(".word .hinted")) == ["E", "T"]
  tab.press("right")
  expect status(tab).starts_with("The wheels are paused.") and tab.count(css(".hinted")) == 0
}

test "running wheels leave a hint behind, and a way back pauses them, each time it's asked" {
  tab = open_challenge()
  tab.set_frame_rate(10)
  press_all(tab, "h p")
  wait(4s)
  expect tab.count(css(".hinted")) == 4 and not shows_paused(tab)
  wait(2s)
  expect tab.count(css(".hinted")) == 0 and laps(tab) == "Lap 1 of 1, 2 steps left"
  press_all(tab, "h p h")
  wait(5s)
  expect status(tab).ends_with("Turn back 1 step.") and shows_paused(tab)
}

test "a hint that's asked for as its letters part is still there ten seconds later" {
  tab = open_tab("/?turn=lemon&into=melon&mode=laps")
  tab.click("Mute")

  // Step 3 ends at 6.4 seconds.
  wait(6.33s)
  tab.press("h")
  wait(10s)
  expect shows_paused(tab) and laps(tab) == "Lap 1 of 1, 3 steps left"
  expect status(tab) == "Swap the blue L and M when they meet."
  expect at_the_gate(tab) == "LM" and is_squarely_in_the_gate(tab)
  expect tab.texts(css(".machine .hinted > text")) == ["L", "M"]
  tab.press("space")
  wait(2s)
  expect in_row(tab) == "MELON" and prize(tab) == 2
}

test "a hint that's already showing pauses the wheels again, and goes once they run past it" {
  tab = open_tab("/?turn=lemon&into=melon&mode=laps")
  tab.set_frame_rate(10)
  for steps_left in [6, 5] {
    tab.click("Hint")
    wait(5s)
    expect shows_paused(tab) and laps(tab) == "Lap 1 of 1, {steps_left} steps left"
    tab.click("Pause")
    wait(2s)
  }

  wait(1.5s)
  expect tab.count(css(".hinted")) == 4 and laps(tab) == "Lap 1 of 1, 3 steps left"
  wait(1.4s)
  expect tab.count(css(".hinted")) == 0 and laps(tab) == "Lap 1 of 1, 2 steps left"
}

type Key = space | left | right | u | r | h | p

// A key, and the tenths of a second that pass before it.
data Press { tenths: u8, key: Key }
type Presses = List<Press> where it.size <= 6

test "whenever a challenge's hint is asked for, nothing changes until the player's next move" (
  presses: Presses,
  last_tenths: u8,
) {
  set_time_limit(120s)
  tab = open_tab("/?turn=bread&into=beard&mode=laps")
  tab.set_frame_rate(10)
  tab.click("Mute")
  for press in presses + [Press { tenths: last_tenths, key: :h }] {
    wait(100ms * (Int(press.tenths) % 60))
    asked_at = laps(tab)
    tab.press(press.key.name)
    if press.key != :h or tab.is_disabled("Hint") { continue }

    // This is long enough for running wheels to use up both laps.
    shown = tab.screen()
    wait(20s)
    expect tab.screen() == shown and laps(tab) == asked_at and shows_paused(tab)
    expect ["blue", "Undo", "Turn back"].any(advice => status(tab).contains(advice))
  }
}

test "in ordinary play, a hint leaves the wheels running" {
  tab = open_tab("/?turn=lemon&into=melon")
  tab.click("Hint")
  wait(3s)
  expect not shows_paused(tab) and meeting(tab) == "LO" and tab.count(css(".hinted")) == 4
}

test "a way back still counts as a hint after a reload" {
  tab = open_challenge()
  press_all(tab, "right right right right h")
  tab.reload()
  swap(tab, "LM")
  wait(2s)
  expect tally(tab) == "1 1 5/5" and prize(tab) == 2
}

test "eight different letters in three laps get their first swap, and a way back" {
  set_time_limit(120s)
  tab = open_paused("/?turn=abcdefgh&into=abcghdef&mode=laps")
  expect laps(tab) == "Lap 1 of 3, 45 steps left" and tally(tab) == "0 8 3/8"
  tab.press("h")
  expect tab.count(css(".hinted")) == 4
  for _ in 0..45 { tab.press("right") }
  tab.press("h")
  expect status(tab).starts_with("Out of laps. Turn back ")
}

test "choosing the challenge that's under way keeps its step and its hint" {
  tab = open_paused("/?turn=bread&into=beard&mode=laps")
  press_all(tab, "right right right right space right h")
  expect status(tab) == "Swap the blue A and E when they meet."
  choose_round(tab, "bread into beard")
  expect in_row(tab) == "BAERD" and laps(tab) == "Lap 1 of 2, 7 steps left"
  expect status(tab) == "Swap the blue A and E when they meet."
  press_all(tab, "right space")
  wait(2s)
  expect in_row(tab) == "BEARD" and prize(tab) == 2
}

test "the switch drops a challenge's hint, and leaves the wheels as the hint paused them" {
  tab = open_tab("/?turn=bread&into=beard&mode=laps")
  tab.press("h")
  expect shows_paused(tab) and status(tab) == "Swap the blue R and A when they meet."
  tab.click("Lap challenge")
  expect laps(tab) == "" and shows_paused(tab) and tab.count(css(".hinted")) == 0
  expect tab.address() == "/?turn=bread&into=beard"
}
