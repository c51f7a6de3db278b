import test_tabs { BrowserTab, css, open_blank_tab, open_tab, wait }
import ./helpers {
  at_the_gate, in_row, is_squarely_in_the_gate, meeting, open_paused, press_all, shows_paused,
  status, swap, tally,
}

with test_tabs

test "paused wheels stay still, turn by hand in both directions, and go on afterward" {
  tab = open_paused()
  wait(5s)
  expect meeting(tab) == "EM" and tab.texts(css(".coming span")) == ["L · O", "E · N", "L · M"]
  tab.click("Turn back")
  expect tab.is_visible("Swap L and N")
  expect tab.texts(css(".coming span")) == ["E · M", "L · O", "E · N"]
  tab.click("Turn ahead")
  tab.click("Turn ahead")
  wait(1s)
  expect tab.attribute(css(".lemon .turning"), "transform") == "rotate(180.0)"
  expect tab.attribute(css(".wheel:not(.lemon) .turning"), "transform") == "rotate(-120.0)"
  expect at_the_gate(tab) == "LO" and is_squarely_in_the_gate(tab)
  expect tab.attribute(css(".bridge"), "d") == "M-121 -28V-42q0 -16 16 -16H49q16 0 16 16V-28"
  expect meeting(tab) == "LO" and tab.count(css(".wheel.home")) == 0
  tab.click("Pause")
  wait(2s)
  expect meeting(tab) == "EN"
}

test "undo takes back one swap at a time, and restart takes back them all" {
  tab = open_paused()
  expect tab.is_disabled("Undo")
  swap(tab, "LO")
  swap(tab, "EN")
  tab.click("Turn ahead")
  expect in_row(tab) == "ONMLE" and tally(tab) == "2 1 0/5"
  tab.click("Undo")
  expect in_row(tab) == "OEMLN" and meeting(tab) == "EN" and tally(tab) == "1 1 2/5"
  tab.click("Restart")
  expect in_row(tab) == "LEMON" and meeting(tab) == "EM" and tally(tab) == "0 1 3/5"
}

test "a hint marks a best swap, and goes when the letters change" {
  tab = open_paused()
  tab.click("Hint")
  expect status(tab) == "Swap the blue L and M when they meet."
  expect tab.texts(css(".hinted > text")) == ["L", "M", "L", "M"]
  swap(tab, "EN")
  expect tab.count(css(".hinted")) == 0
  tab.click("Hint")
  expect tab.count(css(".hinted")) == 4
  tab.click("Undo")
  expect tab.count(css(".hinted")) == 0
}

test "Space swaps just once, whichever button was last clicked" {
  tab = open_paused()
  tab.press("space")
  expect tally(tab) == "1 1 2/5" and shows_paused(tab)
  tab.click("Swap M and E")
  tab.press("space")
  expect tally(tab) == "3 1 2/5"
}

test "Shift and Space swaps once, and Space with Ctrl, Alt or Meta leaves the round alone" {
  button = each("Restart", "Undo", "Hint", "Lap challenge")
  tab = open_paused("/?turn=earth&into=heart")
  tab.click("Restart")
  press_all(tab, "space right space right")
  tab.focus(button)
  for keys in ["ctrl+space", "alt+space", "meta+space"] {
    tab.press(keys)
    expect in_row(tab) == "TRAEH"
      and tally(tab).starts_with("2 ")
      and tab.count(css(".hinted")) == 0
  }

  tab.key_down("shift")
  tab.key_down("space")
  for _ in 0..3 { tab.key_repeat("space") }
  tab.key_up("space")
  tab.key_up("shift")
  expect in_row(tab) == "THAER" and tally(tab).starts_with("3 ")
  tab.reload()
  expect in_row(tab) == "THAER" and tally(tab).starts_with("3 ")
}

const every_button: List<Text> = [
  "Rounds",
  "Your own words",
  "How to play",
  "Unmute",
  "Lap challenge",
  css(".big"),
  "Turn back",
  "Pause",
  "Turn ahead",
  "Undo",
  "Restart",
  "Hint",
  css(".toast button"),
  css("[role=alert] button"),
]

// A link's warning and a failed save each bring a button, and a swap enables Undo.
fn open_with_every_button(browser: Str) -> BrowserTab {
  tab = open_tab("/?turn=apple&into=grape", browser: browser)
  tab.set_storage_full(true)
  tab.click("Pause")
  tab.click("Mute")
  tab.press("space")
  expect tab.count(css("button")) == every_button.size
  tab
}

test "whatever has the focus and whatever is held, Space presses the big button or none" {
  set_time_limit(120s)
  button = every_button[each(0..every_button.size)]
  (tab, plain) = (open_with_every_button("tab"), open_with_every_button("plain"))
  for combination in 0..16 {
    var held = List<Text>()
    for bit, key in ["shift", "ctrl", "alt", "meta"] {
      if (combination >> bit) & 1 == 1 { held.push(key) }
    }

    tab.focus(button)
    for key in held + ["space"] { tab.key_down(key) }
    for key in held + ["space"] {
      tab.key_repeat("space")
      tab.key_up(key)
    }

    if held.all(key => key == "shift") { plain.press("space") }
    expect tab.screen() == plain.screen()
  }
}

test "Space doesn't press a button that the mouse is holding down" {
  tab = open_tab("/?turn=earth&into=heart")
  tab.click("Pause")

  // A swap is heard, so this runs in Chromium.
  tab.press("space")
  tab.hover("Restart")
  tab.pointer_down()
  press_all(tab, "ctrl+space space")
  expect tally(tab) == "2 4 0/5"
}

test "in a dialog, Space and Enter press the button that has the focus" {
  tab = open_paused()
  tab.click("How to play")
  tab.press_in("Brisk", each("space", "shift+space", "ctrl+space", "enter"))
  expect tab.attribute("Brisk", "aria-pressed") == "true" and tally(tab) == "0 1 3/5"
}

test "keys can't disturb a spelled word, which comes home even while paused" {
  tab = open_tab("/")
  press_all(tab, "p left left left space space u right h")
  wait(3s)
  expect tally(tab) == "1 1 5/5" and tab.count(css(".wheel.home")) == 2
}

test "the wheels start paused for someone who asks for less motion" {
  tab = open_blank_tab()
  tab.set_reduced_motion(true)
  tab.visit("/")
  wait(5s)
  expect meeting(tab) == "EM"
}

test "holding Space swaps once" {
  tab = open_paused()
  tab.key_down("space")
  for _ in 0..3 { tab.key_repeat("space") }
  tab.key_up("space")
  expect tally(tab) == "1 1 2/5"
}

test "a double click on Next round doesn't make a swap" {
  tab = open_paused()
  swap(tab, "LM")
  wait(2s)
  tab.double_click("Next round")
  expect in_row(tab) == "BREAD"
}

test "holding Space on See all the rounds leaves the list open" {
  tab = open_paused("/?turn=cat&into=act")
  tab.press("space")
  wait(1s)
  tab.key_down("space")
  tab.key_repeat("space")
  tab.key_up("space")
  expect tab.is_visible(css(".gallery"))
}

// What the page shows after a key, in a browser of its own.
fn screen_after(key: Str, on_button: Str, is_won: Bool, repeats: Int) -> Text {
  tab = open_tab("/?turn=tea&into=ate", browser: "{repeats} repeats")
  tab.click("Mute")
  press_all(tab, "p space right")
  if is_won { tab.press("space") }
  wait(1.5s)
  expect tab.is_visible(css(".prize")) == is_won

  tab.focus(on_button)
  tab.key_down(key)
  for _ in 0..repeats { tab.key_repeat(key) }
  tab.key_up(key)
  tab.screen()
}

test "holding any key but an arrow does just what one press does" {
  big = css(".big")
  (key, button) = each(
    ("space", big),
    ("space", "Rounds"),
    ("enter", big),
    ("enter", "Pause"),
    ("space", "Lap challenge"),
    ("enter", "Lap challenge"),
    ("enter", "Rounds"),
    ("enter", "Your own words"),
    ("enter", "How to play"),
    ("p", big),
    ("u", big),
    ("r", big),
    ("h", big),
  )
  is_won = each(false, true)
  expect screen_after(key, button, is_won, 3) == screen_after(key, button, is_won, 0)
}

test "a hint doesn't read as advice to swap another pair that has the same letters" {
  tab = open_paused("/?turn=raptor&into=parrot")
  swap(tab, "RT")
  tab.click("Hint")
  expect tab.texts(css(".word .hinted")) == ["T", "R"] and tab.count(css(".meeting.hinted")) == 1
  expect tab.is_visible("Swap T and R")
  expect status(tab) == "This is another T and R. Wait for the blue pair."
}

test "a player who goes by the hints' words, and sees no colors, wins in par" {
  (start, target, par) = each(
    ("rescue", "secure", 3),
    ("raptor", "parrot", 3),
    ("present", "serpent", 3),
    ("terrain", "trainer", 4),
    ("stressed", "desserts", 5),
    ("teardrop", "predator", 5),
    ("aaabbbbb", "bbbbbaaa", 3),
  )
  (tab, arrow) = (open_paused("/?turn={start}&into={target}"), each("right", "left"))
  for _ in 0..par {
    tab.press("h")
    for _ in 0..15 {
      offer = tab.name_of(css(".big"))
      if status(tab).replace("the blue ", "").starts_with(offer) { break }
      tab.press(arrow)
    }

    tab.press("space")
  }

  expect in_row(tab) == target.upper_ascii()
}
