import test_tabs { BrowserTab, css, open_tab, role, wait }
import ./helpers {
  by_wheel, choose_round, in_row, laps, meeting, open_paused, press_all, shows_paused, status, swap,
  tally, type_words,
}

with test_tabs

fn submit(tab: BrowserTab, start: Str, target: Str, left: Str = "") {
  type_words(tab, start, target)
  tab.type("Letters on the left wheel", left)
  tab.click("Put them on the wheels")
}

test "your own words get a par, and an address that opens them for a friend" {
  tab = open_paused()
  tab.click("Your own words")
  submit(tab, "Listen ", "silent")
  expect in_row(tab) == "LISTEN" and tally(tab) == "0 5 1/6"
  expect tab.address() == "/?turn=listen&into=silent"

  friend = open_tab(tab.address(), browser: "friend")
  expect in_row(friend) == "LISTEN" and friend.is_visible("A homemade round")
  choose_round(friend, "lemon into melon")
  friend.reload()
  expect in_row(friend) == "LEMON"
}

test "words with no solution are refused with a reason, and the game is left as it was" {
  tab = open_paused()
  swap(tab, "EM")
  tab.click("Your own words")
  submit(tab, "lemon", "mango")
  expect tab.is_visible("No swaps can do that. Both words need exactly the same letters.")
  submit(tab, "lemon", "")
  expect tab.is_visible("Each word needs from 3 to 8 letters.")
  tab.type("Into this one", "m")
  expect tab.count(css("form [role=alert]")) == 0
  tab.press("escape")
  expect in_row(tab) == "LMEON" and tab.address() == "/"
}

test "a link to words with no solution opens the usual round, and says why" {
  tab = open_tab(each("/?turn=apple&into=grape", "/?turn=apple", "/?turn=%3Cb%3E&into=%3Eb%3C"))
  expect in_row(tab) == "LEMON" and tab.has_text(css(".toast"), "can't be played")
}

test "a word with more letters on the left wheel can be won" {
  tab = open_paused("/?turn=lemons&into=melons")
  expect meeting(tab) == "ON" and tally(tab) == "0 3 4/6"
  for pair in ["MS", "LM", "SL"] { swap(tab, pair) }
  wait(2s)
  expect status(tab).starts_with("MELONS in 3 swaps.") and tab.count(css(".wheel.home")) == 2
}

test "the shortest words can be won without the wheels moving" {
  tab = open_paused("/?turn=cat&into=act")
  swap(tab, "CA")
  wait(1s)
  expect status(tab).starts_with("ACT in 1 swap.")
  tab.click("See all the rounds")
  expect tab.is_visible("You have 0 of 36 stars.")
}

test "your own words can be sent to a friend even if they're also a built-in round" {
  tab = open_paused()
  tab.click("Your own words")
  submit(tab, "earth", "heart")
  expect in_row(open_tab(tab.address(), browser: "friend")) == "EARTH"
}

test "a no-break space is ignored after a pasted word, but refused inside one" {
  tab = open_paused()
  tab.click("Your own words")
  submit(tab, "lis\u{a0}ten", "silent")
  expect tab.is_visible("Use just the letters A to Z.")
  submit(tab, "listen\u{a0}", "silent")
  expect in_row(tab) == "LISTEN" and tally(tab) == "0 5 1/6"
}

test "no-break spaces are ignored at either end of either word in a link" {
  tab = open_tab("/?turn=%C2%A0%20listen%20%C2%A0&into=%20%C2%A0silent%C2%A0%C2%A0")
  expect in_row(tab) == "LISTEN" and tab.address() == "/?turn=listen&into=silent"
}

test "the chosen wheels set the par, and go in the address unless they're the usual ones" {
  tab = open_paused()
  for (start, target, left, letters, par, ending) in [
    ("alert", "alter", "3", "ALE RT", 2, "&left=3"),
    ("alert", "alter", "", "AL ERT", 4, ""),
    ("stop", "pots", " 3 ", "STO P", 4, "&left=3"),
    ("lemons", "melons", "", "LEMO NS", 3, ""),
    ("lemons", "melons", "4", "LEMO NS", 3, ""),
    ("lemons", "melons", "1", "L EMONS", 1, "&left=1"),
  ] {
    tab.click("Your own words")
    submit(tab, start, target, left: left)
    expect tab.address() == "/?turn={start}&into={target}{ending}"
    friend = open_tab(tab.address(), browser: "friend")
    for it in [tab, friend] {
      expect by_wheel(it) == letters and tally(it).starts_with("0 {par} ")
    }

    friend.close()
  }
}

test "a number is refused with its reason, after any fault in the words, and the game is left" {
  tab = open_paused()
  swap(tab, "EM")
  tab.click("Your own words")
  for (start, target, left, reason) in [
    ("stop", "pots", "0", "Each wheel needs at least one of the word's letters."),
    ("stop", "pots", "2", "The two wheels can't be the same size."),
    ("stop", "pots", "4", "Each wheel needs at least one of the word's letters."),
    ("stop", "pots", "1.5", "Give the letters on the left wheel as a whole number, in digits."),
    ("stop", "pots", "one", "Give the letters on the left wheel as a whole number, in digits."),
    ("stop", "pot", "9", "No swaps can do that. Both words need exactly the same letters."),
    (
      "lemons",
      "melons",
      "2",
      "No swaps can do that on those wheels, since some letters never meet.",
    ),
  ] {
    submit(tab, start, target, left: left)
    expect tab.texts(css("form [role=alert]")) == [reason]
    expect in_row(tab) == "LMEON" and tally(tab) == "1 1 2/5" and tab.address() == "/"
  }

  tab.type("Letters on the left wheel", "1")
  expect tab.count(css("form [role=alert]")) == 0
}

test "the switch and Restart keep the chosen wheels, and the form keeps the mode" {
  set_time_limit(120s)
  tab = open_paused()
  tab.click("Your own words")
  submit(tab, "triangle", "integral", left: "7")
  expect by_wheel(tab) == "TRIANGL E" and tally(tab) == "0 9 0/8"
  tab.click("Lap challenge")
  tab.press("space")
  tab.click("Restart")
  expect by_wheel(tab) == "TRIANGL E" and laps(tab) == "Lap 1 of 4, 28 steps left"
  expect tab.address() == "/?turn=triangle&into=integral&left=7&mode=laps"

  tab.click("Your own words")
  submit(tab, "earth", "heart", left: "4")
  expect laps(tab) == "Lap 1 of 4, 16 steps left"
  tab.click("Lap challenge")
  expect by_wheel(tab) == "EART H" and tab.address() == "/?turn=earth&into=heart&left=4"
}

test "on a small phone, the form shows its longest refusal and its button without scrolling" {
  tab = open_paused()
  tab.resize(320, 568)
  tab.click("Your own words")
  submit(tab, "lemons", "melons", left: "2")
  wait(1s)
  (frame, title) = (tab.bounding_box(css("dialog")), tab.bounding_box(css("dialog h2")))
  button = tab.bounding_box("Put them on the wheels")
  expect frame.y <= title.y and button.y + button.height <= frame.y + frame.height
}

test "in the form, the game's keys only type, and closing it drops what was typed" {
  tab = open_paused("/?turn=earth&into=heart")
  tab.press("space")
  tab.click("Your own words")
  press_all(tab, "h u r p space r")
  expect tab.value("Turn this word") == "hurp r"
  tab.click("Close")
  expect in_row(tab) == "ERATH" and tally(tab) == "1 4 1/5" and shows_paused(tab)
  expect tab.count(css(".hinted")) == 0

  tab.click("Your own words")
  for field in ["Turn this word", "Into this one", "Letters on the left wheel"] {
    expect tab.value(field) == ""
  }
}
