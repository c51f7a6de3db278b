import test_tabs { BrowserTab, css, open_tab, role, wait }
import ./helpers { in_row, meeting, open_paused, status, swap, tally }

with test_tabs

fn submit(tab: BrowserTab, start: Str, target: Str) {
  tab.type("Turn this word", start)
  tab.type("Into this one", target)
  tab.click("Put them on the wheels")
}

test "your own words get a par, and an address that opens them for a friend" {
  tab = open_paused()
  tab.click("Your own words")
  submit(tab, "Listen ", "silent")
  expect in_row(tab) == "LISTEN" and tally(tab) == "0 5 1/6"
  expect tab.address() == "/?turn=listen&into=silent"

  friend = open_tab(tab.address(), browser: "friend")
  expect in_row(friend) == "LISTEN" and friend.is_visible("A homemade round")
  friend.click("Rounds")
  friend.click(css(".round strong", text: "lemon into melon"))
  friend.reload()
  expect in_row(friend) == "LEMON"
}

test "words with no solution are refused with a reason, and the game is left as it was" {
  tab = open_paused()
  swap(tab, "EM")
  tab.click("Your own words")
  submit(tab, "lemon", "mango")
  expect tab.is_visible("No swaps can do that. Both words need exactly the same letters.")
  submit(tab, "lemon", "")
  expect tab.is_visible("Each word needs from 3 to 8 letters.")
  tab.type("Into this one", "m")
  expect tab.count(css("form [role=alert]")) == 0
  tab.press("escape")
  expect in_row(tab) == "LMEON" and tab.address() == "/"
}

test "a link to words with no solution opens the usual round, and says why" {
  tab = open_tab(each("/?turn=apple&into=grape", "/?turn=apple", "/?turn=%3Cb%3E&into=%3Eb%3C"))
  expect in_row(tab) == "LEMON" and tab.has_text(css(".toast"), "can't be played")
}

test "a word with more letters on the left wheel can be won" {
  tab = open_paused("/?turn=lemons&into=melons")
  expect meeting(tab) == "ON" and tally(tab) == "0 3 4/6"
  for pair in ["MS", "LM", "SL"] { swap(tab, pair) }
  wait(2s)
  expect status(tab).starts_with("MELONS in 3 swaps.") and tab.count(css(".wheel.home")) == 2
}

test "the shortest words can be won without the wheels moving" {
  tab = open_paused("/?turn=cat&into=act")
  swap(tab, "CA")
  wait(1s)
  expect status(tab).starts_with("ACT in 1 swap.")
  tab.click("See all the rounds")
  expect tab.is_visible("You have 0 of 36 stars.")
}

test "your own words can be sent to a friend even if they're also a built-in round" {
  tab = open_paused()
  tab.click("Your own words")
  submit(tab, "earth", "heart")
  expect in_row(open_tab(tab.address(), browser: "friend")) == "EARTH"
}

test "a no-break space is ignored after a pasted word, but refused inside one" {
  tab = open_paused()
  tab.click("Your own words")
  submit(tab, "lis\u{a0}ten", "silent")
  expect tab.is_visible("Use just the letters A to Z.")
  submit(tab, "listen\u{a0}", "silent")
  expect in_row(tab) == "LISTEN" and tally(tab) == "0 5 1/6"
}

test "no-break spaces are ignored at either end of either word in a link" {
  tab = open_tab("/?turn=%C2%A0%20listen%20%C2%A0&into=%20%C2%A0silent%C2%A0%C2%A0")
  expect in_row(tab) == "LISTEN" and tab.address() == "/?turn=listen&into=silent"
}
