import test_tabs { css, open_blank_tab, wait }
import ./art/any_words { chick, egg }
import ./helpers {
  by_wheel, challenge_scores_key, choose_round, in_row, meeting, on_wheels, open_paused, press_all,
  prize, round_key, scores_key, shows_drawing, shows_paused, swap, tally,
}

with test_tabs

test "a round comes back paused at its last swap, and its swaps can be undone" {
  tab = open_paused()
  choose_round(tab, "earth into heart")
  press_all(tab, "space right space right")
  tab.reload()
  wait(5s)
  expect in_row(tab) == "TRAEH" and on_wheels(tab) == "TRAEH" and tally(tab) == "2 4 1/5"
  expect shows_paused(tab) and meeting(tab) == "TE" and tab.address() == "/"
  tab.click("Undo")
  expect in_row(tab) == "ERATH" and tally(tab) == "1 4 1/5"
  tab.click("Undo")
  wait(2s)
  expect in_row(tab) == "EARTH" and tally(tab) == "0 4 0/5" and tab.count(css(".wheel.home")) == 2
}

test "a hint still counts after a reload, and a spelled word doesn't come back" {
  tab = open_paused()
  tab.click("Hint")
  tab.reload()
  swap(tab, "LM")
  wait(2s)
  expect prize(tab) == 2
  tab.reload()
  expect in_row(tab) == "BREAD" and tally(tab) == "0 2 2/5"
}

test "a round that was just chosen or restarted comes back at the marks, and turning" {
  tab = open_paused()
  choose_round(tab, "ocean into canoe")
  tab.reload()
  expect in_row(tab) == "OCEAN" and tally(tab) == "0 5 0/5"
  tab.press("space")
  expect in_row(tab) == "OECAN"
  tab.click("Restart")
  tab.reload()
  expect in_row(tab) == "OCEAN" and tally(tab) == "0 5 0/5" and meeting(tab) == "CE"
  wait(3s)
  expect meeting(tab) == "OA"
}

test "homemade words return to the address, and a link to another pair replaces them" {
  tab = open_paused("/?turn=listen&into=silent")
  tab.press("space")
  tab.visit("/")
  expect in_row(tab) == "ILSTEN" and tally(tab) == "1 5 0/6"
  expect tab.address() == "/?turn=listen&into=silent"
  tab.visit("/?turn=cat&into=act")
  tab.visit("/?turn=listen&into=silent")
  expect in_row(tab) == "LISTEN" and tally(tab) == "0 5 1/6"
}

test "a link to the same pair opens the kept round, as does one that's refused" {
  (link, toasts) = each(("/?turn=LISTEN&into=%20Silent", 0), ("/?turn=apple&into=grape", 1))
  tab = open_paused("/?turn=listen&into=silent")
  tab.press("space")
  tab.visit(link)
  expect in_row(tab) == "ILSTEN" and tab.address() == "/?turn=listen&into=silent"
  expect tab.count(css(".toast"), showing: "can't be played") == toasts
}

test "an undo is kept, and a hint outlasts it and any number of reloads" {
  tab = open_paused()
  for key in each(["h", "space", "u"], ["space", "h", "u"]) {
    tab.press(key)
    tab.reload()
  }

  expect in_row(tab) == "LEMON" and tally(tab) == "0 1 3/5"
  swap(tab, "LM")
  wait(2s)
  expect prize(tab) == 2
}

test "another tab's round stays kept through turns, keys that change nothing, and a win" {
  first = open_paused()
  first.press("h")
  second = open_paused("/?turn=earth&into=heart")
  second.press("space")
  press_all(first, "right left u h")
  swap(first, "LM")
  second.reload()
  expect in_row(first) == "MELON" and in_row(second) == "ERATH"
}

test "keys on a won round don't clear the same words, begun again in another tab" {
  first = open_paused("/?turn=lemon&into=melon")
  swap(first, "LM")
  second = open_paused("/?turn=lemon&into=melon")
  second.press("space")
  press_all(first, "space u h")
  second.reload()
  expect in_row(second) == "LMEON"
}

test "a kept round that makes no sense, or is spelled, is ignored and changes no score" {
  intact = `{"start":"cat","target":"act","swaps":[1],"was_hinted":false}`
  (part, damage) = each(
    ("[1]", "[0]"),
    ("[1]", "[0,1]"),
    ("[1]", "[3]"),
    ("[1]", "[-1]"),
    ("[1]", "[0.5]"),
    ("[1]", "[99999999999999999999]"),
    ("act", "dog"),
    ("act", "cat"),
    (`,"was_hinted":false`, ""),
    ("}", ""),
    ("}", `,"left":0}`),
    ("}", `,"left":3}`),
    ("}", `,"left":-1}`),
    ("}", `,"left":"two"}`),
  )
  (address, word) = each(("/", "LEMON"), ("/?turn=cat&into=act", "CAT"))
  earned = `{"best":{"cat into act":2}}`
  tab = open_blank_tab()
  tab.store(:local, scores_key, earned)
  tab.store(:local, round_key, intact)
  tab.visit(address)
  expect in_row(tab) == "TAC"

  tab.store(:local, round_key, intact.replace(part, damage))
  tab.visit(address)
  wait(2s)
  expect in_row(tab) == word and tally(tab).starts_with("0 ") and not shows_paused(tab)
  expect tab.stored(:local, scores_key) == earned
}

test "if the browser can't save, play goes on just as it does in one that can" {
  (full, roomy) = (open_paused(), open_paused(browser: "roomy"))
  full.set_storage_full(true)
  for tab in [full, roomy] {
    choose_round(tab, "bread into beard")
    press_all(tab, "space h u r")
    swap(tab, "RA")
  }

  expect full.screen() == roomy.screen() and full.stored(:local, round_key) is none
  swap(full, "AE")
  wait(2s)
  expect in_row(full) == "BEARD" and prize(full) == 3
}

fn kept_bread(swaps: Str, mode: Str = `"laps"`) -> Text {
  `{"start":"bread","target":"beard","was_hinted":false,"swaps":` + swaps + `,"mode":` + mode + "}"
}

test "a kept challenge can be won, and its stars are saved apart" {
  earned = `{"best":{"bread into beard":1}}`
  tab = open_paused()
  tab.store(:local, scores_key, earned)
  tab.store(:local, round_key, kept_bread("[4]"))
  tab.reload()
  swap(tab, "AE")
  expect tab.stored(:local, challenge_scores_key) == `{"best":{"bread into beard":3}}`
  expect tab.stored(:local, scores_key) == earned
}

test "a kept challenge whose swaps break its rules is ignored, as is an unknown mode" {
  broken = each(
    kept_bread("[4,4]"),
    kept_bread("[4,3]"),
    kept_bread("[4,12]"),
    kept_bread("[4,6]"),
    kept_bread("[4]", mode: `"timed"`),
  )
  tab = open_blank_tab()
  tab.store(:local, round_key, kept_bread("[4,11]"))
  tab.visit("/")
  expect in_row(tab) == "DAERB"

  tab.store(:local, round_key, broken)
  tab.visit("/")
  expect in_row(tab) == "LEMON" and tab.stored(:local, challenge_scores_key) is none
}

test "a round that was kept before wheels could be chosen comes back on its usual ones" {
  tab = open_blank_tab()
  tab.store(
    :local,
    round_key,
    `{"start":"lemons","target":"melons","swaps":[0],"was_hinted":false}`,
  )
  tab.visit(each("/", "/?turn=lemons&into=melons"))
  expect in_row(tab) == "LEMNOS" and tally(tab) == "1 3 2/6"
  expect tab.address() == "/?turn=lemons&into=melons"
}

test "a kept round comes back on its chosen wheels, unless they have no solution" {
  (left, word, counts) = each(("1", "ELMONS", "1 1 3/6"), ("2", "LEMON", "0 1 3/5"))
  tab = open_blank_tab()
  round = `{"start":"lemons","target":"melons","swaps":[0],"was_hinted":false,"left":` + left + "}"
  tab.store(:local, round_key, round)
  tab.visit("/")
  expect in_row(tab) == word and tally(tab) == counts
}

test "a win on some wheels doesn't clear the same words, begun on others in another tab" {
  (usual, chosen) = ("/?turn=lemon&into=melon", "/?turn=lemon&into=melon&left=1")
  (won, begun, letters) = each((usual, chosen, "E LMON"), (chosen, usual, "LM EON"))
  (first, second) = (open_paused(won), open_paused(begun))
  second.press("space")
  swap(first, "LM")
  second.visit("/")
  expect in_row(first) == "MELON" and by_wheel(second) == letters
}

test "homemade words turn an egg into a chick, and are saved by their title, wheels and mode" {
  tab = open_paused("/?turn=cat&into=act")
  expect shows_drawing(tab, egg)
  tab.press("space")
  wait(2s)
  expect shows_drawing(tab, chick)

  tab.visit("/?turn=cat&into=act&left=2&mode=laps")
  tab.press("p")
  for (keys, word) in [("space", "CTA"), ("right space", "ATC"), ("right space", "ACT")] {
    press_all(tab, keys)
    expect in_row(tab) == word
  }

  expect tab.stored(:local, scores_key) == `{"best":{"cat into act":3}}`
  expect tab.stored(:local, challenge_scores_key) == `{"best":{"cat into act, split 2":3}}`
}
