import test_tabs { BrowserTab, css, wait }
import ./helpers { in_row, open_paused, press_all, prize, scores_key, status, swap }
import ./rounds { built_in }

with test_tabs

// The stars that the gallery shows for the first few rounds.
fn saved_stars(tab: BrowserTab, rounds: Size = 3) -> List<Int> {
  tab.click("Rounds")
  earned = List.filled_by(rounds, i => tab.count(css(".gallery li:nth-child({i + 1}) .earned")))
  tab.click("Close")
  earned
}

test "par earns three stars, and the next visit starts at the next round" {
  tab = open_paused()
  swap(tab, "LM")
  tab.press("h")
  wait(2s)
  expect status(tab) == "MELON in 1 swap. That's par, and it can't be done in fewer!"
  expect prize(tab) == 3
  tab.reload()
  expect in_row(tab) == "BREAD"
}

test "a hint costs the third star, until the round is restarted" {
  tab = open_paused()
  tab.click("Hint")
  swap(tab, "LM")
  wait(2s)
  expect status(tab) == "MELON in 1 swap. That's par. Do it without a hint for the third star."
  expect prize(tab) == 2
  tab.click("Restart")
  swap(tab, "LM")
  wait(2s)
  expect prize(tab) == 3
}

test "a hint still costs the third star after a swap and an undo, which cost nothing themselves" {
  (keys, stars) = each(("h space u", 2), ("space h u", 2), ("space u", 3))
  tab = open_paused()
  press_all(tab, keys)
  expect in_row(tab) == "LEMON" and tab.count(css(".hinted")) == 0
  expect saved_stars(tab) == [0, 0, 0]
  swap(tab, "LM")
  wait(2s)
  expect prize(tab) == stars and saved_stars(tab) == [stars, 0, 0]
}

test "two swaps over par earn two stars, and a better win later raises just that round's" {
  tab = open_paused()
  for pair in ["EM", "ME", "LM"] { swap(tab, pair) }
  wait(2s)
  expect status(tab) == "MELON in 3 swaps. That's 2 over par."
  expect saved_stars(tab) == [2, 0, 0]
  tab.click("Restart")
  swap(tab, "LM")
  tab.reload()
  expect saved_stars(tab) == [3, 0, 0]
}

test "a long way round earns one star" {
  tab = open_paused()
  for pair in ["EM", "ME", "LO", "OL", "LM"] { swap(tab, pair) }
  wait(2s)
  expect status(tab) == "MELON in 5 swaps. That's 4 over par."
  expect prize(tab) == 1
}

test "saved scores that make no sense are ignored" {
  tab = open_paused()
  tab.store(:local, scores_key, `{"best":{"lemon into melon":99}}`)
  tab.reload()
  expect in_row(tab) == "LEMON"
}

fn open_with_scores(text: Str) -> BrowserTab {
  tab = open_paused()
  tab.store(:local, scores_key, text)
  tab.reload()
  tab
}

test "damaged scores spare the others, and so does the next win" {
  tab = open_with_scores(
    `{"best":{"lemon into melon":3,"bread into beard":99,"earth into heart":2,"ocean into canoe":"x"}}`
  )
  expect in_row(tab) == "BREAD" and saved_stars(tab, rounds: 4) == [3, 0, 2, 0]
  for pair in ["RA", "AE"] { swap(tab, pair) }
  tab.reload()
  expect in_row(tab) == "OCEAN" and saved_stars(tab, rounds: 4) == [3, 3, 2, 0]
}

test "a round that's saved several times has the best of its valid scores" {
  tab = open_with_scores(
    `{"best":{"lemon into melon":1,"lemon into melon":3,"lemon into melon":2,"bread into beard":9,"bread into beard":1}}`
  )
  tab.click("Rounds")
  expect in_row(tab) == "EARTH" and tab.is_visible("You have 4 of 36 stars.")
}

// What a browser might hold for one round, and the stars that it's worth.
table Held   | text: Str               | stars: Int {
  zero       | "0"                     | 0
  one        | "1"                     | 1
  three      | "3"                     | 3
  with_point | "2.0"                   | 2
  with_power | "2e0"                   | 2
  too_many   | "4"                     | 0
  negative   | "-1"                    | 0
  fraction   | "2.5"                   | 0
  huge       | "1e999"                 | 0
  quoted     | `"2"`                   | 0
  long_quote | `"2.0000000000000000"`  | 0
  half_char  | `"\ud800"`              | 0
  nothing    | "null"                  | 0
  yes        | "true"                  | 0
  list       | "[3]"                   | 0
  object     | `{"stars":3,"stars":3}` | 0
}

test "each score is read by itself, whatever is saved before or after it" {
  set_time_limit(120s)
  first = each(0..Held.all.size)
  held = [0, 5, 10].map(offset => Held.all[(first + offset) % Held.all.size])
  members = List.filled_by(3, i => "\"{built_in[i].title}\":{held[i].text}")
  tab = open_with_scores(`{"best":{` + members.join(",") + `,"ocean into canoe":1}}`)
  expected = held.map(it => it.stars) + [1]
  expect saved_stars(tab, rounds: 4) == expected

  tab.visit("/?turn=cat&into=act")
  swap(tab, "CA")
  tab.reload()
  expect saved_stars(tab, rounds: 4) == expected
}

test "if no score can be read at all, the page starts with no stars, and a win is saved" {
  tab = open_with_scores(each("", "null", `{"best":[3]}`, `{"best":{"lemon into melon":3`))
  expect in_row(tab) == "LEMON" and saved_stars(tab) == [0, 0, 0]
  swap(tab, "LM")
  tab.reload()
  expect saved_stars(tab) == [3, 0, 0]
}
