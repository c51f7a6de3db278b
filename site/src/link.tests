import test_tabs { BrowserTab, css, open_tab, wait }
import ./helpers {
  by_wheel, choose_round, enter_own_words, in_row, laps, open_paused, press_all, prize, scores_key,
  shows_paused, swap, tally,
}
import ./rounds { built_in }

// The first of these is also a built-in round.
table Words | start: Str | target: Str {
  bread     | "bread"    | "beard"
  cat       | "cat"      | "act"
}

type Step = type_in(Words) | follow(Words) | choose(Int) | restart | reload

const ways_in: List<Step> = [:type_in(:bread), :type_in(:cat), :follow(:bread), :follow(:cat)]
const ways_on: List<Step> = ways_in + [:choose(0), :choose(1), :restart, :reload]

test "words that are typed or linked can be sent on, until a round is chosen" with test_tabs {
  set_time_limit(120s)
  steps = [ways_in[each(0..ways_in.size)], ways_on[each(0..ways_on.size)]]
  tab = open_tab("/")
  var playing = "lemon into melon", is_shared = false
  for step in steps {
    match step {
      :type_in(words) => enter_own_words(tab, words.start, words.target)
      :follow(words) => tab.visit("/?turn={words.start}&into={words.target}")
      :choose(card) => {
        choose_round(tab, built_in[card].title)
        if playing != built_in[card].title { is_shared = false }
        playing = built_in[card].title
      }
      :restart => tab.click("Restart")
      :reload => tab.reload()
    }

    if step is :type_in(words) | :follow(words) {
      playing = "{words.start} into {words.target}"
      is_shared = true
    }

    expect tab.texts(css("h1")) == [playing]
  }

  friend = open_tab(tab.address(), browser: "friend")
  expect friend.texts(css("h1")) == [if is_shared { playing } else { "lemon into melon" }]
}

test "a linked challenge is kept, until a link to the same words in ordinary play" with test_tabs {
  link = "/?turn=allergy&into=gallery&mode=laps"
  tab = open_paused(link)
  tab.press("space")
  for address in ["/", link] {
    tab.visit(address)
    expect in_row(tab) == "ALELRGY" and tally(tab).starts_with("1 5 ") and tab.address() == link
    expect laps(tab) == "Lap 1 of 1, 12 steps left"
  }

  tab.visit("/?turn=allergy&into=gallery")
  expect in_row(tab) == "ALLERGY" and tally(tab).starts_with("0 4 ") and laps(tab) == ""
  tab.press("space")
  tab.visit(link)
  expect in_row(tab) == "ALLERGY" and tally(tab).starts_with("0 5 ")
}

test "a link with any other mode is ordinary, and a mode without playable words is ignored"
    with test_tabs {
  (link, word, address) = each(
    ("/?turn=cat&into=act&mode=LAPS", "CAT", "/?turn=cat&into=act"),
    ("/?turn=cat&into=act&mode=", "CAT", "/?turn=cat&into=act"),
    ("/?mode=laps", "LEMON", "/?mode=laps"),
    ("/?turn=cat&into=dog&mode=laps", "LEMON", "/?turn=cat&into=dog&mode=laps"),
  )
  tab = open_tab(link)
  expect in_row(tab) == word and laps(tab) == "" and tab.address() == address
}

test "the mode is in the address just when a challenge's words are" with test_tabs {
  tab = open_paused("/?turn=Bread&into=beard")
  for address in ["&mode=laps", "", "&mode=laps"] {
    tab.click("Lap challenge")
    expect tab.address() == "/?turn=bread&into=beard{address}"
  }

  choose_round(tab, "earth into heart")
  for _ in 0..2 {
    expect not tab.address().contains("=")
    tab.click("Lap challenge")
  }

  enter_own_words(tab, "cat", "act")
  expect tab.address() == "/?turn=cat&into=act&mode=laps"
}

fn picture(tab: BrowserTab) -> Text? { tab.attribute(css(".picture path:first-child"), "d") }

test "a built-in pair on other wheels is homemade, with its pictures but not its stars"
    with test_tabs {
  tab = open_paused("/?turn=ocean&into=canoe")
  ocean = picture(tab)
  tab.store(:local, scores_key, `{"best":{"ocean into canoe":1}}`)
  tab.visit("/?turn=ocean&into=canoe&left=3")
  tab.press("p")
  expect tab.is_visible("A homemade round") and picture(tab) == ocean
  expect by_wheel(tab) == "OCE AN" and tally(tab) == "0 3 0/5"
  for (keys, word) in [
    ("right right right space", "OCNAE"),
    ("right space", "OANCE"),
    ("right right right right space", "CANOE"),
  ] {
    press_all(tab, keys)
    expect in_row(tab) == word
  }

  wait(2s)
  expect prize(tab) == 3
  tab.click("See all the rounds")
  expect tab.texts(css("li:nth-child(4) small")) == ["Par 5"]
  expect tab.count(css("li:nth-child(4) .earned")) == 1
    and tab.is_visible("You have 1 of 36 stars.")
}

test "a card in Rounds leaves other wheels for its own" with test_tabs {
  tab = open_paused("/?turn=ocean&into=canoe&left=3")
  tab.click("Rounds")
  expect tab.count(css(".round[aria-current=true]")) == 0
  tab.click(css(".round strong", text: "ocean into canoe"))
  expect by_wheel(tab) == "OC EAN" and tab.is_visible("Round 4 of 12")
  expect not tab.address().contains("=")
}

test "a challenge on chosen wheels outlasts a reload, and its win isn't the built-in round's"
    with test_tabs {
  link = "/?turn=earth&into=heart&left=4&mode=laps"
  tab = open_paused(link)
  expect laps(tab) == "Lap 1 of 4, 16 steps left" and tally(tab) == "0 4 0/5"
  for _ in 0..2 { press_all(tab, "right right right space") }
  tab.reload()
  expect shows_paused(tab) and by_wheel(tab) == "HERT A" and tab.address() == link
  expect laps(tab) == "Lap 2 of 4, 10 steps left"
  for word in ["HEATR", "HEART"] {
    press_all(tab, "right right right space")
    expect in_row(tab) == word
  }

  wait(2s)
  expect prize(tab) == 3
  tab.click("Rounds")
  expect tab.count(css(".gallery .earned")) == 0
}

test "a link with the usual number, or a blank one, is to the built-in round" with test_tabs {
  tab = open_paused("/?turn=lemon&into=melon&left=" + each("2", "%2002%20", ""))
  expect tab.is_visible("Round 1 of 12") and tab.address() == "/?turn=lemon&into=melon"
  swap(tab, "LM")
  tab.click("Rounds")
  expect tab.count(css("li:first-child small .earned")) == 3
}

test "a link whose wheels are refused opens the usual round, and says why" with test_tabs {
  (link, warning) = each(
    ("/?turn=stop&into=pots&left=2", "wheels in that link can't be played. The two wheels can't"),
    ("/?turn=stop&into=pots&left=4&mode=laps", "wheels in that link can't be played. Each wheel"),
    ("/?turn=lemon&into=melon&left=one", "wheels in that link can't be played. Give the letters"),
    ("/?turn=lemons&into=melons&left=2", "wheels in that link can't be played. No swaps can do"),
    ("/?turn=stop&into=pot&left=9", "words in that link can't be played. No swaps can do"),
  )
  tab = open_paused(link)
  expect by_wheel(tab) == "LE MON" and laps(tab) == "" and tab.has_text(css(".toast"), warning)
  tab.click("Lap challenge")
  expect tab.address() == link
}

test "chosen wheels return to the address, until a link to the same words on others"
    with test_tabs {
  link = "/?turn=cat&into=act&left=2"
  tab = open_paused(link)
  tab.press("space")
  tab.visit(each("/", "/?left=1", "/?turn=cat&into=act&left=3", "/?left=%202&into=ACT&turn=cat"))
  expect by_wheel(tab) == "CT A" and tally(tab) == "1 3 0/3" and tab.address() == link
  tab.visit("/?turn=cat&into=act")
  expect by_wheel(tab) == "C AT" and tally(tab) == "0 1 1/3"
}

test "a link with no first word is ignored, and one with no second is refused" with test_tabs {
  link = "/?into=melon&left=1&mode=laps"
  tab = open_tab(link)
  expect tab.is_visible("Round 1 of 12") and by_wheel(tab) == "LE MON" and laps(tab) == ""
  expect tab.count(css(".toast")) == 0 and tab.address() == link

  tab.visit("/?turn=melon")
  warning = "The words in that link can't be played. Each word needs from 3 to 8 letters."
  expect tab.is_visible("Round 1 of 12") and tab.has_text(css(".toast"), warning)
}
