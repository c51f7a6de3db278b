import test_tabs { css, open_tab }
import ./helpers { choose_round, in_row, laps, open_paused, tally }
import ./rounds { built_in }

// The first of these is also a built-in round.
table Words | start: Str | target: Str {
  bread     | "bread"    | "beard"
  cat       | "cat"      | "act"
}

type Step = type_in(Words) | follow(Words) | choose(Int) | restart | reload

const ways_in: List<Step> = [:type_in(:bread), :type_in(:cat), :follow(:bread), :follow(:cat)]
const ways_on: List<Step> = ways_in + [:choose(0), :choose(1), :restart, :reload]

test "words that are typed or linked can be sent on, until a round is chosen" with test_tabs {
  set_time_limit(120s)
  steps = [ways_in[each(0..ways_in.size)], ways_on[each(0..ways_on.size)]]
  tab = open_tab("/")
  var playing = "lemon into melon", is_shared = false
  for step in steps {
    match step {
      :type_in(words) => {
        tab.click("Your own words")
        tab.type("Turn this word", words.start)
        tab.type("Into this one", words.target)
        tab.press("enter")
      }
      :follow(words) => tab.visit("/?turn={words.start}&into={words.target}")
      :choose(card) => {
        tab.click("Rounds")
        tab.click(css(".round strong", text: built_in[card].title))
        if playing != built_in[card].title { is_shared = false }
        playing = built_in[card].title
      }
      :restart => tab.click("Restart")
      :reload => tab.reload()
    }

    if step is :type_in(words) | :follow(words) {
      playing = "{words.start} into {words.target}"
      is_shared = true
    }

    expect tab.texts(css("h1")) == [playing]
  }

  friend = open_tab(tab.address(), browser: "friend")
  expect friend.texts(css("h1")) == [if is_shared { playing } else { "lemon into melon" }]
}

test "a linked challenge is kept, until a link to the same words in ordinary play" with test_tabs {
  link = "/?turn=allergy&into=gallery&mode=laps"
  tab = open_paused(link)
  tab.press("space")
  for address in ["/", link] {
    tab.visit(address)
    expect in_row(tab) == "ALELRGY" and tally(tab).starts_with("1 5 ") and tab.address() == link
    expect laps(tab) == "Lap 1 of 1, 12 steps left"
  }

  tab.visit("/?turn=allergy&into=gallery")
  expect in_row(tab) == "ALLERGY" and tally(tab).starts_with("0 4 ") and laps(tab) == ""
  tab.press("space")
  tab.visit(link)
  expect in_row(tab) == "ALLERGY" and tally(tab).starts_with("0 5 ")
}

test "a link with any other mode is ordinary, and a mode without playable words is ignored"
    with test_tabs {
  (link, word, address) = each(
    ("/?turn=cat&into=act&mode=LAPS", "CAT", "/?turn=cat&into=act"),
    ("/?turn=cat&into=act&mode=", "CAT", "/?turn=cat&into=act"),
    ("/?mode=laps", "LEMON", "/?mode=laps"),
    ("/?turn=cat&into=dog&mode=laps", "LEMON", "/?turn=cat&into=dog&mode=laps"),
  )
  tab = open_tab(link)
  expect in_row(tab) == word and laps(tab) == "" and tab.address() == address
}

test "the mode is in the address just when a challenge's words are" with test_tabs {
  tab = open_paused("/?turn=Bread&into=beard")
  for address in ["&mode=laps", "", "&mode=laps"] {
    tab.click("Lap challenge")
    expect tab.address() == "/?turn=bread&into=beard{address}"
  }

  choose_round(tab, "earth into heart")
  for _ in 0..2 {
    expect not tab.address().contains("=")
    tab.click("Lap challenge")
  }

  tab.click("Your own words")
  tab.type("Turn this word", "cat")
  tab.type("Into this one", "act")
  tab.press("enter")
  expect tab.address() == "/?turn=cat&into=act&mode=laps"
}
