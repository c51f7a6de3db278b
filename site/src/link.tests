import test_tabs { css, open_tab }
import ./rounds { built_in }

// Two of these are built-in rounds, and one is such a round backward.
table Words | start: Str | target: Str {
  bread     | "bread"    | "beard"
  pirates   | "pirates"  | "parties"
  melon     | "melon"    | "lemon"
  cat       | "cat"      | "act"
}

type Card = Int where 0 <= it < 3
type Step = type_in(Words) | follow(Words) | choose(Card) | restart | reload
type Steps = List<Step> where it.size <= 5

test "words that are typed or linked can be sent on, until a round is chosen" (steps: Steps)
    with test_tabs {
  tab = open_tab("/")
  var playing = "lemon into melon", is_shared = false
  for step in steps {
    match step {
      :type_in(words) => {
        tab.click("Your own words")
        tab.type("Turn this word", words.start)
        tab.type("Into this one", words.target)
        tab.press("enter")
      }
      :follow(words) => tab.visit("/?turn={words.start}&into={words.target}")
      :choose(card) => {
        tab.click("Rounds")
        tab.click(css(".round strong", text: built_in[card].title))
        if playing != built_in[card].title { is_shared = false }
        playing = built_in[card].title
      }
      :restart => tab.click("Restart")
      :reload => {
        tab.reload()
        if not is_shared { playing = "lemon into melon" }
      }
    }

    if step is :type_in(words) | :follow(words) {
      playing = "{words.start} into {words.target}"
      is_shared = true
    }

    expect tab.texts(css("h1")) == [playing]
  }

  friend = open_tab(tab.address(), browser: "friend")
  expect friend.texts(css("h1")) == [if is_shared { playing } else { "lemon into melon" }]
}
