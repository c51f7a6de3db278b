import test_tabs { css, open_tab }
import ./rounds { built_in }

// The first of these is also a built-in round.
table Words | start: Str | target: Str {
  bread     | "bread"    | "beard"
  cat       | "cat"      | "act"
}

type Step = type_in(Words) | follow(Words) | choose(Int) | restart | reload

const ways_in: List<Step> = [:type_in(:bread), :type_in(:cat), :follow(:bread), :follow(:cat)]
const ways_on: List<Step> = ways_in + [:choose(0), :choose(1), :restart, :reload]

test "words that are typed or linked can be sent on, until a round is chosen" with test_tabs {
  set_time_limit(120s)
  steps = [ways_in[each(0..ways_in.size)], ways_on[each(0..ways_on.size)]]
  tab = open_tab("/")
  var playing = "lemon into melon", is_shared = false
  for step in steps {
    match step {
      :type_in(words) => {
        tab.click("Your own words")
        tab.type("Turn this word", words.start)
        tab.type("Into this one", words.target)
        tab.press("enter")
      }
      :follow(words) => tab.visit("/?turn={words.start}&into={words.target}")
      :choose(card) => {
        tab.click("Rounds")
        tab.click(css(".round strong", text: built_in[card].title))
        if playing != built_in[card].title { is_shared = false }
        playing = built_in[card].title
      }
      :restart => tab.click("Restart")
      :reload => tab.reload()
    }

    if step is :type_in(words) | :follow(words) {
      playing = "{words.start} into {words.target}"
      is_shared = true
    }

    expect tab.texts(css("h1")) == [playing]
  }

  friend = open_tab(tab.address(), browser: "friend")
  expect friend.texts(css("h1")) == [if is_shared { playing } else { "lemon into melon" }]
}
