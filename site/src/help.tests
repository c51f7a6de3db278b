import test_tabs { css, open_tab, wait }
import ./helpers { meeting }

test "the wheels turn at the chosen speed, even after a reload" with test_tabs {
  (pace, pair) = each(("Gentle", "EN"), ("Steady", "LM"), ("Brisk", "LN"))
  tab = open_tab("/")
  tab.click("How to play")
  tab.click(pace)
  tab.reload()
  wait(5.5s)
  expect meeting(tab) == pair
}

test "How to play explains the challenge" with test_tabs {
  tab = open_tab("/")
  tab.click("How to play")
  expect tab.texts(css(".help h3")).has("Lap challenge")
  expect tab.has_text(css(".help"), "Each meeting allows one swap")
}
