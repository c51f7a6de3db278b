import test_tabs { open_tab, wait }
import ./helpers { meeting }

test "the wheels turn at the chosen speed, even after a reload" with test_tabs {
  (pace, pair) = each(("Gentle", "EN"), ("Steady", "LM"), ("Brisk", "LN"))
  tab = open_tab("/")
  tab.click("How to play")
  tab.click(pace)
  tab.reload()
  wait(5.5s)
  expect meeting(tab) == pair
}
