import test_tabs { css, open_tab, wait }

with test_tabs

test "the wheels turn by themselves, and a press trades the pair that meet" {
  tab = open_tab("/")
  expect tab.texts(css(".machine .tile")).join("") == "LEMON"
  wait(5.7s)
  tab.click("Swap")
  expect tab.texts(css(".machine .tile")).join("") == "MELON"
}
