import test_tabs { BrowserTab, css, open_blank_tab }

with test_tabs

fn open_with_settings(text: Str) -> BrowserTab {
  tab = open_blank_tab()
  tab.store(:local, "lemon-into-melon.preferences", text)
  tab.visit("/")
  tab
}

// The chosen speed, and whether there's sound.
fn settings(tab: BrowserTab) -> (Text, Bool) {
  tab.click("How to play")
  pace = tab.texts(css(".segmented [aria-pressed=true]")).join(" ")
  tab.click("Close")
  (pace, tab.is_visible("Mute"))
}

fn choose_pace(tab: BrowserTab, pace: Str) {
  tab.click("How to play")
  tab.click(pace)
  tab.click("Close")
}

test "a damaged speed leaves the page muted, and so does choosing another" {
  tab = open_with_settings(`{"pace":"warp","has_sound":false}`)
  expect settings(tab) == ("Steady", false)
  choose_pace(tab, "Gentle")
  tab.reload()
  expect settings(tab) == ("Gentle", false)
}

test "a damaged sound setting leaves the speed" {
  expect settings(open_with_settings(`{"pace":"brisk","has_sound":"no"}`)) == ("Brisk", true)
}

test "if no setting can be read at all, both take their usual values" {
  text = each("not JSON", "", "null", "[]", `{"pace":"brisk","has_sound":false`)
  expect settings(open_with_settings(text)) == ("Steady", true)
}
