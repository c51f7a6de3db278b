import test_tabs { BrowserTab, css, open_blank_tab }
import ./helpers { preferences_key }

with test_tabs

fn open_with_settings(text: Str) -> BrowserTab {
  tab = open_blank_tab()
  tab.store(:local, preferences_key, text)
  tab.visit("/")
  tab
}

// The chosen speed, and whether there's sound.
fn settings(tab: BrowserTab) -> (Text, Bool) {
  tab.click("How to play")
  pace = tab.texts(css(".segmented [aria-pressed=true]")).join(" ")
  tab.click("Close")
  (pace, tab.is_visible("Mute"))
}

fn choose_pace(tab: BrowserTab, pace: Str) {
  tab.click("How to play")
  tab.click(pace)
  tab.click("Close")
}

test "a damaged speed leaves the page muted, and so does choosing another" {
  tab = open_with_settings(`{"pace":"warp","has_sound":false}`)
  expect settings(tab) == ("Steady", false)
  choose_pace(tab, "Gentle")
  tab.reload()
  expect settings(tab) == ("Gentle", false)
}

test "a damaged sound setting leaves the speed" {
  expect settings(open_with_settings(`{"pace":"brisk","has_sound":"no"}`)) == ("Brisk", true)
}

test "a setting that the page doesn't know leaves both" {
  tab = open_with_settings(`{"pace":"brisk","has_sound":false,"volume":3}`)
  expect settings(tab) == ("Brisk", false)
}

test "if no setting can be read at all, both take their usual values" {
  text = each("not JSON", "", "null", "[]", `{"pace":"brisk","has_sound":false`)
  expect settings(open_with_settings(text)) == ("Steady", true)
}

// None of these is a value of either setting.
const damage: List<Text> = [
  `"warp"`, `"Brisk"`, `"false"`, `""`, `"\ud800"`, "null", "0", "1e999", "[false]",
  `{"pace":"gentle","pace":false}`, "[".repeat(200) + "]".repeat(200),
]

// What a browser might hold for one setting.
type Held<T> = intact(T) | missing | damaged(u8)

fn member<T: Json>(name: Str, held: Held<T>) -> List<Text> {
  match held {
    :intact(value) => ["\"{name}\":{json.encode(value)}"]
    :missing => []
    :damaged(i) => ["\"{name}\":{damage[Int(i) % damage.size]}"]
  }
}

test "each setting is read and changed by itself, whatever is saved beside it" (
  pace: Held<Pace>,
  sound: Held<Bool>,
  is_reversed: Bool,
  changes_pace: Bool,
) {
  set_time_limit(120s)
  var members = member("pace", pace) + member("has_sound", sound)
  if is_reversed { members.reverse() }
  tab = open_with_settings("\{" + members.join(",") + "}")
  label: Text = if pace is :intact(chosen) { chosen.label } else { "Steady" }
  has_sound = sound is not :intact(false)
  expect settings(tab) == (label, has_sound)

  if changes_pace { choose_pace(tab, "Gentle") } else { tab.click(css("nav .icon")) }
  tab.reload()
  expect settings(tab) == if changes_pace { ("Gentle", has_sound) } else { (label, not has_sound) }
}
