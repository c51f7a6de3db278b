import test_tabs { open_tab, wait }
import ./helpers { press_all, status, swap }

data SilentSpeaker {}

SilentSpeaker is Speaker {
  fn play(self, _notes: [Int]) {}
}

with test_tabs, Speaker = SilentSpeaker {}

fn heard() -> List<Int> { Speaker.play.calls.flat_map(call => call.args.notes) }

test "a swap plays two notes and a win four, unless the page is muted" {
  is_muted = each(false, true)
  tab = open_tab("/")
  if is_muted { tab.click("Mute") }
  swap(tab, "LM")
  expect heard().size == if is_muted { 0 } else { 2 }
  wait(3s)
  expect status(tab).starts_with("MELON in 1 swap.")
  expect heard() == if is_muted { [] } else { [6, 10, 12, 16, 19, 24] }
}

test "muting on the way home stops the fanfare, even from another tab" {
  (tab, other) = (open_tab("/"), open_tab("/"))
  swap(tab, "LM")
  other.click("Mute")
  wait(3s)
  expect status(tab).starts_with("MELON in 1 swap.") and heard() == [6, 10]
}

test "a page stays silent after a reload, until it's unmuted" {
  tab = open_tab("/")
  tab.click("Mute")
  tab.reload()
  press_all(tab, "space u h left right p r")
  expect heard().is_empty()
  tab.click("Unmute")
  tab.press("space")
  expect heard() == [6, 4]
}
