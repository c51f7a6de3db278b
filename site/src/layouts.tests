// Measures the page in Chromium, on screens of each layout in layouts.css.
import test_tabs { BoundingBox, BrowserTab, css, open_tab, wait }
import ./helpers { open_paused, press_all, status, swap_as_hinted }

with test_tabs

const sideways: List<(Int, Int)> = [(568, 320), (667, 375), (844, 390), (540, 400)]
const phones: List<(Int, Int)> = sideways + [(320, 568), (360, 640), (375, 667), (390, 800)]
const screens: List<(Int, Int)> = phones + [(768, 1024), (1280, 650)]

test "the longest words, the wheels and the button all fit the screen" {
  (width, height) = each((1280, 650), (768, 1024), (390, 800), (320, 600), (800, 380))
  tab = open_tab("/?turn=teardrop&into=predator")
  tab.resize(width, height)
  button = tab.bounding_box(css(".big"))
  expect not tab.overflows_horizontally(css("html")) and button.y + button.height <= F64(height)
}

fn is_on_screen(box: BoundingBox, width: Int, height: Int) -> Bool {
  0.0 <= box.x <= F64(width) - box.width and 0.0 <= box.y <= F64(height) - box.height
}

fn expect_all_in_view(tab: BrowserTab, width: Int, height: Int) {
  parts = tab.bounding_boxes(
    css(
      "hgroup, nav, .lap-bar, .picture, .tally, .word, .machine, .controls > p, .main-row > *, .tool"
    )
  )
  expect parts.size == 16
  for i, part in parts {
    expect is_on_screen(part, width, height)
    expect parts[..i].filter(other => other.overlaps(part)).is_empty()
  }

  expect not tab.overflows_horizontally(css("html, hgroup, .lap-bar, .tally, .big, .tool"))
  expect is_on_screen(tab.bounding_box(css(".page")), width, height)
  title = tab.bounding_box(css("h1"))
  expect title.y + title.height + 4.0 <= tab.bounding_box(css(".object")).y

  // Any smaller than these, and they'd be hard to read. On the lowest screens, the picture gives
  // way.
  least_picture = if height < 360 { 70.0 } else { 80.0 }
  for (drawn, least) in [(".picture", least_picture), (".word", 70.0), (".machine", 140.0)] {
    expect tab.bounding_box(css(drawn)).height >= least
  }

  expect tab.bounding_boxes(css(".face")).all(tile => tile.width >= 19.0)
}

test "from the start to a win, the whole game is in view, and nothing overlaps" {
  set_time_limit(120s)
  (width, height) = screens[each(0..screens.size)]

  // The longest round, a title of the widest letters, and the shortest words.
  words = each("turn=teardrop&into=predator", "turn=mmmmmmmw&into=wmmmmmmm", "turn=cat&into=act")
  tab = open_tab("/?{words}")
  tab.set_frame_rate(10)
  tab.resize(width, height)
  expect_all_in_view(tab, width, height)
  tab.press("p")
  expect_all_in_view(tab, width, height)
  while tab.is_enabled("Hint") {
    tab.press("h")
    expect_all_in_view(tab, width, height)
    swap_as_hinted(tab)
  }

  wait(3s)
  expect_all_in_view(tab, width, height)
}

test "in a challenge too, the whole game is in view, whatever it has to say" {
  set_time_limit(120s)
  (width, height) = screens[each(0..screens.size)]
  tab = open_paused("/?turn=teardrop&into=predator")
  tab.set_frame_rate(10)
  tab.resize(width, height)
  tab.click("Lap challenge")
  for keys in ["p", "p h", "right right right space right space h"] {
    press_all(tab, keys)
    expect_all_in_view(tab, width, height)
  }

  expect status(tab).contains("Undo 2 swaps, then turn back")
  while tab.is_enabled("Turn ahead") { press_all(tab, "space right") }
  expect_all_in_view(tab, width, height)
  tab.press("r")
  while tab.is_enabled("Hint") {
    tab.press("h")
    swap_as_hinted(tab)
  }

  wait(3s)
  expect_all_in_view(tab, width, height)
}

test "on chosen wheels, all eight letters and both marks are in view on a small phone" {
  set_time_limit(120s)
  (width, height) = each((320, 568), (568, 320), (540, 400))
  tab = open_paused(
    each(
      "/?turn=triangle&into=integral&left=7",
      "/?turn=triangle&into=integral&left=1",
      "/?turn=abcdefgh&into=hgefcdba&left=6",
      "/?turn=abcdefgh&into=abehgdcf&left=2",
    )
  )
  tab.set_frame_rate(10)
  tab.resize(width, height)
  for _ in 0..2 {
    expect_all_in_view(tab, width, height)
    drawing = tab.bounding_box(css(".machine"))
    parts = tab.bounding_boxes(css(".machine .face, .wheel-mark, .frame-mark"))
    expect parts.size == 12
    for i, part in parts {
      expect is_on_screen(part, width, height) and not parts[..i].any(other => other.overlaps(part))
      expect drawing.y <= part.y <= drawing.y + drawing.height - part.height
    }

    tab.click("Lap challenge")
  }
}

test "on a phone on its side, the whole game is in view in both modes, and with a hint" {
  set_time_limit(120s)
  (width, height) = sideways[each(0..sideways.size)]
  tab = open_tab(each("/?turn=teardrop&into=predator", "/?turn=triangle&into=integral&left=7"))
  tab.set_frame_rate(10)
  tab.resize(width, height)
  for _ in 0..2 {
    expect_all_in_view(tab, width, height)
    tab.press("h")
    expect_all_in_view(tab, width, height)
    tab.click("Lap challenge")
  }
}

test "the whole game is in view on any phone on its side" {
  set_time_limit(120s)
  tab = open_tab("/?turn=teardrop&into=predator&mode=laps")
  tab.set_frame_rate(10)
  tab.press("h")

  // These lie on both sides of each width at which the styles change.
  for width in [530, 544, 545, 640, 740, 896, 932, 1025, 1153] {
    for height in [320, 360, 430, 512] {
      tab.resize(width, height)
      expect_all_in_view(tab, width, height)
    }
  }
}

test "a sideways screen that's too narrow for two columns has one, and scrolls down" {
  tab = open_tab("/?turn=teardrop&into=predator")
  tab.set_frame_rate(10)
  for (width, is_stacked) in [(480, true), (528, true), (530, false)] {
    tab.resize(width, 320)
    (word, machine) = (tab.bounding_box(css(".word")), tab.bounding_box(css(".machine")))
    expect (machine.y >= word.y + word.height) == is_stacked
    expect (machine.x >= word.x + word.width) == not is_stacked
    expect (tab.bounding_box(css("body")).height > 320.0) == is_stacked
    expect not tab.overflows_horizontally(css("html"))
  }
}

fn expect_clear_of_the_controls(tab: BrowserTab, message: Str, width: Int, height: Int) {
  // It slides into place.
  wait(1s)
  box = tab.bounding_box(message)
  expect is_on_screen(box, width, height) and not tab.overflows_horizontally(message)
  expect tab.bounding_boxes(css(".big, .tool")).filter(it => it.overlaps(box)).is_empty()
}

test "on a phone, no warning covers Swap or a tool" {
  set_time_limit(120s)
  (link, ending) = each(
    ("turn=abcdefgh&into=abcdehgf&left=6", "since some letters never meet."),
    ("turn=apple&into=grape", "exactly the same letters."),
  )
  tab = open_tab("/?{link}")
  tab.set_frame_rate(10)
  for (width, height) in phones {
    tab.resize(width, height)
    tab.reload()
    expect tab.has_text(css(".toast"), ending)
    expect_clear_of_the_controls(tab, css(".toast"), width, height)

    // The warning mustn't stand in the way of the dialogs either.
    tab.click("Your own words")
    tab.click("Close")
  }
}

test "on a phone, the notice of a failed save covers neither Swap nor a tool" {
  tab = open_paused()
  tab.set_storage_full(true)
  tab.click("Unmute")
  for (width, height) in phones {
    tab.resize(width, height)
    expect_clear_of_the_controls(tab, css("#notices"), width, height)
    expect tab.bounding_box(css("body")).height <= F64(height)
  }
}

test "on a phone, each dialog has Close at the right of its title" {
  set_time_limit(120s)
  (width, height) = phones[each(0..phones.size)]
  tab = open_paused()
  tab.set_frame_rate(10)
  tab.resize(width, height)
  for panel in ["Rounds", "Your own words", "How to play"] {
    tab.click(panel)
    wait(1s)
    (title, close) = (tab.bounding_box(css("dialog h2")), tab.bounding_box("Close"))
    expect title.x + title.width <= close.x and is_on_screen(close, width, height)
    expect title.y <= close.y + close.height / 2.0 <= title.y + title.height
    tab.click("Close")
  }
}
