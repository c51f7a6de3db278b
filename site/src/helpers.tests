import test_tabs { BrowserTab, css, open_tab }
import ./drawing { Drawing }
import ./geometry { Point }
import ./wheels { WheelSize, Wheels }

// These aren't taken from saved.stet, so that a change there can't lose what's saved unnoticed.
pub const round_key = "lemon-into-melon.round"
pub const scores_key = "lemon-into-melon.scores"
pub const challenge_scores_key = "lemon-into-melon.challenge-scores"
pub const preferences_key = "lemon-into-melon.preferences"

// The wheels that some puzzle has when none are chosen.
pub const usual_wheels = wheels_of([(1, 2), (1, 3), (2, 3), (2, 4), (4, 2), (1, 5), (3, 4), (3, 5)])

// The others, which only a player would choose.
pub const unusual_wheels = wheels_of([
  (2, 1), (3, 1), (1, 4), (3, 2), (4, 1), (5, 1), (1, 6), (2, 5), (4, 3), (5, 2), (6, 1),
  (1, 7), (2, 6), (5, 3), (6, 2), (7, 1),
])

pub const all_wheels = usual_wheels + unusual_wheels

fn wheels_of(pairs: [(WheelSize, WheelSize)]) -> List<Wheels> {
  pairs.map(((left, right)) => Wheels { left, right })
}

pub fn on_wheels(tab: BrowserTab) -> Text { tab.texts(css(".machine .tile > text")).join("") }

pub fn in_row(tab: BrowserTab) -> Text { tab.texts(css(".word .tile")).join("") }

// The letters of each wheel, such as "LE MON", going by which wheel each tile is drawn on.
pub fn by_wheel(tab: BrowserTab) -> Text {
  hub = drawn_at(tab, ".wheel.lemon")
  radius = number_in(tab.attribute(css(".lemon .pith:first-of-type"), "r"))
  var left = "", right = ""
  for place, letter in on_wheels(tab).bytes {
    if tile_at(tab, place).distance(hub) < radius { left.push(letter) } else { right.push(letter) }
  }

  "{left} {right}"
}

fn number_in(text: Str?) -> F64 { text?.to_float() else panic("not a number") }

// The first two groups in the drawing are the wheels, and then come the tiles.
fn tile_at(tab: BrowserTab, place: Int) -> Point {
  drawn_at(tab, ".machine > g:nth-of-type({place + 3})")
}

fn drawn_at(tab: BrowserTab, selector: Str) -> Point {
  moved = tab.attribute(css(selector), "transform") else panic("it isn't drawn")
  numbers = moved.replace("translate(", "").replace(")", "")
  (across, down) = numbers.cut(' ')
  Point { x: number_in(across), y: number_in(down) }
}

// The centers of the gate's two round ends.
fn gate_ends(tab: BrowserTab) -> (Point, Point) {
  sides = ["x", "y", "width", "height"].map(name => number_in(tab.attribute(css(".gate"), name)))
  (x, y, width, radius) = (sides[0], sides[1], sides[2], sides[3] / 2.0)

  // The gate is drawn a little low, to take in the tiles' lower edges.
  level = y + radius - 1.0
  (Point { x: x + radius, y: level }, Point { x: x + width - radius, y: level })
}

fn tiles(tab: BrowserTab) -> List<(u8, Point)> {
  letters = on_wheels(tab)
  List.filled_by(letters.size, place => (letters[place], tile_at(tab, place)))
}

// The letters that are drawn nearest to the middle of the gate, from the left and from the right.
pub fn at_the_gate(tab: BrowserTab) -> Text {
  (left_end, right_end) = gate_ends(tab)
  middle = Point { x: (left_end.x + right_end.x) / 2.0, y: left_end.y }

  var nearest = tiles(tab)
  nearest.sort_with((one, other) => one.1.distance(middle) < other.1.distance(middle))
  left = nearest.first_where(tile => tile.1.x < middle.x) else panic("no left tile")
  right = nearest.first_where(tile => tile.1.x > middle.x) else panic("no right tile")
  "{Char(left.0)}{Char(right.0)}"
}

// Whether a tile is drawn exactly in each end of the gate, as when the wheels have come to rest.
pub fn is_squarely_in_the_gate(tab: BrowserTab) -> Bool {
  (left_end, right_end) = gate_ends(tab)
  [left_end, right_end].all(end => tiles(tab).any(tile => tile.1.svg() == end.svg()))
}

// The two letters that the row shows as meeting.
pub fn meeting(tab: BrowserTab) -> Text { tab.texts(css(".word .meeting")).join("") }

// The swaps, the par and the letters in place.
pub fn tally(tab: BrowserTab) -> Text { tab.texts(css(".tally dd")).join(" ") }

pub fn status(tab: BrowserTab) -> Text { tab.texts(css(".controls [role=status]")).join("") }

// This goes by the color of the part that's on top.
pub fn shows_drawing(tab: BrowserTab, parts: Drawing) -> Bool {
  color = parts[parts.size - 1].color
  tab.attribute(css(".picture path:last-child"), "fill")
    == "rgb({color / 65536} {color / 256 % 256} {color % 256})"
}

// The stars that are shown for the win, or 0 until the round is over.
pub fn prize(tab: BrowserTab) -> Int { tab.count(css(".prize .earned")) }

// This mutes the page too, since sound moves a test to Chromium, which is much slower.
pub fn open_paused(address: Str = "/", browser: Str = "tab") -> BrowserTab {
  tab = open_tab(address, browser: browser)
  if tab.is_visible("Mute") { tab.click("Mute") }
  tab.click("Pause")
  tab
}

// Turns the wheels by hand until these two letters meet, and swaps them.
pub fn swap(tab: BrowserTab, pair: Str) {
  for _ in 0..15 {
    if meeting(tab) == pair { return tab.click(css(".big")) }
    tab.click("Turn ahead")
  }

  panic("the letters never met")
}

// Turns the wheels by hand until the blue pair meets, and swaps it.
pub fn swap_as_hinted(tab: BrowserTab) {
  while tab.count(css(".meeting.hinted")) < 2 { tab.press("right") }
  tab.press("space")
}

pub fn type_words(tab: BrowserTab, start: Str, target: Str) {
  tab.type("Turn this word", start)
  tab.type("Into this one", target)
}

// Opens the form, and sends it by Enter, with the choice of wheels left alone.
pub fn enter_own_words(tab: BrowserTab, start: Str, target: Str) {
  tab.click("Your own words")
  type_words(tab, start, target)
  tab.press("enter")
}

pub fn choose_round(tab: BrowserTab, title: Str) {
  tab.click("Rounds")
  tab.click(css(".round strong", text: title))
}

pub fn shows_paused(tab: BrowserTab) -> Bool { tab.attribute("Pause", "aria-pressed") == "true" }

// The lap and the steps left, or nothing in ordinary play.
pub fn laps(tab: BrowserTab) -> Text { tab.texts(css(".lap-bar p > *")).join(", ") }

pub fn press_all(tab: BrowserTab, keys: Str) {
  for key in keys.split(' ') { tab.press(key) }
}

pub fn open_challenge(title: Str = "lemon into melon") -> BrowserTab {
  tab = open_paused()
  tab.click("Lap challenge")
  choose_round(tab, title)
  tab
}
