// Plays the page beside a plain model of the rules, which shares no code with it.
import test_tabs { css, wait }
import ./helpers { in_row, meeting, on_wheels, open_paused, tally }

type Key = space | left | right | u | r | h
type Keys = List<Key> where it.size <= 24

// A word, and the place on each wheel that's where they touch.
data Position { word: List<u8>, left: Int, right: Int }

data Model {
  first: Position,
  target: List<u8>,
  now: Position,
  before_swaps: List<Position> = [],
  used_hint: Bool = false,
  shows_hint: Bool = false,
}

fn Model.new(start: Str, target: Str, split: Int) -> Model {
  first = Position { word: start.bytes, left: split - 1, right: split }
  Model { first, target: target.bytes, now: first }
}

fn Model.is_done(self) -> Bool { @now.word == @target }

fn Model.turn(edit self, by_places: Int) {
  split = @first.right
  @now.left = (@now.left - by_places).floor_mod(split)
  @now.right = split + (@now.right - split + by_places).floor_mod(@target.size - split)
}

fn Model.press(edit self, key: Key) {
  if @is_done() and key != :r { return }
  match key {
    :left => @turn(-1)
    :right => @turn(1)
    :space => {
      @before_swaps.push(@now)
      @now.word.swap(@now.left, @now.right)
      @shows_hint = false
    }
    :u => if @before_swaps.pop() is some(earlier) {
      @now = earlier
      @shows_hint = false
    }
    :h => {
      @used_hint = true
      @shows_hint = true
    }
    :r => self = Model { first: @first, target: @target, now: @first }
  }
}

fn Model.stars(self, par: Int) -> Int {
  if not @is_done() { return 0 }
  if @before_swaps.size == par and not @used_hint { return 3 }
  if @before_swaps.size <= par + 2 { 2 } else { 1 }
}

// The short words are there so that drawn keys often win.
table Words | start: Str | target: Str | split: Int | par: Int {
  cat       | "CAT"      | "ACT"       | 1          | 1
  tea       | "TEA"      | "ATE"       | 1          | 2
  lemon     | "LEMON"    | "MELON"     | 2          | 1
  sacred    | "SACRED"   | "SCARED"    | 2          | 1
  lemons    | "LEMONS"   | "MELONS"    | 4          | 3
}

test "the page agrees with a plain model after every key" (words: Words, keys: Keys)
    with test_tabs {
  set_time_limit(120s)
  tab = open_paused("/?turn={words.start}&into={words.target}")
  tab.set_frame_rate(10)
  var model = Model(words.start, words.target, words.split)
  for key in keys {
    tab.press(key.name)

    // After a win, the big button opens the list of rounds.
    opens_rounds = model.is_done() and key == :space
    expect tab.is_visible(css(".gallery")) == opens_rounds
    if opens_rounds { tab.click("Close") }

    model.press(key)
    if model.is_done() { wait(2s) }

    Position { word, left, right } = model.now
    right_count = List.filled_by(word.size, i => Int(word[i] == model.target[i])).sum()
    expect in_row(tab).bytes == word and on_wheels(tab).bytes == word
    expect tally(tab) == "{model.before_swaps.size} {words.par} {right_count}/{word.size}"
    expect meeting(tab)
      == if model.is_done() { "" } else { "{Char(word[left])}{Char(word[right])}" }
    expect tab.count(css(".hinted")) == if model.shows_hint { 4 } else { 0 }
    expect tab.is_disabled("Undo") == (model.is_done() or model.before_swaps.is_empty())
    expect tab.count(css(".prize .earned")) == model.stars(words.par)
  }
}
