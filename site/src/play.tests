// Plays the page beside a plain model of the rules, which shares no code with it.
import json
import test_tabs { BrowserTab, css, wait }
import ./helpers { in_row, meeting, on_wheels, open_paused, shows_paused, tally }
import ./scores { Scores }

type Key = space | left | right | u | r | h
type Keys = List<Key> where it.size <= 24

// A word, and the place on each wheel that's where they touch.
data Position { word: List<u8>, left: Int, right: Int }

data Model {
  first: Position,
  target: List<u8>,
  now: Position,
  before_swaps: List<Position> = [],
  used_hint: Bool = false,
  shows_hint: Bool = false,
}

fn Model.new(start: Str, target: Str, split: Int) -> Model {
  first = Position { word: start.bytes, left: split - 1, right: split }
  Model { first, target: target.bytes, now: first }
}

fn Model.is_done(self) -> Bool { @now.word == @target }

fn Model.turn(edit self, by_places: Int) {
  split = @first.right
  @now.left = (@now.left - by_places).floor_mod(split)
  @now.right = split + (@now.right - split + by_places).floor_mod(@target.size - split)
}

fn Model.press(edit self, key: Key) {
  if @is_done() and key != :r { return }
  match key {
    :left => @turn(-1)
    :right => @turn(1)
    :space => {
      @before_swaps.push(@now)
      @now.word.swap(@now.left, @now.right)
      @shows_hint = false
    }
    :u => if @before_swaps.pop() is some(earlier) {
      @now = earlier
      @shows_hint = false
    }
    :h => {
      @used_hint = true
      @shows_hint = true
    }
    :r => self = Model { first: @first, target: @target, now: @first }
  }
}

fn Model.stars(self, par: Int) -> Int {
  if not @is_done() { return 0 }
  if @before_swaps.size == par and not @used_hint { return 3 }
  if @before_swaps.size <= par + 2 { 2 } else { 1 }
}

// The short words are there so that drawn keys often win.
table Words | start: Str | target: Str | split: Int | par: Int {
  cat       | "CAT"      | "ACT"       | 1          | 1
  tea       | "TEA"      | "ATE"       | 1          | 2
  lemon     | "LEMON"    | "MELON"     | 2          | 1
  sacred    | "SACRED"   | "SCARED"    | 2          | 1
  lemons    | "LEMONS"   | "MELONS"    | 4          | 3
}

fn Words.link(self) -> Text { "/?turn={@start}&into={@target}" }

fn Words.begun(self) -> Model { Model(@start, @target, @split) }

fn press_in_both(tab: BrowserTab, edit model: Model, key: Key) {
  tab.press(key.name)

  // After a win, the big button opens the list of rounds.
  opens_rounds = model.is_done() and key == :space
  expect tab.is_visible(css(".gallery")) == opens_rounds
  if opens_rounds { tab.click("Close") }

  model.press(key)
  if model.is_done() { wait(2s) }
}

fn expect_shows(tab: BrowserTab, model: Model, par: Int) {
  Position { word, left, right } = model.now
  right_count = List.filled_by(word.size, i => Int(word[i] == model.target[i])).sum()
  expect in_row(tab).bytes == word and on_wheels(tab).bytes == word
  expect tally(tab) == "{model.before_swaps.size} {par} {right_count}/{word.size}"
  expect meeting(tab) == if model.is_done() { "" } else { "{Char(word[left])}{Char(word[right])}" }
  expect tab.count(css(".hinted")) == if model.shows_hint { 4 } else { 0 }
  expect tab.is_disabled("Undo") == (model.is_done() or model.before_swaps.is_empty())
  expect tab.count(css(".prize .earned")) == model.stars(par)
}

test "the page agrees with a plain model after every key" (words: Words, keys: Keys)
    with test_tabs {
  set_time_limit(120s)
  tab = open_paused(words.link())
  tab.set_frame_rate(10)
  var model = words.begun()
  for key in keys {
    press_in_both(tab, edit model, key)
    expect_shows(tab, model, words.par)
  }
}

type Visit = reload | no_words | refused_link | link(Words)
type FewKeys = List<Key> where it.size <= 5

// A while in one of two tabs: some keys, and then perhaps a new page.
data Sitting { is_in_second: Bool, keys: FewKeys, visit: Visit? }
type Sittings = List<Sitting> where it.size <= 5

data Playing { words: Words, model: Model }

fn Playing.new(words: Words) -> Playing { Playing { words, model: words.begun() } }

// What the browser should keep, once a key has taken a tab from one model to the next.
fn kept_after(kept: Playing?, key: Key, before: Model, after: Playing) -> Playing? {
  if after.model.is_done() {
    return if not before.is_done() and kept?.words == after.words { none } else { kept }
  }

  is_changed = key is :space | :u | :h and after.model != before
  if key == :r or is_changed { after } else { kept }
}

fn Playing.brought_back(self) -> Playing {
  var back = copy self
  last_swap = @model.before_swaps.last() else @model.first
  back.model.now = Position { ..last_swap, word: @model.now.word }
  back.model.shows_hint = false
  back
}

test "a visit gets the last round that either tab began or changed, and neither disturbs the other" (
  first: Words,
  second: Words,
  sittings: Sittings,
) with test_tabs {
  set_time_limit(120s)
  tabs = [open_paused(first.link()), open_paused(second.link())]
  var showing = [Playing(first), Playing(second)], kept: Playing? = Playing(second)
  var in_address: List<Words?> = [first, second]

  // With every round won, a visit that finds nothing kept always starts at lemon.
  all_won = Scores { best: Map.of(rounds.built_in, round => (round.title, 1)) }
  tabs[0].store(:local, "lemon-into-melon.scores", json.encode(all_won))

  for sitting in sittings + [Sitting { is_in_second: false, keys: [], visit: :no_words }] {
    here = Int(sitting.is_in_second)
    tab = tabs[here]
    tab.set_frame_rate(10)
    for key in sitting.keys {
      before = copy showing[here].model
      press_in_both(tab, edit showing[here].model, key)
      kept = kept_after(kept, key, before, showing[here])
    }

    if sitting.visit is some(visit) {
      (address, linked): (Text, Words?) = match visit {
        :reload => (tab.address(), in_address[here])
        :no_words => ("/", none)
        :refused_link => ("/?turn=apple&into=grape", none)
        :link(words) => (words.link(), words)
      }

      tab.visit(address)
      words = linked else kept?.words else Words.lemon
      if kept is some(round) and round.words == words {
        showing[here] = round.brought_back()
      } else {
        showing[here] = Playing(words)
        if linked is not none { kept = Playing(words) }
      }

      in_address[here] = if words == :lemon { linked } else { words }
      expect (tab.address() == words.link().lower_ascii()) == (in_address[here] is not none)
      expect shows_paused(tab) == not showing[here].model.before_swaps.is_empty()
      if not shows_paused(tab) { tab.press("p") }
    }

    for i, it in showing { expect_shows(tabs[i], it.model, it.words.par) }
  }
}
