// Plays the page beside a plain model of the rules, which shares no code with it.
import json
import test_tabs { BrowserTab, css, wait }
import ./helpers {
  choose_round, in_row, laps, meeting, on_wheels, open_paused, prize, scores_key, shows_paused,
  status, tally,
}
import ./scores { Scores }

type Key = space | left | right | u | r | h
type Keys = List<Key> where it.size <= 24

// A word, the place on each wheel that's where they touch, and a challenge's steps so far.
data Position { word: List<u8>, left: Int, right: Int, step: Int = 0 }

data Model {
  first: Position,
  target: List<u8>,
  now: Position,
  // This is 0 in ordinary play.
  steps_allowed: Int,
  before_swaps: List<Position> = [],
  used_hint: Bool = false,
  shows_hint: Bool = false,
}

fn Model.new(start: Str, target: Str, left_size: Int, steps_allowed: Int) -> Model {
  first = Position { word: start.bytes, left: left_size - 1, right: left_size }
  Model { first, target: target.bytes, now: first, steps_allowed }
}

fn Model.is_done(self) -> Bool { @now.word == @target }

fn Model.turn(edit self, by_places: Int) {
  left_size = @first.right
  @now.left = (@now.left - by_places).floor_mod(left_size)
  @now.right = left_size + (@now.right - left_size + by_places).floor_mod(@target.size - left_size)
  if @is_challenge() { @now.step += by_places }
}

fn Model.is_challenge(self) -> Bool { @steps_allowed > 0 }

fn Model.is_out(self) -> Bool { @is_challenge() and @now.step == @steps_allowed }

fn Model.can_swap(self) -> Bool {
  is_used = @is_challenge() and @before_swaps.any(it => it.step == @now.step)
  not @is_done() and not @is_out() and not is_used
}

// The fewest swaps that finish a challenge, and the soonest step for the first, by trying every
// way.
fn Model.best_finish(self) -> (Int, Int)? {
  if @is_done() { return (0, 0) }
  if @is_out() { return none }

  var finishes = List<(Int, Int)>(), waited = copy self, swapped = copy self
  waited.move(:right)
  if waited.best_finish() is some(later) { finishes.push(later) }
  swapped.move(:space)
  if @can_swap() and swapped.best_finish() is some((swaps, _)) {
    finishes.push((swaps + 1, @now.step))
  }

  finishes.min()
}

// What a true hint says in a challenge.
fn Model.advice(self) -> Text {
  var tried = copy self
  if @best_finish() is some((_, step)) {
    tried.turn(step - @now.step)
    Position { word, left, right, .. } = tried.now
    return "{Char(word[left])} and {Char(word[right])}"
  }

  for undos in 0..=@before_swaps.size {
    var turned = copy tried
    for steps in 0..=@steps_allowed {
      if turned.best_finish() is not none {
        (swaps, distance) = (undos.with_noun("swap", "swaps"), steps.with_noun("step", "steps"))
        if undos == 0 { return "Turn back {distance}." }
        return if steps == 0 { "Undo {swaps}." } else { "Undo {swaps}, then turn back {distance}." }
      }

      turned.move(:left)
    }

    tried.move(:u)
  }

  panic("there's no way back")
}

fn Model.press(edit self, key: Key) {
  before = copy self
  @move(key)
  if key == :h or not @is_challenge() or @now == before.now { return }

  // A way back shows until it has been followed, and a swap until its meeting has passed.
  is_still_shown = match before.best_finish() {
    none => key != :space and @best_finish() is none
    some((_, step)) => key == :right and @now.step <= step
  }

  @shows_hint = key != :r and before.shows_hint and is_still_shown
}

fn Model.move(edit self, key: Key) {
  if @is_done() and key != :r { return }
  match key {
    :left => if not @is_challenge() or @now.step > (@before_swaps.last()?.step else 0) { @turn(-1) }
    :right => if not @is_out() { @turn(1) }
    :space => if @can_swap() {
      @before_swaps.push(@now)
      @now.word.swap(@now.left, @now.right)
      @shows_hint = false
    }
    :u => if @before_swaps.pop() is some(earlier) {
      @now = earlier
      @shows_hint = false
    }
    :h => {
      @used_hint = true
      @shows_hint = true
    }
    :r => self = Model {
      first: @first,
      target: @target,
      now: @first,
      steps_allowed: @steps_allowed,
    }
  }
}

fn Model.stars(self, par: Int) -> Int {
  if not @is_done() { return 0 }
  if @before_swaps.size == par and not @used_hint { return 3 }
  if @before_swaps.size <= par + 2 { 2 } else { 1 }
}

// The short words are there so that drawn keys often win. A number in a name is a chosen
// size for the left wheel.
table Words    | start: Str | target: Str | left: Int | par: Int | laps: Int | lap_steps: Int {
  cat          | "CAT"      | "ACT"       | 1         | 1        | 0         | 2
  tea          | "TEA"      | "ATE"       | 1         | 2        | 0         | 2
  lemon        | "LEMON"    | "MELON"     | 2         | 1        | 0         | 6
  sacred       | "SACRED"   | "SCARED"    | 2         | 1        | 0         | 4
  lemons       | "LEMONS"   | "MELONS"    | 4         | 3        | 0         | 4
  cat_laps     | "CAT"      | "ACT"       | 1         | 1        | 1         | 2
  arm_laps     | "ARM"      | "AMR"       | 1         | 3        | 2         | 2
  lemon_laps   | "LEMON"    | "MELON"     | 2         | 1        | 1         | 6
  lemons_laps  | "LEMONS"   | "MELONS"    | 4         | 3        | 2         | 4
  cat_2        | "CAT"      | "ACT"       | 2         | 3        | 0         | 2
  lemon_1      | "LEMON"    | "MELON"     | 1         | 1        | 0         | 4
  cat_2_laps   | "CAT"      | "ACT"       | 2         | 3        | 2         | 2
  lemon_1_laps | "LEMON"    | "MELON"     | 1         | 1        | 1         | 4
}

fn Words.link(self) -> Text {
  are_chosen = self is :cat_2 | :lemon_1 | :cat_2_laps | :lemon_1_laps
  left = if are_chosen { "&left={@left}" } else { "" }
  "/?turn={@start}&into={@target}{left}" + (if @laps > 0 { "&mode=laps" } else { "" })
}

fn Words.begun(self) -> Model { Model(@start, @target, @left, @laps * @lap_steps) }

fn Model.leads_on(self, key: Key) -> Bool {
  @is_done() and key == :space and @target == "MELON".bytes and @first.right == 2
}

fn press_in_both(tab: BrowserTab, edit model: Model, key: Key) {
  tab.press(key.name)

  // A built-in round leads to the next, which the model doesn't know, so this chooses it again.
  if model.leads_on(key) {
    expect in_row(tab) == "BREAD"
    choose_round(tab, "lemon into melon")
    return model.press(:r)
  }

  // After any other win, the big button opens the list of rounds.
  opens_rounds = model.is_done() and key == :space
  expect tab.is_visible(css(".gallery")) == opens_rounds
  if opens_rounds { tab.click("Close") }

  model.press(key)
  if model.is_done() { wait(2s) }
}

fn expect_shows(tab: BrowserTab, model: Model, words: Words) {
  Position { word, left, right, step } = model.now
  right_count = List.filled_by(word.size, i => Int(word[i] == model.target[i])).sum()
  expect in_row(tab).bytes == word and on_wheels(tab).bytes == word
  expect tally(tab) == "{model.before_swaps.size} {words.par} {right_count}/{word.size}"
  expect meeting(tab) == if model.can_swap() { "{Char(word[left])}{Char(word[right])}" } else { "" }
  hints_pair = model.shows_hint and (not model.is_challenge() or model.best_finish() is not none)
  expect tab.count(css(".hinted")) == if hints_pair { 4 } else { 0 }
  expect tab.is_disabled("Undo") == (model.is_done() or model.before_swaps.is_empty())
  expect prize(tab) == model.stars(words.par)
  if not model.is_challenge() {
    expect laps(tab) == ""
  } else if not model.is_done() {
    (lap, steps) = (min(step / words.lap_steps + 1, words.laps), model.steps_allowed - step)
    expect laps(tab) == "Lap {lap} of {words.laps}, {steps.with_noun("step", "steps")} left"
    expect status(tab).starts_with("Out of laps") == model.is_out()
    expect status(tab).contains(model.advice()) == model.shows_hint
  }
}

test "the page agrees with a plain model after every key" (words: Words, keys: Keys)
    with test_tabs {
  set_time_limit(120s)
  tab = open_paused(words.link())
  tab.set_frame_rate(10)
  var model = words.begun()
  for key in keys {
    press_in_both(tab, edit model, key)
    expect_shows(tab, model, words)
  }
}

test "the model follows a win in a built-in round, and the press after it" with test_tabs {
  words = each(Words.lemon, Words.lemon_laps)
  tab = open_paused(words.link())
  var model = words.begun()
  for key in [Key.right, :right, :right, :space, :space] {
    press_in_both(tab, edit model, key)
    expect_shows(tab, model, words)
  }
}

type Visit = reload | no_words | refused_link | link(Words)
type FewKeys = List<Key> where it.size <= 5

// A while in one of two tabs: some keys, and then perhaps a new page.
data Sitting { is_in_second: Bool, keys: FewKeys, visit: Visit? }
type Sittings = List<Sitting> where it.size <= 5

data Playing { words: Words, model: Model }

fn Playing.new(words: Words) -> Playing { Playing { words, model: words.begun() } }

// What the browser should keep, once a key has taken a tab from one model to the next.
fn kept_after(kept: Playing?, key: Key, before: Model, after: Playing) -> Playing? {
  if after.model.is_done() {
    return if not before.is_done() and kept?.words == after.words { none } else { kept }
  }

  is_changed = key is :space | :u | :h and after.model != before
  if key == :r or is_changed { after } else { kept }
}

fn Playing.brought_back(self) -> Playing {
  var back = copy self
  last_swap = @model.before_swaps.last() else @model.first
  back.model.now = Position { ..last_swap, word: @model.now.word }
  back.model.shows_hint = false
  back
}

test "a visit gets the last round that either tab began or changed, and neither disturbs the other" (
  first: Words,
  second: Words,
  sittings: Sittings,
) with test_tabs {
  set_time_limit(120s)
  tabs = [open_paused(first.link()), open_paused(second.link())]
  var showing = [Playing(first), Playing(second)], kept: Playing? = Playing(second)
  var in_address: List<Words?> = [first, second]

  // With every round won, a visit that finds nothing kept always starts at lemon.
  all_won = Scores { best: Map.of(rounds.built_in, round => (round.title, 1)) }
  tabs[0].store(:local, scores_key, json.encode(all_won))

  for sitting in sittings + [Sitting { is_in_second: false, keys: [], visit: :no_words }] {
    here = Int(sitting.is_in_second)
    tab = tabs[here]
    tab.set_frame_rate(10)
    for key in sitting.keys {
      before = copy showing[here].model
      press_in_both(tab, edit showing[here].model, key)
      kept = kept_after(kept, key, before, showing[here])
      if before.leads_on(key) { in_address[here] = none }
    }

    if sitting.visit is some(visit) {
      (address, linked): (Text, Words?) = match visit {
        :reload => (tab.address(), in_address[here])
        :no_words => ("/", none)
        :refused_link => ("/?turn=apple&into=grape", none)
        :link(words) => (words.link(), words)
      }

      tab.visit(address)
      words = linked else kept?.words else Words.lemon
      if kept is some(round) and round.words == words {
        showing[here] = round.brought_back()
      } else {
        showing[here] = Playing(words)
        if linked is not none { kept = Playing(words) }
      }

      in_address[here] = if words is :lemon | :lemon_laps { linked } else { words }
      expect (tab.address() == words.link().lower_ascii()) == (in_address[here] is not none)
      expect shows_paused(tab) == not showing[here].model.before_swaps.is_empty()
      if not shows_paused(tab) { tab.press("p") }
    }

    for i, it in showing { expect_shows(tabs[i], it.model, it.words) }
  }
}
