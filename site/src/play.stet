// The game on the screen, and all that a player can do to it.
import widgets/toasts
import ./game { Game }
import ./link { clear_address, is_in_address, linked_puzzle, show_in_address }
import ./motion { Flight, Motion }
import ./panels
import ./puzzle { Puzzle }
import ./rounds { Round }
import ./saved
import ./sound
import ./stars { stars_of }

// The wheels wait at their marks for long enough to read the word.
const at_the_marks = Motion { delay: 1.5 }

pub var game = Game(rounds.first_to_play(saved.scores).puzzle())
pub var motion = at_the_marks
pub var is_paused = Window.matches_media("(prefers-reduced-motion: reduce)")

pub live mode = @game.puzzle.mode
pub live position = rounds.position_of(@game.puzzle)
pub live following = if @position is some(i) { rounds.built_in.get(i + 1) } else { none }

// The round is over once the wheels are seen to be home.
pub live is_over = @game.is_won() and @motion.is_settled()
pub live can_turn_ahead = not @game.is_spelled() and not @game.is_out_of_laps()
pub live can_turn_back = not @game.is_spelled() and @game.can_turn_back()
live is_driven = not @is_paused and panels.current is none and @can_turn_ahead
pub live stars = stars_of(@game)
pub live can_undo = not @game.is_spelled() and not @game.swaps.is_empty()

pub fn swap() {
  if not @game.can_swap() { return }
  @motion.trade(@game.meeting())
  right_before = @game.right_count()
  @game.swap()
  sound.swapped(right_before, @game.right_count())
  if @game.is_spelled() {
    @motion.glide(0)
    saved.record(@game)
  }

  saved.keep(@game)
}

pub fn undo() {
  if not @can_undo { return }
  pause_if_out_of_laps()
  step_before = @game.step
  @game.undo()
  saved.keep(@game)
  @motion.glide(-(step_before - @game.step).floor_mod(@game.puzzle.wheels.steps_per_lap()))
  @motion.flight = Flight { pair: @game.meeting() }
}

pub fn turn_ahead() {
  if not @can_turn_ahead { return }
  @game.turn()
  @motion.glide(1)
}

pub fn turn_back() {
  if not @can_turn_back { return }
  pause_if_out_of_laps()
  @game.turn_back()
  @motion.glide(-1)
}

// Otherwise the wheels would run straight out of laps again.
fn pause_if_out_of_laps() {
  if @game.is_out_of_laps() { pause() }
}

fn pause() {
  if not @is_paused { toggle_pause() }
}

pub fn toggle_pause() {
  @is_paused = not @is_paused

  // Wheels that were between two meetings come to rest at the game's.
  @motion.glide(0)
}

pub fn show_hint() {
  if @game.is_spelled() { return }
  if @game.hint is none {
    @game.show_hint()
    saved.keep(@game)
  }

  // Running wheels would carry a challenge's hint away before it could be read.
  if @mode == :laps { pause() }
}

pub fn begin_round(round: Round) {
  clear_address()
  begin(round.puzzle().in_mode(@mode))
}

// What was typed or linked goes in the address, even if it's also a built-in round.
pub fn begin_shareable(chosen: Puzzle) {
  show_in_address(chosen)
  begin(chosen)
}

fn begin(chosen: Puzzle) {
  @game = Game(chosen)
  @motion = at_the_marks
  saved.keep(@game)
}

pub fn restart() { begin(copy @game.puzzle) }

pub fn switch_mode() {
  other = @game.puzzle.in_mode(if @mode == :laps { :ordinary } else { :laps })
  if is_in_address(other) { show_in_address(other) }
  begin(other)
}

pub fn next_round() {
  if @following is some(round) { begin_round(round) } else { panels.open(:rounds) }
}

// The kept round is read only here, so that one tab never changes the game in another.
task open_linked_or_kept_round {
  linked = linked_puzzle() catch refusal {
    toasts.show(refusal.warning_for_link(), kind: :warning, duration: 10s)
    none
  }

  if kept_game(linked) is some(back) {
    @game = back

    // This isn't `pause`, which would cut short the wait that the wheels begin with.
    if not @game.swaps.is_empty() { @is_paused = true }
    if linked is not none or @position is none { show_in_address(@game.puzzle) }
  } else if linked is some(found) {
    begin_shareable(found)
  }
}

// This is none if the link is to another pair, other wheels or the other mode.
fn kept_game(linked: Puzzle?) -> Game? {
  round = try saved.kept_round
  round.resumed(linked else try round.puzzle())
}

task celebrate {
  run while @is_over

  sound.fanfare()
}

task animate {
  run while @is_driven or not @motion.is_settled()

  var last_frame = await Window.next_frame()
  loop {
    now = await Window.next_frame()

    // A hidden tab gets no frames, and the wheels shouldn't leap when it comes back.
    advance(min(now - last_frame, 100.0) / 1000.0)
    last_frame = now
  }
}

fn advance(seconds: F64) {
  @motion.settle(seconds, @game.puzzle.wheels.steps_per_lap())
  if @is_driven and @motion.drive(seconds, saved.preferences.pace.seconds_a_step) {
    @game.turn()

    // The step changes halfway to its meeting, so the wheels still have to reach their marks.
    if @game.is_out_of_laps() { @motion.glide(0) }
  }

  // There's nothing left to decide, so the rest of the lap goes by quickly.
  if @game.is_spelled() and @motion.flight is none and not @game.is_won() {
    @motion.glide(@game.spin_home())
  }
}
