// One attempt at a puzzle, and the moves that can be made in it.
import ./finishes { is_in_order }
import ./hints { Hint, after_going_back, find_hint, is_best_swap, is_true_in_challenge }
import ./puzzle { Puzzle }
import ./search { Route, followed }
import ./wheels { Letters, Pair, home_once_a_lap, one_step_into_the_lap }

pub type Game {
  pub readonly puzzle: Puzzle,
  pub readonly letters: Letters,
  // How far the wheels have turned since they were last at their marks together. In a challenge, it
  // counts on through the laps.
  pub readonly step: Size = 0,
  pub readonly swaps: Route = [],
  pub readonly hint: Hint? = none,
  pub readonly was_hinted: Bool = false,
}
  claim if @puzzle.mode == :laps {
    (@swaps.last() else 0) <= @step <= @puzzle.end
  } else {
    @step < @puzzle.wheels.steps_per_lap()
  }
  claim can_be_played(@puzzle, @swaps)
  // The letters are always the first word's, and only the swaps that are counted have moved them.
  claim @letters.size == @puzzle.start.size and is_permutation(@letters, @puzzle.start)
  claim @letters == followed(@puzzle.wheels, @puzzle.start, @swaps)
  claim @letters != @puzzle.target or @hint is none
  // A hint is never shown for free, or left showing once it's no longer true.
  claim if @hint is some(shown) {
    @was_hinted
      and if @puzzle.mode == :ordinary {
        shown is :swap_at(at) and is_best_swap(@puzzle, @letters, @puzzle.wheels.pair_at(at))
      } else {
        is_true_in_challenge(shown, @puzzle, @swaps, @step)
      }
  }

// Each swap is at a step of the lap, or in a challenge at an ever later meeting within the
// allowance. None comes after the word is spelled.
pub spec fn can_be_played(played: Puzzle, swaps: [Size]) -> Bool {
  are_at_meetings = if played.mode == :laps {
    is_in_order(swaps, 0, played.end)
  } else {
    every step in swaps { step < played.wheels.steps_per_lap() }
  }

  are_at_meetings and every i in 0..swaps.size {
    followed(played.wheels, played.start, swaps[..i]) != played.target
  }
}

pub fn Game.new(puzzle: Puzzle) -> Game {
  claim identical(result.puzzle, puzzle) and result.step == 0 and result.swaps.is_empty()
  claim not result.was_hinted

  Game { puzzle, letters: puzzle.start }
}

// Makes these swaps again, and leaves the wheels where the last one was made.
pub fn Game.replayed(puzzle: Puzzle, swaps: Route, was_hinted: Bool) -> Game? {
  claim terminates
  claim never panics
  claim (result is not none) == can_be_played(puzzle, swaps)
  claim if result is some(game) {
    identical(game.puzzle, puzzle)
      and game.swaps == swaps
      and game.was_hinted == was_hinted
      and game.step == (swaps.last() else 0)
  }

  var game = Game { puzzle, letters: puzzle.start, was_hinted }
  for step in swaps {
    if step >= puzzle.end { return none }
    if puzzle.mode == :laps and step < game.step { return none }
    game.step = step
    if not game.can_swap() { return none }
    game.swap()
  }

  game
}

pub fn Game.meeting(self) -> Pair { @puzzle.wheels.pair_at(@step) }

pub fn Game.is_right(self, place: Int) -> Bool { @letters[place] == @puzzle.target[place] }

// How many of these letters are where the target has them.
pub spec fn in_place(letters: Letters, target: Letters) -> Int {
  range_list(0, letters.size).count(place => letters.get(place) == target.get(place))
}

pub fn Game.right_count(self) -> Int {
  claim result == in_place(@letters, @puzzle.target)

  List.filled_by(@letters.size, place => place).count(place => @is_right(place))
}

pub fn Game.is_spelled(self) -> Bool {
  claim result == every place, letter in @puzzle.target { @letters[place] == letter }

  @letters == @puzzle.target
}

pub fn Game.is_won(self) -> Bool {
  claim result
    == (@letters == @puzzle.target
      and @step % @puzzle.wheels.left == 0
      and @step % @puzzle.wheels.right == 0)

  // That happens only once in a lap.
  claim result == (@is_spelled() and @step % @puzzle.wheels.steps_per_lap() == 0)

  // Nobody can beat par, or win a challenge before its last lap.
  claim if result { @swaps.size >= @puzzle.par() }
  claim if result and @puzzle.mode == :laps {
    @swaps.last() is some(last)
      and @puzzle.end - @puzzle.wheels.steps_per_lap() <= last < @puzzle.end
  }

  proof home_once_a_lap(@puzzle.wheels, @step)
  @is_spelled() and @puzzle.wheels.are_home(@step)
}

// What's left of a challenge's allowance.
pub fn Game.steps_left(self) -> Size? {
  if @puzzle.mode == :laps { @puzzle.end - @step } else { none }
}

// The meeting at the marks belongs to the lap that begins there, unless the last has ended.
pub fn Game.lap_number(self) -> Size {
  @step / @puzzle.wheels.steps_per_lap() + (if @steps_left() == 0 { 0 } else { 1 })
}

pub fn Game.is_out_of_laps(self) -> Bool {
  claim result == (@puzzle.mode == :laps and @step == @puzzle.end and @letters != @puzzle.target)

  @steps_left() == 0 and not @is_spelled()
}

// In a challenge, each meeting allows one swap.
pub fn Game.is_meeting_used(self) -> Bool { @puzzle.mode == :laps and @swaps.last() == @step }

pub fn Game.can_swap(self) -> Bool {
  claim result
    == (not @is_spelled()
      and if @puzzle.mode == :laps { @step < @puzzle.end and not @swaps.has(@step) })

  not @is_spelled() and not @is_out_of_laps() and not @is_meeting_used()
}

// A challenge stops at its last swap, or at the start if there's none.
pub fn Game.can_turn_back(self) -> Bool {
  claim result
    == (not @is_won() and if @puzzle.mode == :laps { @step > 0 and not @swaps.has(@step) })

  not @is_won() and (@puzzle.mode == :ordinary or @step > (@swaps.last() else 0))
}

// Whether one step comes straight after another. In ordinary play, that goes round the lap.
spec fn is_next(played: Puzzle, earlier: Int, later: Int) -> Bool {
  later
    == if played.mode == :ordinary and earlier + 1 == played.wheels.steps_per_lap() {
      0
    } else {
      earlier + 1
    }
}

// Turns the wheels on by one letter. Once the game is won or out of laps, they stay at their marks.
pub fn Game.turn(edit self) {
  claim never panics
  claim identical(self, Game { ..old self, step: @step, hint: @hint })
  claim if @puzzle.mode == :ordinary { @hint == old @hint }
  claim if old @is_won() { identical(self, old self) and @is_won() }
  claim if old @is_out_of_laps() { identical(self, old self) }
  claim if not old @is_won() and not old @is_out_of_laps() { is_next(@puzzle, old @step, @step) }

  if @is_won() or @is_out_of_laps() { return }
  proof hints.true_after_a_turn(@hint, @puzzle, @swaps, @step)
  match @puzzle.mode {
    :ordinary => @step = (@step + 1) % @puzzle.wheels.steps_per_lap()
    :laps => {
      @step += 1
      if @hint is some(:swap_at(at)) and at < @step { @hint = none }
    }
  }
}

pub fn Game.turn_back(edit self) {
  claim never panics
  claim identical(self, Game { ..old self, step: @step, hint: @hint })
  claim if @puzzle.mode == :ordinary { @hint == old @hint }
  claim if old @is_won() { identical(self, old self) and @is_won() }
  claim if old @can_turn_back() {
    is_next(@puzzle, @step, old @step)
  } else {
    identical(self, old self)
  }

  if not @can_turn_back() { return }
  match @puzzle.mode {
    :ordinary => @step = (@step - 1).floor_mod(@puzzle.wheels.steps_per_lap())
    :laps => {
      @step -= 1
      @hint = after_going_back(@hint, @swaps.size, @step)
    }
  }
}

spec fn Game.steps_from_home(self) -> Int {
  into_lap = @step % @puzzle.wheels.steps_per_lap()
  if into_lap == 0 { 0 } else { @puzzle.wheels.steps_per_lap() - into_lap }
}

// Turns a spelled word through the rest of its lap, and returns how many steps that took.
pub fn Game.spin_home(edit self) -> Size {
  claim terminates
  claim never panics
  claim identical(self, Game { ..old self, step: @step })
  claim if old @is_spelled() {
    @is_won() and result == old @steps_from_home()
  } else {
    @step == old @step and result == 0
  }

  if not @is_spelled() { return 0 }
  var steps = 0
  while not @is_won() {
    decreases @steps_from_home()
    invariant steps >= 0 and steps + @steps_from_home() == old @steps_from_home()

    proof one_step_into_the_lap(@puzzle.wheels, @step)
    @turn()
    steps += 1
  }

  steps
}

pub fn Game.swap(edit self) {
  claim never panics

  // A stray press can't spoil a word that's on its way home, or break a challenge's rules.
  claim if old @can_swap() { @swaps == old @swaps + [old @step] } else { identical(self, old self) }

  // The wheels stay where they are, and a hint that was used still counts.
  claim identical(@puzzle, old @puzzle) and @step == old @step and @was_hinted == old @was_hinted

  // The letters that are traded are those that the player was told are meeting.
  spec pair = old @meeting()
  claim if old @can_swap() { @letters == (old @letters).swapped(pair.left, pair.right) }

  if not @can_swap() { return }
  @letters = @puzzle.wheels.swapped(@letters, @step)
  @swaps.push(@step)
  @hint = none
}

// Winds the wheels back to the last swap, and takes it back.
pub fn Game.undo(edit self) {
  claim never panics
  claim identical(@puzzle, old @puzzle) and @was_hinted == old @was_hinted
  claim if old @is_spelled() or old @swaps.is_empty() {
    identical(self, old self)
  } else {
    // Just the last swap goes, and the wheels are back where it was made.
    @swaps + [@step] == old @swaps
  }

  if @is_spelled() { return }
  proof hints.true_after_an_undo(@hint, @puzzle, @swaps, @step)
  spec before = @swaps
  @step = @swaps.pop() else return
  prove every i in 0..@swaps.size { @swaps[..i] == before[..i] }
  @letters = @puzzle.wheels.swapped(@letters, @step)
  @hint = after_going_back(@hint, @swaps.size, @step)
}

pub fn Game.show_hint(edit self) {
  claim never panics
  claim identical(@puzzle, old @puzzle) and @step == old @step and @swaps == old @swaps
  claim if old @is_spelled() { identical(self, old self) } else { @hint is not none }

  if @is_spelled() or @hint is not none { return }
  @hint = find_hint(self)
  @was_hinted = true
}

pub fn Game.hinted_pair(self) -> Pair? {
  if @hint is some(:swap_at(at)) { @puzzle.wheels.pair_at(at) } else { none }
}

// How many swaps a hint says to undo, and then how many steps to turn back.
pub fn Game.way_back(self) -> (Int, Int)? {
  claim (result is not none) == (@hint is some(:back_to(_, _)))

  // Those undos, and then those turns, end where the hint does.
  claim if result is some((undos, steps)) {
    count = @swaps.size - undos
    undos >= 0
      and steps >= 0
      and undos + steps > 0
      and @hint is some(:back_to(kept, at))
      and kept == count
      and at + steps == if undos == 0 { @step } else { @swaps[count] }
  }

  :back_to(count, at) = try @hint else return none
  (@swaps.size - count, (@swaps.get(count) else @step) - at)
}
