// The one unfinished round that the browser keeps.
import json { Json }
import ./game { Game }
import ./puzzle { Mode, Puzzle }
import ./reading { read_words, words_read_back }
import ./search { Route }
import ./titles { word }
import ./wheels { Wheels }

// This has no letters. They're worked out from the swaps, so the two can't disagree.
pub data KeptRound {
  start: Text,
  target: Text,
  swaps: Route,
  was_hinted: Bool,
  mode: Mode = :ordinary,
  // The letters on the left wheel, or none for the usual wheels.
  left: Int? = none,
}

KeptRound is Json

fn KeptRound.left_size(self, usual: Wheels) -> Int { @left else usual.left }

fn KeptRound.is_of(self, played: Puzzle) -> Bool {
  @start == word(played.start)
    and @target == word(played.target)
    and @mode == played.mode
    and @left_size(played.usual_wheels) == played.wheels.left
}

// A claim that calls `is_of` would still hold after a slip there. So the claims also ask this,
// which says part of the same without sharing its code.
spec fn KeptRound.has_mode_and_wheels_of(self, played: Puzzle) -> Bool {
  @mode == played.mode and match @left {
    some(chosen) => played.wheels.left == chosen
    none => played.wheels.left == played.usual_wheels.left
  }
}

// This is none if the words or the wheels can't be played.
pub fn KeptRound.puzzle(self) -> Puzzle? {
  usual = read_words(@start, @target) catch _ { return none }
  usual.split_after(@left_size(usual.wheels)).in_mode(@mode) catch _ { return none }
}

// This is none if the round is of other words, other wheels or the other mode, makes no sense or is
// already spelled.
pub fn KeptRound.resumed(self, played: Puzzle) -> Game? {
  claim terminates
  claim never panics
  claim if result is some(back) {
    @is_of(played)
      and identical(back.puzzle, played)
      and @has_mode_and_wheels_of(back.puzzle)
      and not back.is_spelled()
      and back.swaps == @swaps
      and back.was_hinted == @was_hinted
      and back.step == (@swaps.last() else 0)
  }

  if not @is_of(played) { return none }
  back = try Game.replayed(played, @swaps, @was_hinted)
  if back.is_spelled() { none } else { back }
}

// What to keep in place of `earlier`, once this game has been begun or changed.
pub fn to_keep(latest: Game, earlier: KeptRound?) -> KeptRound? {
  // An unfinished game comes back with its letters, every swap and any hint.
  claim if not latest.is_spelled() {
    result is some(round)
      and round.resumed(latest.puzzle) is some(back)
      and back.letters == latest.letters
      and back.swaps == latest.swaps
      and back.was_hinted == latest.was_hinted
  }

  // A spelled word clears its own round, but not one of other words, other wheels or the other
  // mode, which another tab has begun.
  claim if latest.is_spelled() {
    result == if earlier is some(round) and not round.is_of(latest.puzzle) { earlier } else { none }
  }

  // The claim above takes `is_of` on trust, and this one guards against a slip in it.
  claim if latest.is_spelled()
      and earlier is some(round)
      and not round.has_mode_and_wheels_of(latest.puzzle) {
    result == earlier
  }

  Game { puzzle: played, swaps, was_hinted, .. } = latest
  if not latest.is_spelled() {
    return KeptRound {
      start: word(played.start),
      target: word(played.target),
      swaps,
      was_hinted,
      mode: played.mode,
      left: played.chosen_left(),
    }
  }

  if (try earlier).is_of(played) { none } else { earlier }
}

// With no link to go by, an unfinished round's puzzle is made again on its wheels, with its par.
pub proof fn kept_round_has_the_same_puzzle(latest: Game, earlier: KeptRound?) {
  require not latest.is_spelled()

  spec played = latest.puzzle
  claim to_keep(latest, earlier)?.puzzle() is some(again)
    and again.start == played.start
    and again.target == played.target
    and again.wheels == played.wheels
    and again.mode == played.mode
    and again.end == played.end
    and again.par() == played.par()

  words_read_back(played)
  if to_keep(latest, earlier)?.puzzle() is some(again) { puzzle.is_the_same_round(again, played) }
}
