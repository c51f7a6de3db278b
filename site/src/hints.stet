// What a hint can say, how it's found in each mode, and what it means for one to be true.
import ./finishes { best_finish, is_as_good, is_in_order }
import ./game { Game }
import ./puzzle { Puzzle }
import ./search { LongRoute, Route, first_then_the_rest, followed, is_swaps_away, shortest_route }
import ./wheels { Letters, Pair, Wheels, laps_repeat }

part proofs/hints

// Only a challenge can need a way back. It ends with this many swaps still made, at this step.
pub type Hint = swap_at(step: Size) | back_to(swap_count: Size, step: Size)

pub fn find_hint(game: Game) -> Hint? {
  require not game.is_spelled()
  claim terminates
  claim never panics

  match game.puzzle.mode {
    :ordinary => best_swap(game).map(step => Hint.swap_at(step))
    :laps => challenge_hint(game)
  }
}

// The step of the first swap on a shortest way from here to the target, in ordinary play.
pub fn best_swap(game: Game) -> Size? {
  spec wheels = game.puzzle.wheels
  claim terminates
  claim never panics

  // No muddle is a dead end.
  claim (result is none) == game.is_spelled()
  claim if result is some(step) {
    is_best_swap(game.puzzle, game.letters, wheels.pair_at(step))
  }

  prove followed(wheels, game.letters, []) == game.letters
  proof there_is_a_way_on(wheels, game.puzzle.start, game.swaps, game.puzzle.solution)
  route = try shortest_route(game.puzzle.wheels, game.letters, game.puzzle.target)
  proof first_swap_brings_nearer(wheels, game.letters, game.puzzle.target, route)
  route.first()
}

fn challenge_hint(game: Game) -> Hint {
  require game.puzzle.mode == :laps and not game.is_spelled()
  claim terminates
  claim never panics
  claim is_true_in_challenge(result, game.puzzle, game.swaps, game.step)

  if finish_from(game) is some(route) { return :swap_at(route[0]) }

  // This ends at the start if not before, since every challenge can be won.
  prove is_finish(game.puzzle, [], 0, game.puzzle.solution)
  var rewound = copy game
  loop {
    decreases rewound.step + rewound.swaps.size
    invariant identical(rewound.puzzle, game.puzzle) and not rewound.is_spelled()
    invariant can_go_back(game.swaps, game.step, rewound.swaps.size, rewound.step)
    invariant rewound.swaps == game.swaps[..rewound.swaps.size]
    invariant is_stuck_until(
      game.puzzle,
      game.swaps,
      game.step,
      rewound.swaps.size,
      rewound.step - 1,
    )

    prove not can_finish(game.puzzle, rewound.swaps, rewound.step)
    prove rewound.step > 0 or not rewound.swaps.is_empty()
    if rewound.can_turn_back() { rewound.turn_back() } else { rewound.undo() }
    if finish_from(rewound) is not none { return :back_to(rewound.swaps.size, rewound.step) }
  }
}

// The best way to spell a challenge's target in the steps that are left.
pub fn finish_from(game: Game) -> Route? {
  require game.puzzle.mode == :laps
  claim terminates
  claim never panics
  claim if result is some(route) { is_finish(game.puzzle, game.swaps, game.step, route) }
  claim every other: Route {
    if is_finish(game.puzzle, game.swaps, game.step, other) {
      result is some(route) and is_as_good(route, other)
    }
  }

  from = if game.is_meeting_used() { game.step + 1 } else { game.step }
  best_finish(game.puzzle.wheels, game.letters, game.puzzle.target, from, game.puzzle.end)
}

// What's left of a challenge's hint after an undo or a turn back, which ends at this count and
// step. Steps that are given back may allow a better swap, so only a way that goes farther back
// stays.
pub fn after_going_back(hint: Hint?, swap_count: Size, step: Size) -> Hint? {
  :back_to(kept, at) = try hint else return none
  if kept < swap_count or (kept == swap_count and at < step) { hint } else { none }
}

spec fn brings_nearer(wheels: Wheels, letters: Letters, target: Letters, step: Size) -> Bool {
  letters.size == wheels.size() and any count: Size {
    is_swaps_away(wheels, letters, target, count)
      and is_swaps_away(wheels, wheels.swapped(letters, step), target, count - 1)
  }
}

// The pair meets within a lap, and whenever it does, a press leaves the word one swap nearer.
pub spec fn is_best_swap(played: Puzzle, letters: Letters, pair: Pair) -> Bool {
  wheels = played.wheels
  meets = any step in 0..wheels.steps_per_lap() { wheels.pair_at(step) == pair }
  meets and every step: Size {
    if wheels.pair_at(step) == pair { brings_nearer(wheels, letters, played.target, step) }
  }
}

// The first meeting that's still free, with the wheels at this step.
spec fn first_free(swaps: [Size], step: Int) -> Int {
  if swaps.last() is some(last) { max(last + 1, step) } else { step }
}

// Whether the route spells the target in the steps that are left.
spec fn is_finish(played: Puzzle, swaps: [Size], step: Int, route: Route) -> Bool {
  played.mode == :laps
    and is_in_order(route, first_free(swaps, step), played.end)
    and followed(played.wheels, followed(played.wheels, played.start, swaps), route)
      == played.target
}

spec fn can_finish(played: Puzzle, swaps: [Size], step: Int) -> Bool {
  any route: Route { is_finish(played, swaps, step, route) }
}

// Some finish begins with this swap, and none has fewer swaps, or as few and a sooner start.
spec fn is_next_swap(played: Puzzle, swaps: [Size], step: Int, hinted: Size) -> Bool {
  any best: Route {
    is_finish(played, swaps, step, best) and best.first() == hinted and every other: Route {
      if is_finish(played, swaps, step, other) { is_as_good(best, other) }
    }
  }
}

// Whether undos and then turns back can leave just the first `count` swaps, with the wheels `at`.
spec fn can_go_back(swaps: [Size], step: Int, count: Int, at: Int) -> Bool {
  0 <= count <= swaps.size and (swaps[..count].last() else 0) <= at <= (swaps.get(count) else step)
}

// There's no finish after fewer undos than leave `count` swaps, or as many and fewer turns back.
spec fn is_stuck_until(played: Puzzle, swaps: [Size], step: Int, count: Int, at: Int) -> Bool {
  every more: Int {
    every later: Int {
      if can_go_back(swaps, step, more, later)
          and (more > count or (more == count and later > at)) {
        not can_finish(played, swaps[..more], later)
      }
    }
  }
}

pub spec fn is_true_in_challenge(hint: Hint, played: Puzzle, swaps: [Size], step: Int) -> Bool {
  match hint {
    :swap_at(hinted) => is_next_swap(played, swaps, step, hinted)
    :back_to(count, at) => can_go_back(swaps, step, count, at)
      and (count < swaps.size or at < step)
      and can_finish(played, swaps[..count], at)
      and is_stuck_until(played, swaps, step, count, at)
  }
}
