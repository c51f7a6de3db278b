// What a hint can say, and when a challenge's is true.
import ./finishes { is_as_good, is_in_order }
import ./puzzle { Puzzle }
import ./search { Route, followed }

part proofs/hints

// Only a challenge can need a way back. It ends with this many swaps still made, at this step.
pub type Hint = swap_at(step: Size) | back_to(swap_count: Size, step: Size)

// What's left of a challenge's hint after an undo or a turn back, which ends at this count and
// step. Steps that are given back may allow a better swap, so only a way that goes farther back
// stays.
pub fn after_going_back(hint: Hint?, swap_count: Size, step: Size) -> Hint? {
  :back_to(kept, at) = try hint else return none
  if kept < swap_count or (kept == swap_count and at < step) { hint } else { none }
}

// The first meeting that's still free, with the wheels at this step.
pub spec fn first_free(swaps: [Size], step: Int) -> Int {
  if swaps.last() is some(last) { max(last + 1, step) } else { step }
}

// Whether the route spells the target in the steps that are left.
pub spec fn is_finish(played: Puzzle, swaps: [Size], step: Int, route: Route) -> Bool {
  played.mode == :laps
    and is_in_order(route, first_free(swaps, step), played.end)
    and followed(played.wheels, followed(played.wheels, played.start, swaps), route)
      == played.target
}

pub spec fn can_finish(played: Puzzle, swaps: [Size], step: Int) -> Bool {
  any route: Route { is_finish(played, swaps, step, route) }
}

// Some finish begins with this swap, and none has fewer swaps, or as few and a sooner start.
pub spec fn is_next_swap(played: Puzzle, swaps: [Size], step: Int, hinted: Size) -> Bool {
  any best: Route {
    is_finish(played, swaps, step, best) and best.first() == hinted and every other: Route {
      if is_finish(played, swaps, step, other) { is_as_good(best, other) }
    }
  }
}

// Whether undos and then turns back can leave just the first `count` swaps, with the wheels `at`.
pub spec fn can_go_back(swaps: [Size], step: Int, count: Int, at: Int) -> Bool {
  0 <= count <= swaps.size and (swaps[..count].last() else 0) <= at <= (swaps.get(count) else step)
}

// There's no finish after fewer undos than leave `count` swaps, or as many and fewer turns back.
pub spec fn is_stuck_until(played: Puzzle, swaps: [Size], step: Int, count: Int, at: Int) -> Bool {
  every more: Int {
    every later: Int {
      if can_go_back(swaps, step, more, later)
          and (more > count or (more == count and later > at)) {
        not can_finish(played, swaps[..more], later)
      }
    }
  }
}

pub spec fn is_true_in_challenge(hint: Hint, played: Puzzle, swaps: [Size], step: Int) -> Bool {
  match hint {
    :swap_at(hinted) => is_next_swap(played, swaps, step, hinted)
    :back_to(count, at) => can_go_back(swaps, step, count, at)
      and (count < swaps.size or at < step)
      and can_finish(played, swaps[..count], at)
      and is_stuck_until(played, swaps, step, count, at)
  }
}
