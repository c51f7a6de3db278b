part of hints

// Turning ahead only takes finishes away, so a hint stays true until its own meeting has passed.
pub proof fn true_after_a_turn(hint: Hint?, played: Puzzle, swaps: [Size], step: Size) {
  claim if hint is some(shown)
      and (swaps.last() else 0) <= step
      and is_true_in_challenge(shown, played, swaps, step)
      and not (shown is :swap_at(at) and at <= step) {
    is_true_in_challenge(shown, played, swaps, step + 1)
  }

  prove every route: Route {
    if is_finish(played, swaps, step + 1, route) { is_finish(played, swaps, step, route) }
  }

  if hint is some(:swap_at(at)) and at > step {
    prove every route: Route {
      if is_finish(played, swaps, step, route) and route.first() == at {
        is_finish(played, swaps, step + 1, route)
      }
    }
  }

  if hint is some(:back_to(count, at))
      and (swaps.last() else 0) <= step
      and is_true_in_challenge(:back_to(count, at), played, swaps, step) {
    prove can_go_back(swaps, step, swaps.size, step)
    prove not can_finish(played, swaps[..swaps.size], step)
    prove not can_finish(played, swaps[..swaps.size], step + 1)
    prove is_stuck_until(played, swaps, step + 1, count, at)
  }
}

// Wherever one can go back to after an undo, one could go back to before it.
pub proof fn true_after_an_undo(hint: Hint?, played: Puzzle, swaps: [Size], step: Size) {
  claim if hint is some(:back_to(count, at))
      and swaps.last() is some(last)
      and count < swaps.size
      and is_stuck_until(played, swaps, step, count, at) {
    is_stuck_until(played, swaps[..swaps.size - 1], last, count, at)
  }
}

// From anywhere, a player can take back each swap and then follow the puzzle's solution.
proof fn there_is_a_way_on(wheels: Wheels, start: Letters, swaps: [Size], solution: [Size]) {
  require start.size == wheels.size()
  claim any long: LongRoute {
    followed(wheels, followed(wheels, start, swaps), long.steps)
      == followed(wheels, start, solution)
  }

  retracing_leads_back(wheels, start, swaps, solution)
}

spec fn retraced(swaps: [Size]) -> [Size] {
  last = swaps.last() else return []
  [last] + retraced(swaps[..swaps.size - 1])
}

proof fn retracing_leads_back(wheels: Wheels, start: Letters, swaps: [Size], onward: [Size]) {
  require start.size == wheels.size()
  claim followed(wheels, followed(wheels, start, swaps), retraced(swaps) + onward)
    == followed(wheels, start, onward)

  if swaps.last() is some(last) {
    spec earlier = swaps[..swaps.size - 1]
    retracing_leads_back(wheels, start, earlier, onward)
    first_then_the_rest(wheels, followed(wheels, start, swaps), last, retraced(earlier) + onward)
    prove wheels.swapped(followed(wheels, start, swaps), last) == followed(wheels, start, earlier)
  }
}

// Were there a shorter way on after the first swap, there'd be a shorter route than the shortest.
proof fn rest_is_shortest(wheels: Wheels, letters: Letters, target: Letters, route: Route) {
  require letters.size == wheels.size() and route.size > 0
  require followed(wheels, letters, route) == target
    and is_swaps_away(wheels, letters, target, route.size)

  spec after = wheels.swapped(letters, route[0])
  claim is_swaps_away(wheels, after, target, route.size - 1)

  first_then_the_rest(wheels, letters, route[0], route[1..])
  prove every other: Route {
    if other.size < route.size - 1 { followed(wheels, after, other) != target }
  } by {
    // Put the first swap in front of it.
    first_then_the_rest(wheels, letters, route[0], other)
  }
}

proof fn first_swap_brings_nearer(wheels: Wheels, letters: Letters, target: Letters, route: Route) {
  require letters.size == wheels.size()
  require followed(wheels, letters, route) == target
    and is_swaps_away(wheels, letters, target, route.size)
  claim if route.size > 0 {
    any step in 0..wheels.steps_per_lap() { wheels.pair_at(step) == wheels.pair_at(route[0]) }
  }

  claim every step: Size {
    if route.size > 0 and wheels.pair_at(step) == wheels.pair_at(route[0]) {
      brings_nearer(wheels, letters, target, step)
    }
  }

  if route.size > 0 {
    laps_repeat(wheels, route[0])
    rest_is_shortest(wheels, letters, target, route)
    prove every step: Size {
      if wheels.pair_at(step) == wheels.pair_at(route[0]) {
        wheels.swapped(letters, step) == wheels.swapped(letters, route[0])
      }
    }
  }
}
