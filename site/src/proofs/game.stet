part of game

// From anywhere, a player can take back each swap and then follow the puzzle's solution.
proof fn there_is_a_way_on(wheels: Wheels, start: Letters, swaps: [Size], solution: [Size]) {
  require start.size == wheels.size()
  claim any long: LongRoute {
    followed(wheels, followed(wheels, start, swaps), long.steps)
      == followed(wheels, start, solution)
  }

  retracing_leads_back(wheels, start, swaps, solution)
}

spec fn retraced(swaps: [Size]) -> [Size] {
  last = swaps.last() else return []
  [last] + retraced(swaps[..swaps.size - 1])
}

proof fn retracing_leads_back(wheels: Wheels, start: Letters, swaps: [Size], onward: [Size]) {
  require start.size == wheels.size()
  claim followed(wheels, followed(wheels, start, swaps), retraced(swaps) + onward)
    == followed(wheels, start, onward)

  if swaps.last() is some(last) {
    spec earlier = swaps[..swaps.size - 1]
    retracing_leads_back(wheels, start, earlier, onward)
    first_then_the_rest(wheels, followed(wheels, start, swaps), last, retraced(earlier) + onward)
    prove wheels.swapped(followed(wheels, start, swaps), last) == followed(wheels, start, earlier)
  }
}

// Were there a shorter way on after the first swap, there'd be a shorter route than the shortest.
proof fn rest_is_shortest(wheels: Wheels, letters: Letters, target: Letters, route: Route) {
  require letters.size == wheels.size() and route.size > 0
  require followed(wheels, letters, route) == target
    and is_swaps_away(wheels, letters, target, route.size)

  spec after = wheels.swapped(letters, route[0])
  claim is_swaps_away(wheels, after, target, route.size - 1)

  first_then_the_rest(wheels, letters, route[0], route[1..])
  prove every other: Route {
    if other.size < route.size - 1 { followed(wheels, after, other) != target }
  } by {
    // Put the first swap in front of it.
    first_then_the_rest(wheels, letters, route[0], other)
  }
}

proof fn first_swap_brings_nearer(wheels: Wheels, letters: Letters, target: Letters, route: Route) {
  require letters.size == wheels.size()
  require followed(wheels, letters, route) == target
    and is_swaps_away(wheels, letters, target, route.size)
  claim if route.size > 0 {
    any step in 0..wheels.steps_per_lap() { wheels.pair_at(step) == wheels.pair_at(route[0]) }
  }

  claim every step: Size {
    if route.size > 0 and wheels.pair_at(step) == wheels.pair_at(route[0]) {
      brings_nearer(wheels, letters, target, step)
    }
  }

  if route.size > 0 {
    laps_repeat(wheels, route[0])
    rest_is_shortest(wheels, letters, target, route)
    prove every step: Size {
      if wheels.pair_at(step) == wheels.pair_at(route[0]) {
        wheels.swapped(letters, step) == wheels.swapped(letters, route[0])
      }
    }
  }
}

proof fn all_in_place(letters: Letters, target: Letters) {
  require letters.size == target.size
  claim 0 <= in_place(letters, target) <= letters.size
  claim (in_place(letters, target) == letters.size) == (letters == target)
}

// With so few letters, rounding never makes two different fractions equal.
proof fn fraction_is_in_range(part: Int, whole: Int) {
  require 1 <= whole <= most_letters and -whole <= part <= whole

  spec fraction = F64(part) / F64(whole)
  claim -1.0 <= fraction <= 1.0
      and (fraction == 1.0) == (part == whole)
      and (fraction == 0.0) == (part == 0)
      and (fraction < 0.0) == (part < 0) by {
    cases whole
    cases part
  }
}

proof fn fractions_keep_order(one: Int, other: Int, whole: Int) {
  require 1 <= whole <= most_letters and -whole <= one <= whole and -whole <= other <= whole
  claim (F64(one) / F64(whole) < F64(other) / F64(whole)) == (one < other)
}

proof fn one_step_into_the_lap(wheels: Wheels, step: Size) {
  spec next = step % wheels.steps_per_lap() + 1
  claim (step + 1) % wheels.steps_per_lap() == if next == wheels.steps_per_lap() { 0 } else { next }
}
