part of finishes

// Whether the way that's known for these letters is as good as this route.
spec fn matches(ways: Ways, letters: Letters, route: [Size]) -> Bool {
  ways.get(letters) is some(known) and is_as_good(known, route)
}

spec fn lead_from(wheels: Wheels, start: Letters, from: Int, end: Int, ways: Ways) -> Bool {
  start.size == wheels.size() and every letters, route in ways {
    route.size <= end - from
      and is_in_order(route, from, end)
      and followed(wheels, start, route) == letters
  }
}

spec fn beat_all_from(wheels: Wheels, start: Letters, from: Int, end: Int, ways: Ways) -> Bool {
  start.size == wheels.size() and every route: Route {
    if is_in_order(route, from, end) { matches(ways, followed(wheels, start, route), route) }
  }
}

spec fn lead_to(wheels: Wheels, target: Letters, from: Int, end: Int, ways: Ways) -> Bool {
  every letters, route in ways {
    letters.size == wheels.size()
      and is_permutation(letters, target)
      and route.size <= end - from
      and is_in_order(route, from, end)
      and followed(wheels, letters, route) == target
  }
}

spec fn beat_all_to(wheels: Wheels, target: Letters, from: Int, end: Int, ways: Ways) -> Bool {
  every letters: Letters {
    every route: Route {
      if letters.size == wheels.size()
          and is_in_order(route, from, end)
          and followed(wheels, letters, route) == target {
        matches(ways, letters, route)
      }
    }
  }
}

// A route either ends with a swap at the new step, or doesn't use it.
proof fn beat_one_more_from(
  wheels: Wheels,
  start: Letters,
  from: Size,
  step: Size,
  waiting: Ways,
  ways: Ways,
) {
  require beat_all_from(wheels, start, from, step, waiting)
  require every letters, way in waiting {
    letters.size == wheels.size()
      and matches(ways, letters, way)
      and matches(ways, wheels.swapped(letters, step), way + [step])
  }

  claim beat_all_from(wheels, start, from, step + 1, ways)

  prove every route: Route {
    if is_in_order(route, from, step + 1) { matches(ways, followed(wheels, start, route), route) }
  } by {
    if is_in_order(route, from, step + 1) {
      if route.last() == step {
        spec earlier: Route = route[..route.size - 1]
        prove matches(waiting, followed(wheels, start, earlier), earlier)
      } else {
        prove is_in_order(route, from, step)
      }
    }
  }
}

// A route either begins with a swap at the new step, or doesn't use it.
proof fn beat_one_more_to(
  wheels: Wheels,
  target: Letters,
  step: Size,
  end: Size,
  waiting: Ways,
  ways: Ways,
) {
  require beat_all_to(wheels, target, step + 1, end, waiting)
  require every letters, way in waiting {
    letters.size == wheels.size()
      and matches(ways, letters, way)
      and matches(ways, wheels.swapped(letters, step), [step] + way)
  }

  claim beat_all_to(wheels, target, step, end, ways)

  prove every letters: Letters {
    every route: Route {
      if letters.size == wheels.size()
          and is_in_order(route, step, end)
          and followed(wheels, letters, route) == target {
        matches(ways, letters, route)
      }
    }
  } by {
    if letters.size == wheels.size()
        and is_in_order(route, step, end)
        and followed(wheels, letters, route) == target {
      if route.first() == step {
        spec rest: Route = route[1..]
        first_then_the_rest(wheels, letters, step, rest)
        prove matches(waiting, wheels.swapped(letters, step), rest)
        prove wheels.swapped(wheels.swapped(letters, step), step) == letters
      } else {
        prove is_in_order(route, step + 1, end)
      }
    }
  }
}

proof fn swap_back_then(wheels: Wheels, letters: Letters, step: Size, route: [Size]) {
  require letters.size == wheels.size()
  claim followed(wheels, wheels.swapped(letters, step), [step] + route)
    == followed(wheels, letters, route)

  first_then_the_rest(wheels, wheels.swapped(letters, step), step, route)
}

proof fn one_after_another(wheels: Wheels, start: Letters, first: [Size], second: [Size]) {
  require start.size == wheels.size()
  claim followed(wheels, start, first + second)
    == followed(wheels, followed(wheels, start, first), second)

  if second.size > 0 {
    one_after_another(wheels, start, first, second[..second.size - 1])
  }
}

// How many of a route's swaps come before this step.
spec fn count_before(route: [Size], step: Int) -> Int {
  claim 0 <= result <= route.size and (result == 0 or route[result - 1] < step)
  claim every i in result..route.size { route[i] >= step }

  last = route.last() else return 0
  if last < step { route.size } else { count_before(route[..route.size - 1], step) }
}

// Any finish can be cut at the middle, and a way as good is known for each half.
proof fn halves_are_known(
  wheels: Wheels,
  start: Letters,
  target: Letters,
  from: Size,
  middle: Size,
  end: Size,
  openings: Ways,
  closings: Ways,
  route: Route,
) {
  require beat_all_from(wheels, start, from, middle, openings)
  require beat_all_to(wheels, target, middle, end, closings)
  claim if is_in_order(route, from, end) and followed(wheels, start, route) == target {
    any halfway, first in openings {
      closings.get(halfway) is some(second) and is_as_good(first + second, route)
    }
  }

  if is_in_order(route, from, end) and followed(wheels, start, route) == target {
    spec cut = count_before(route, middle)
    spec opening: Route = route[..cut]
    spec closing: Route = route[cut..]
    spec halfway = followed(wheels, start, opening)
    one_after_another(wheels, start, opening, closing)
    prove is_in_order(opening, from, middle) and is_in_order(closing, middle, end)
    prove matches(openings, halfway, opening) and matches(closings, halfway, closing)
  }
}
