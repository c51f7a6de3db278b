// Finds the fewest swaps from one arrangement of letters to another, breadth first.
import ./wheels { Letters, Wheels, laps_repeat, most_letters }

part proofs/search
part proofs/search_ends

// The steps at which the button is pressed, in order. They may be any number of laps apart.
pub type Route = List<Size>

// The arrangements that were found last, and the way to each.
type Frontier = Map<Letters, Route>

// Where a route leads. It's the definition that the search and the game are both held to.
pub spec fn followed(wheels: Wheels, start: Letters, route: [Size]) -> Letters {
  require start.size == wheels.size()
  claim result.size == start.size and is_permutation(result, start)

  last = route.last() else return start
  wheels.swapped(followed(wheels, start, route[..route.size - 1]), last)
}

// A route of any length, for proofs that join several, which might not fit in a List.
pub spec data LongRoute { steps: List<Size> }

// Whether the target takes exactly this many swaps: some route has that many, and none has fewer.
pub spec fn is_swaps_away(wheels: Wheels, letters: Letters, target: Letters, count: Int) -> Bool {
  require letters.size == wheels.size()

  (any route: Route {
    followed(wheels, letters, route) == target and route.size == count
  })
    and every route: Route {
      if followed(wheels, letters, route) == target { route.size >= count }
    }
}

pub fn shortest_route(wheels: Wheels, start: Letters, target: Letters) -> Route? {
  require start.size == wheels.size()
  claim terminates
  claim never panics
  claim if result is some(route) { followed(wheels, start, route) == target }
  claim if result is some(route) { route.size <= most_arrangements }

  // No route is shorter, and the result is none only if there's no route at all.
  claim every other: Route {
    if followed(wheels, start, other) == target {
      result is some(route) and route.size <= other.size
    }
  }

  // That goes for routes of any length.
  claim if result is none {
    every long: LongRoute { followed(wheels, start, long.steps) != target }
  }

  var seen = Set<Letters>(), frontier: Frontier = Map(), depth = 0
  seen.add(start)
  frontier[start] = []
  while not frontier.is_empty() {
    decreases most_arrangements - depth

    // This is why there's a limit to what can be seen.
    invariant are_arrangements(start, seen)
    invariant depth + frontier.size <= seen.size <= most_arrangements
    invariant routes_are_right(wheels, start, frontier, depth)
    invariant every letters in seen { frontier.has(letters) or is_explored(wheels, letters, seen) }
    invariant depth >= 0 and covers(wheels, start, seen, depth)
    invariant seen.has(start) and seen.has(target) == frontier.has(target)
    invariant every other: Route {
      if other.size < depth { followed(wheels, start, other) != target }
    }

    if frontier.get(target) is some(route) { return route }
    spec before = seen
    next = one_swap_on(wheels, frontier, edit seen, proof_only(start))
    proof few_arrangements(start, seen)
    proof routes_stay_right(wheels, start, frontier, next, depth)
    proof covers_one_more(wheels, start, before, seen, depth)
    frontier = next
    depth += 1
  }

  prove every other: Route { seen.has(followed(wheels, start, other)) } by {
    no_way_out(wheels, start, seen, other)
  }

  prove every long: LongRoute { seen.has(followed(wheels, start, long.steps)) } by {
    no_way_out(wheels, start, seen, long.steps)
  }

  none
}

// The arrangements that are one swap from the frontier and haven't been seen.
fn one_swap_on(
  wheels: Wheels,
  frontier: Frontier,
  edit seen: Set<Letters>,
  start: ProofOnly<Letters>,
) -> Frontier {
  proved require start.size == wheels.size() and are_arrangements(start, seen)
  proved require every letters, route in frontier {
    letters.size == wheels.size()
      and is_permutation(letters, start)
      and route.size <= most_arrangements
  }

  claim terminates
  claim never panics
  claim are_arrangements(start, seen) and seen.size == (old seen).size + result.size
  claim every letters: Letters {
    seen.has(letters) == ((old seen).has(letters) or result.has(letters))
  }

  claim every letters, _ in frontier { is_explored(wheels, letters, seen) }
  claim every letters, route in result { extends(wheels, frontier, letters, route) }

  var next: Frontier = Map()
  for letters, route in frontier {
    invariant are_arrangements(start, seen) and seen.size == (old seen).size + next.size
    invariant every other: Letters {
      seen.has(other) == ((old seen).has(other) or next.has(other))
    }

    invariant every other, way in next { extends(wheels, frontier, other, way) }
    invariant every other, _ in frontier { _rest.has(other) or is_explored(wheels, other, seen) }

    spec before = seen
    for step in 0..wheels.steps_per_lap() {
      invariant are_arrangements(start, seen) and seen.size == (old seen).size + next.size
      invariant every other: Letters {
        seen.has(other) == ((old seen).has(other) or next.has(other))
      }

      invariant every other, way in next { extends(wheels, frontier, other, way) }
      invariant every other in before { seen.has(other) }
      invariant every earlier in 0..step { seen.has(wheels.swapped(letters, earlier)) }

      reached = wheels.swapped(letters, step)
      if seen.has(reached) { continue }
      proof few_arrangements(start, seen)
      seen.add(reached)
      next[reached] = route + [step]
    }
  }

  next
}
