// Finds the best way to a target when the wheels only turn ahead, and have only so many steps.
import ./search { Route, few_ways, first_then_the_rest, followed }
import ./wheels { Letters, Wheels }

part proofs/finishes

// The best route that's known for each arrangement.
type Ways = Map<Letters, Route>

// Each swap is at a later meeting than the one before it, from step `from` and before step `end`.
pub spec fn is_in_order(route: [Size], from: Int, end: Int) -> Bool {
  every i, step in route {
    from <= step < end and every earlier in 0..i { route[earlier] < step }
  }
}

// Fewer swaps are better, and then a sooner first swap.
pub spec fn is_as_good(route: [Size], other: [Size]) -> Bool {
  route.size < other.size
    or (route.size == other.size and (route.is_empty() or route[0] <= other[0]))
}

fn rank(route: Route) -> (Size, Size) { (route.size, route.first() else 0) }

// Works toward the middle from both ends, since each step can double the arrangements to look at.
pub fn best_finish(
  wheels: Wheels,
  start: Letters,
  target: Letters,
  from: Size,
  end: Size,
) -> Route? {
  require start.size == wheels.size() == target.size and from <= end
  claim terminates
  claim never panics
  claim if result is some(route) {
    is_in_order(route, from, end) and followed(wheels, start, route) == target
  }

  // No finish is better, and the result is none only if there's no finish at all.
  claim every other: Route {
    if is_in_order(other, from, end) and followed(wheels, start, other) == target {
      result is some(route) and is_as_good(route, other)
    }
  }

  middle = from + (end - from) / 2
  openings = ways_from(wheels, start, from, middle)
  closings = ways_to(wheels, target, middle, end)
  var best: Route? = none
  for letters, opening in openings {
    invariant if best is some(route) {
      is_in_order(route, from, end) and followed(wheels, start, route) == target
    }

    invariant every halfway, first in openings {
      if not _rest.has(halfway) and closings.get(halfway) is some(second) {
        best is some(route) and is_as_good(route, first + second)
      }
    }

    closing = closings.get(letters) else continue
    proof one_after_another(wheels, start, opening, closing)
    route = opening + closing
    if best is some(known) and rank(known) <= rank(route) { continue }
    best = route
  }

  prove every other: Route {
    if is_in_order(other, from, end) and followed(wheels, start, other) == target {
      best is some(route) and is_as_good(route, other)
    }
  } by {
    halves_are_known(wheels, start, target, from, middle, end, openings, closings, other)
  }

  best
}

// Where these steps can take the first arrangement.
fn ways_from(wheels: Wheels, start: Letters, from: Size, end: Size) -> Ways {
  require start.size == wheels.size() and from <= end
  claim terminates
  claim never panics
  claim lead_from(wheels, start, from, end, result)
    and beat_all_from(wheels, start, from, end, result)

  var ways: Ways = Map()
  ways[start] = []
  for step in from..end {
    invariant lead_from(wheels, start, from, step, ways)
    invariant beat_all_from(wheels, start, from, step, ways)

    waiting = copy ways
    for letters, route in waiting {
      invariant lead_from(wheels, start, from, step + 1, ways)
      invariant every other, way in waiting {
        matches(ways, other, way)
          and (_rest.has(other) or matches(ways, wheels.swapped(other, step), way + [step]))
      }

      proof few_ways(start, ways)
      offer(edit ways, wheels.swapped(letters, step), route + [step])
    }

    proof beat_one_more_from(wheels, start, from, step, waiting, ways)
  }

  ways
}

// What these steps can take to the target. A swap is its own opposite, so this can work backward.
fn ways_to(wheels: Wheels, target: Letters, from: Size, end: Size) -> Ways {
  require target.size == wheels.size() and from <= end
  claim terminates
  claim never panics
  claim lead_to(wheels, target, from, end, result)
    and beat_all_to(wheels, target, from, end, result)

  var ways: Ways = Map()
  ways[target] = []
  for step in reverse from..end {
    invariant lead_to(wheels, target, step, end, ways)
    invariant beat_all_to(wheels, target, step, end, ways)

    waiting = copy ways
    prove lead_to(wheels, target, step + 1, end, waiting)
    for letters, route in waiting {
      invariant lead_to(wheels, target, step, end, ways)
      invariant every other, way in waiting {
        matches(ways, other, way)
          and (_rest.has(other) or matches(ways, wheels.swapped(other, step), [step] + way))
      }

      proof few_ways(target, ways)
      prove letters.size == wheels.size() and is_in_order(route, step + 1, end)
      proof swap_back_then(wheels, letters, step, route)
      prove is_in_order([step] + route, step, end)
      offer(edit ways, wheels.swapped(letters, step), [step] + route)
    }

    proof beat_one_more_to(wheels, target, step, end, waiting, ways)
  }

  ways
}

fn offer(edit ways: Ways, take letters: Letters, take route: Route) {
  if ways.get(letters) is some(known) and rank(known) <= rank(route) { return }
  ways[letters] = route
}
