// Finds the best way to a target when the wheels only turn ahead, and have only so many steps.
import ./search { Route, followed }
import ./wheels { Letters, Wheels }

// The best route that's known for each arrangement.
type Ways = Map<Letters, Route>

// Each swap is at a later meeting than the one before it, from step `from` and before step `end`.
pub spec fn is_in_order(route: [Size], from: Int, end: Int) -> Bool {
  every i, step in route {
    from <= step < end and every earlier in 0..i { route[earlier] < step }
  }
}

// Fewer swaps are better, and then a sooner first swap.
pub fn is_as_good(route: [Size], other: [Size]) -> Bool {
  route.size < other.size
    or (route.size == other.size and (route.is_empty() or route[0] <= other[0]))
}

// Works toward the middle from both ends, since each step can double the arrangements to look at.
pub fn best_finish(
  wheels: Wheels,
  start: Letters,
  target: Letters,
  from: Size,
  end: Size,
) -> Route? {
  require start.size == wheels.size() == target.size and from <= end

  middle = from + (end - from) / 2
  closings = ways_to(wheels, target, middle, end)
  var best: Route? = none
  for letters, opening in ways_from(wheels, start, from, middle) {
    route = opening + (closings.get(letters) else continue)
    if best is some(known) and is_as_good(known, route) { continue }
    best = route
  }

  best
}

// Where these steps can take the first arrangement.
fn ways_from(wheels: Wheels, start: Letters, from: Size, end: Size) -> Ways {
  var ways: Ways = Map()
  ways[start] = []
  for step in from..end {
    for letters, route in copy ways {
      offer(edit ways, wheels.swapped(letters, step), route + [step])
    }
  }

  ways
}

// What these steps can take to the target. A swap is its own opposite, so this can work backward.
fn ways_to(wheels: Wheels, target: Letters, from: Size, end: Size) -> Ways {
  var ways: Ways = Map()
  ways[target] = []
  for step in reverse from..end {
    for letters, route in copy ways {
      offer(edit ways, wheels.swapped(letters, step), [step] + route)
    }
  }

  ways
}

fn offer(edit ways: Ways, take letters: Letters, take route: Route) {
  if ways.get(letters) is some(known) and is_as_good(known, route) { return }
  ways[letters] = route
}
