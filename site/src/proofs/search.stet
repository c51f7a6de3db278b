part of search

// Whether each route is `depth` swaps long, and leads where the frontier says that it does.
spec fn routes_are_right(wheels: Wheels, start: Letters, frontier: Frontier, depth: Int) -> Bool {
  start.size == wheels.size() and every letters, route in frontier {
    route.size == depth and followed(wheels, start, route) == letters
  }
}

// Whether everything that's one swap from these letters has been seen.
spec fn is_explored(wheels: Wheels, letters: Letters, seen: Set<Letters>) -> Bool {
  letters.size == wheels.size()
    and every step in 0..wheels.steps_per_lap() { seen.has(wheels.swapped(letters, step)) }
}

// Whether everything that's within `depth` swaps of the start has been seen.
spec fn covers(wheels: Wheels, start: Letters, seen: Set<Letters>, depth: Int) -> Bool {
  start.size == wheels.size() and every route: Route {
    if route.size <= depth { seen.has(followed(wheels, start, route)) }
  }
}

proof fn covers_one_more(
  wheels: Wheels,
  start: Letters,
  before: Set<Letters>,
  seen: Set<Letters>,
  depth: Int,
) {
  require covers(wheels, start, before, depth) and seen.has(start)
  require every letters in before { is_explored(wheels, letters, seen) }
  claim covers(wheels, start, seen, depth + 1)

  prove every route: Route {
    if 0 < route.size <= depth + 1 { seen.has(followed(wheels, start, route)) }
  } by {
    any_step_is_seen(
      wheels,
      followed(wheels, start, route[..route.size - 1]),
      seen,
      route[route.size - 1],
    )
  }
}

// Once all that's been seen has been explored, no route leads anywhere else.
proof fn no_way_out(wheels: Wheels, start: Letters, seen: Set<Letters>, route: [Size]) {
  require start.size == wheels.size() and seen.has(start)
  require every letters in seen { is_explored(wheels, letters, seen) }
  claim seen.has(followed(wheels, start, route))

  if route.last() is some(last) {
    no_way_out(wheels, start, seen, route[..route.size - 1])
    any_step_is_seen(wheels, followed(wheels, start, route[..route.size - 1]), seen, last)
  }
}

proof fn any_step_is_seen(wheels: Wheels, letters: Letters, seen: Set<Letters>, step: Size) {
  require is_explored(wheels, letters, seen)
  claim seen.has(wheels.swapped(letters, step))

  laps_repeat(wheels, step)
}

// Whether a route to these letters is one in the frontier, with one more swap on its end.
spec fn extends(wheels: Wheels, frontier: Frontier, letters: Letters, route: Route) -> Bool {
  any from, so_far in frontier {
    from.size == wheels.size()
      and route.size == so_far.size + 1
      and route[..so_far.size] == so_far
      and letters == wheels.swapped(from, route[so_far.size])
  }
}

proof fn routes_stay_right(
  wheels: Wheels,
  start: Letters,
  frontier: Frontier,
  next: Frontier,
  depth: Int,
) {
  require routes_are_right(wheels, start, frontier, depth)
  require every letters, route in next { extends(wheels, frontier, letters, route) }
  claim routes_are_right(wheels, start, next, depth + 1)
}

pub proof fn first_then_the_rest(wheels: Wheels, start: Letters, first: Size, rest: [Size]) {
  require start.size == wheels.size()
  claim followed(wheels, start, [first] + rest)
    == followed(wheels, wheels.swapped(start, first), rest)

  if rest.size > 0 {
    first_then_the_rest(wheels, start, first, rest[..rest.size - 1])
  }
}
