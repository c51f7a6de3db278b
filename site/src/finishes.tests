import random
import ./helpers { all_wheels }

fn best(start: Str, target: Str, from: Size, end: Size) -> Route? {
  best_finish(Wheels { left: 2, right: 3 }, start.bytes, target.bytes, from, end)
}

// The meeting at `from` may be used, and the one at `end` may not.
expect best("LEMON", "MELON", 3, 4) == some([3])
expect best("LEMON", "MELON", 0, 3) is none
expect best("LEMON", "MELON", 4, 6) is none
expect best("MELON", "MELON", 6, 6)?.size == 0

// The pair meets at steps 3 and 9.
expect best("LEMON", "MELON", 0, 12) == some([3])
expect best("LEMON", "MELON", 4, 12) == some([9])

expect best("EARTH", "HEART", 0, 6) == some([0, 1, 4, 5])
expect best("BREAD", "BEARD", 0, 6) is none
expect best("BREAD", "BEARD", 0, 12) == some([4, 6])

test "the best finish is as good as any choice of meetings, and there's none only if none works" (
  seed: u32,
) {
  var rng = random.new(seed)
  wheels = all_wheels[rng.below(all_wheels.size)]
  start = List.filled_by(wheels.size(), _ => u8(65 + rng.below(5)))
  (from, steps) = (rng.below(20), rng.below(11))

  // Some targets take a few steps more than there are.
  var target = copy start
  for step in from..from + steps + 2 {
    if rng.below(2) == 0 { target = wheels.swapped(target, step) }
  }

  var working = List<Route>()
  for choice in 0..1 << steps {
    route =
      List.filled_by(steps, i => Size(from + i)).filter(it => (choice >> (it - from)) & 1 == 1)
    var letters = copy start
    for step in route { letters = wheels.swapped(letters, step) }
    if letters == target { working.push(route) }
  }

  found = best_finish(wheels, start, target, from, from + steps)
  expect found.map(it => (it.size, it.first() else 0))
    == working.map(it => (it.size, it.first() else 0)).min()
  if found is some(route) { expect working.has(route) }
}
