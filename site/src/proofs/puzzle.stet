part of puzzle

// A letter that's alone on its wheel meets every other, so it can carry any letter to any place.
proof fn one_and_the_rest_has_a_solution(start: Letters, target: Letters) {
  require fewest_letters <= start.size <= most_letters and is_permutation(start, target)

  spec wheels = Wheels { left: 1, right: start.size - 1 }
  claim not has_no_solution(wheels, start, target)

  finishes(wheels, start, target, [], start.size)
}

// If a route leaves only the first `unsettled` places wrong, two more swaps settle the last of
// them.
proof fn finishes(wheels: Wheels, start: Letters, target: Letters, route: Route, unsettled: Int) {
  require wheels.left == 1 and wheels.size() == start.size == target.size
  require is_permutation(start, target)
  require 1 <= unsettled <= start.size and route.size <= 2 * (start.size - unsettled)
  require every settled in unsettled..start.size {
    followed(wheels, start, route)[settled] == target[settled]
  }

  decreases unsettled
  claim not has_no_solution(wheels, start, target)

  spec letters = followed(wheels, start, route)
  spec place = unsettled - 1
  is_among_the_unsettled(letters, target, unsettled)
  if place == 0 {
    // One place can't be wrong by itself.
    prove letters == target
  } else if letters[..unsettled].find(target[place]) is some(from) {
    if from == 0 {
      // The lone wheel already holds the letter that belongs there.
      lone_letter_trades(wheels, start, route, place)
      finishes(wheels, start, target, route + [place - 1], place)
    } else {
      spec fetched: Route = route + [from - 1]
      lone_letter_trades(wheels, start, route, from)
      lone_letter_trades(wheels, start, fetched, place)
      finishes(wheels, start, target, fetched + [place - 1], place)
    }
  }
}

proof fn lone_letter_trades(wheels: Wheels, start: Letters, route: [Size], place: Int) {
  require wheels.left == 1 and wheels.size() == start.size and 1 <= place < start.size
  claim followed(wheels, start, route + [place - 1])
    == followed(wheels, start, route).swapped(0, place)

  prove wheels.pair_at(place - 1) == Pair { left: 0, right: place }
}

proof fn is_among_the_unsettled(letters: [u8], target: [u8], unsettled: Int) {
  require is_permutation(letters, target) and 1 <= unsettled <= target.size == letters.size
  require letters[unsettled..] == target[unsettled..]
  claim letters[..unsettled].has(target[unsettled - 1])
}

// The same swaps, each in a lap of its own.
spec fn one_a_lap(wheels: Wheels, route: [Size]) -> Route {
  require route.size <= most_arrangements
  claim result.size == route.size

  last = route.last() else return []
  one_a_lap(wheels, route[..route.size - 1])
    + [last % wheels.steps_per_lap() + (route.size - 1) * wheels.steps_per_lap()]
}

proof fn a_lap_each_is_enough(wheels: Wheels, start: Letters, route: [Size]) {
  require start.size == wheels.size() and route.size <= most_arrangements
  claim is_in_order(one_a_lap(wheels, route), 0, route.size * wheels.steps_per_lap())
  claim followed(wheels, start, one_a_lap(wheels, route)) == followed(wheels, start, route)

  if route.last() is some(last) {
    a_lap_each_is_enough(wheels, start, route[..route.size - 1])
    laps_repeat(wheels, last)
    whole_laps_change_nothing(wheels, last % wheels.steps_per_lap(), route.size - 1)
  }
}

// The other's solution would be too quick for a longer allowance.
proof fn has_no_more_laps(one: Puzzle, other: Puzzle) {
  require one.start == other.start and one.target == other.target and one.wheels == other.wheels
  require one.mode == other.mode
  claim one.end <= other.end

  if one.end > other.end {
    home_once_a_lap(one.wheels, one.end)
    home_once_a_lap(one.wheels, other.end)
  }
}
