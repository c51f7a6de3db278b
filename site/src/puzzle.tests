import random
import ./helpers { usual_wheels }
import ./reading { read_puzzle, read_words }
import ./titles { title_of }

test "six letters are split two and four only if that has a solution" {
  expect read_words("united", "untied").wheels == Wheels { left: 1, right: 5 }
  expect read_words("sacred", "scared").wheels == Wheels { left: 2, right: 4 }
}

test "six letters are split four and two before one and five, but after two and four" {
  expect read_words("lemons", "melons").wheels == Wheels { left: 4, right: 2 }
  expect read_words("dealer", "realed").wheels == Wheels { left: 2, right: 4 }
}

test "any shuffle of up to eight letters is accepted, and its solution works" (seed: u32) {
  var rng = random.new(seed)
  start = List.filled_by(3 + rng.below(6), _ => u8(65 + rng.below(6)))
  var target = copy start
  rng.shuffle(edit target)
  if target == start { return }

  puzzle = read_words(start.utf8_lossy(), target.utf8_lossy())
  var letters = copy start
  for step in puzzle.solution { letters = puzzle.wheels.swapped(letters, step) }
  expect letters == target
  expect usual_wheels.has(puzzle.wheels)
}

// No two letters are alike, and a separate program found no arrangement that's farther away.
test "the longest search on the usual wheels finds its par" {
  puzzle = read_words("abcdefgh", "bcaeghdf")
  expect puzzle.wheels == Wheels { left: 3, right: 5 } and puzzle.par() == 9
}

fn laps_and_par(start: Str, target: Str) -> (Size?, Size) {
  challenge = read_words(start, target).in_mode(:laps)
  (challenge.allowance(), challenge.par())
}

test "a challenge's par may be more than the ordinary par, which comes back with its mode" {
  (start, target, laps, par) = each(("allergy", "gallery", 1, 5), ("alert", "alter", 2, 6))
  ordinary = read_words(start, target)
  expect ordinary.par() == 4 and ordinary.allowance() is none
  expect laps_and_par(start, target) == (some(laps), par)
  expect ordinary.in_mode(:laps).in_mode(:ordinary) == ordinary
}

// A separate program found these, and that no words need more laps there, or more swaps.
test "the longest challenges on the usual wheels find their laps and par" {
  expect laps_and_par("abcdef", "acdefb") == (some(5), 6)
  expect laps_and_par("abcdefgh", "abcghdef") == (some(3), 8)
  expect laps_and_par("abcdefgh", "fbaghced") == (some(2), 11)
}

test "choosing the usual number is the same as choosing none" {
  usual = read_words("lemons", "melons")
  expect read_puzzle("lemons", "melons", "4") == usual and usual.chosen_left() is none
  expect usual.split_after(1).chosen_left() == 1 and usual.split_after(1).split_after(4) == usual
}

test "a challenge goes by the chosen wheels, and keeps them" {
  (start, target, left, laps, par) =
    each(("earth", "heart", "4", 4, 4), ("alert", "alter", "3", 1, 2))
  ordinary = read_puzzle(start, target, left)
  challenge = ordinary.in_mode(:laps)
  expect challenge.allowance() == laps and challenge.par() == par
  expect title_of(challenge) == title_of(ordinary) and challenge.in_mode(:ordinary) == ordinary
}

// A separate program found these, and that no words on any wheels need more swaps, or more laps.
test "the longest puzzles on chosen wheels find their par and laps" {
  expect read_puzzle("abcdefgh", "hcbedgfa", each("1", "7")).par() == 10
  (target, left) = each(("acdefghb", "1"), ("gabcdefh", "7"))
  challenge = read_puzzle("abcdefgh", target, left).in_mode(:laps)
  expect challenge.allowance() == 7 and challenge.par() == 8
}
