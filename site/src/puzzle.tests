import random
import ./helpers { splits }

expect Puzzle.between("lemon", "melon").par() == 1
expect Puzzle.between(" Lemon ", "MELON").title() == "lemon into melon"
expect Puzzle.between("\u{feff}lemon", "melon\u{202f}").title() == "lemon into melon"
expect Puzzle.between("cat", "act").wheels == Wheels { left: 1, right: 2 }

expect Puzzle.between("lemon", "mango") fails Refusal.no_solution
expect Puzzle.between("lemon", "melons") fails Refusal.no_solution
expect Puzzle.between("loop", "poll") fails Refusal.no_solution
expect Puzzle.between("lemon", "LEMON") fails Refusal.same_word
expect Puzzle.between("on", "no") fails Refusal.wrong_size
expect Puzzle.between("", "") fails Refusal.wrong_size
expect Puzzle.between("\u{a0}", "melon") fails Refusal.wrong_size
expect Puzzle.between("orchestra", "carthorse") fails Refusal.wrong_size
expect Puzzle.between("café", "face") fails Refusal.not_letters
expect Puzzle.between("a cat", "a act") fails Refusal.not_letters

test "six letters are split two and four only if that has a solution" {
  expect Puzzle.between("united", "untied").wheels == Wheels { left: 1, right: 5 }
  expect Puzzle.between("sacred", "scared").wheels == Wheels { left: 2, right: 4 }
}

test "six letters are split four and two before one and five, but after two and four" {
  expect Puzzle.between("lemons", "melons").wheels == Wheels { left: 4, right: 2 }
  expect Puzzle.between("dealer", "realed").wheels == Wheels { left: 2, right: 4 }
}

test "any shuffle of up to eight letters is accepted, and its solution works" (seed: u32) {
  var rng = random.new(seed)
  start = List.filled_by(3 + rng.below(6), _ => u8(65 + rng.below(6)))
  var target = copy start
  rng.shuffle(edit target)
  if target == start { return }

  puzzle = Puzzle.between(start.utf8_lossy(), target.utf8_lossy())
  var letters = copy start
  for step in puzzle.solution { letters = puzzle.wheels.swapped(letters, step) }
  expect letters == target
  expect splits.has((puzzle.wheels.left, puzzle.wheels.right))
}

// No two letters are alike, and a separate program found no arrangement that's farther away.
test "the longest search of all finds its par" {
  puzzle = Puzzle.between("abcdefgh", "bcaeghdf")
  expect puzzle.wheels == Wheels { left: 3, right: 5 } and puzzle.par() == 9
}

fn laps_and_par(start: Str, target: Str) -> (Size?, Size) {
  challenge = Puzzle.between(start, target).in_mode(:laps)
  (challenge.allowance(), challenge.par())
}

test "a challenge's par may be more than the ordinary par, which comes back with its mode" {
  (start, target, laps, par) = each(("allergy", "gallery", 1, 5), ("alert", "alter", 2, 6))
  ordinary = Puzzle.between(start, target)
  expect ordinary.par() == 4 and ordinary.allowance() is none
  expect laps_and_par(start, target) == (some(laps), par)
  expect ordinary.in_mode(:laps).in_mode(:ordinary) == ordinary
}

// A separate program found these, and that no words need more laps, or more swaps.
test "the longest challenges of all find their laps and par" {
  expect laps_and_par("abcdef", "acdefb") == (some(5), 6)
  expect laps_and_par("abcdefgh", "abcghdef") == (some(3), 8)
  expect laps_and_par("abcdefgh", "fbaghced") == (some(2), 11)
}
