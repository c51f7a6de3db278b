import random
import ./helpers { usual_wheels }
import ./titles { title_of }

expect Puzzle.between("lemon", "melon").par() == 1
expect title_of(Puzzle.between(" Lemon ", "MELON")) == "lemon into melon"
expect title_of(Puzzle.between("\u{feff}lemon", "melon\u{202f}")) == "lemon into melon"
expect Puzzle.between("cat", "act").wheels == Wheels { left: 1, right: 2 }

expect Puzzle.between("lemon", "mango") fails Refusal.not_anagrams
expect Puzzle.between("lemon", "melons") fails Refusal.not_anagrams
expect Puzzle.between("loop", "poll") fails Refusal.not_anagrams
expect Puzzle.between("lemon", "LEMON") fails Refusal.same_word
expect Puzzle.between("on", "no") fails Refusal.wrong_size
expect Puzzle.between("", "") fails Refusal.wrong_size
expect Puzzle.between("\u{a0}", "melon") fails Refusal.wrong_size
expect Puzzle.between("orchestra", "carthorse") fails Refusal.wrong_size
expect Puzzle.between("café", "face") fails Refusal.not_letters
expect Puzzle.between("a cat", "a act") fails Refusal.not_letters

test "six letters are split two and four only if that has a solution" {
  expect Puzzle.between("united", "untied").wheels == Wheels { left: 1, right: 5 }
  expect Puzzle.between("sacred", "scared").wheels == Wheels { left: 2, right: 4 }
}

test "six letters are split four and two before one and five, but after two and four" {
  expect Puzzle.between("lemons", "melons").wheels == Wheels { left: 4, right: 2 }
  expect Puzzle.between("dealer", "realed").wheels == Wheels { left: 2, right: 4 }
}

test "any shuffle of up to eight letters is accepted, and its solution works" (seed: u32) {
  var rng = random.new(seed)
  start = List.filled_by(3 + rng.below(6), _ => u8(65 + rng.below(6)))
  var target = copy start
  rng.shuffle(edit target)
  if target == start { return }

  puzzle = Puzzle.between(start.utf8_lossy(), target.utf8_lossy())
  var letters = copy start
  for step in puzzle.solution { letters = puzzle.wheels.swapped(letters, step) }
  expect letters == target
  expect usual_wheels.has(puzzle.wheels)
}

// No two letters are alike, and a separate program found no arrangement that's farther away.
test "the longest search on the usual wheels finds its par" {
  puzzle = Puzzle.between("abcdefgh", "bcaeghdf")
  expect puzzle.wheels == Wheels { left: 3, right: 5 } and puzzle.par() == 9
}

fn laps_and_par(start: Str, target: Str) -> (Size?, Size) {
  challenge = Puzzle.between(start, target).in_mode(:laps)
  (challenge.allowance(), challenge.par())
}

test "a challenge's par may be more than the ordinary par, which comes back with its mode" {
  (start, target, laps, par) = each(("allergy", "gallery", 1, 5), ("alert", "alter", 2, 6))
  ordinary = Puzzle.between(start, target)
  expect ordinary.par() == 4 and ordinary.allowance() is none
  expect laps_and_par(start, target) == (some(laps), par)
  expect ordinary.in_mode(:laps).in_mode(:ordinary) == ordinary
}

// A separate program found these, and that no words need more laps there, or more swaps.
test "the longest challenges on the usual wheels find their laps and par" {
  expect laps_and_par("abcdef", "acdefb") == (some(5), 6)
  expect laps_and_par("abcdefgh", "abcghdef") == (some(3), 8)
  expect laps_and_par("abcdefgh", "fbaghced") == (some(2), 11)
}

fn wheels_and_par(start: Str, target: Str, left: Str) -> (Int, Int, Int) {
  puzzle = Puzzle.typed(start, target, left)
  (puzzle.wheels.left, puzzle.wheels.right, puzzle.par())
}

expect wheels_and_par("alert", "alter", "3") == (3, 2, 2)
expect wheels_and_par("alert", "alter", "") == (2, 3, 4)
expect wheels_and_par("stop", "pots", each(" 3 ", "03", "\u{a0}3\t")) == (3, 1, 4)
expect wheels_and_par("triangle", "integral", "7") == (7, 1, 9)
expect wheels_and_par("lemons", "melons", each("", " ", "4")) == (4, 2, 3)
expect wheels_and_par("lemons", "melons", "1") == (1, 5, 1)

expect Puzzle.typed(
  "stop",
  "pots",
  each("1.5", "one", "+3", "-1", "3.0", "0 3", "٣", "0x3"),
) fails Refusal.not_a_number

expect Puzzle.typed(
  "stop",
  "pots",
  each("0", "4", "5", "259", "18446744073709551619"),
) fails Refusal.empty_wheel

expect Puzzle.typed("stop", "pots", "2") fails Refusal.equal_wheels
expect Puzzle.typed("lemons", "melons", "2") fails Refusal.kept_apart
expect Puzzle.typed("triangle", "integral", each("2", "6")) fails Refusal.kept_apart
expect Puzzle.typed("stop", "pot", each("9", "one")) fails Refusal.not_anagrams

test "choosing the usual number is the same as choosing none" {
  usual = Puzzle.between("lemons", "melons")
  expect Puzzle.typed("lemons", "melons", "4") == usual and usual.chosen_left() is none
  expect usual.split_after(1).chosen_left() == 1 and usual.split_after(1).split_after(4) == usual
}

test "a challenge goes by the chosen wheels, and keeps them" {
  (start, target, left, laps, par) =
    each(("earth", "heart", "4", 4, 4), ("alert", "alter", "3", 1, 2))
  ordinary = Puzzle.typed(start, target, left)
  challenge = ordinary.in_mode(:laps)
  expect challenge.allowance() == laps and challenge.par() == par
  expect title_of(challenge) == title_of(ordinary) and challenge.in_mode(:ordinary) == ordinary
}

// A separate program found these, and that no words on any wheels need more swaps, or more laps.
test "the longest puzzles on chosen wheels find their par and laps" {
  expect Puzzle.typed("abcdefgh", "hcbedgfa", each("1", "7")).par() == 10
  (target, left) = each(("acdefghb", "1"), ("gabcdefh", "7"))
  challenge = Puzzle.typed("abcdefgh", target, left).in_mode(:laps)
  expect challenge.allowance() == 7 and challenge.par() == 8
}
