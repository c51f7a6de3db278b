part of search

// The search ends, and never fills its Set, because a word has only so many arrangements. Each is a
// different number of up to eight digits in base eight, whose digits are places in the first word.
pub const most_arrangements = 16_777_216

spec fn are_arrangements(start: Letters, seen: Set<Letters>) -> Bool {
  every letters in seen { is_permutation(letters, start) }
}

spec fn numbers_with(digits: Int) -> Int {
  decreases digits
  claim result >= 1

  if digits <= 0 { 1 } else { most_letters * numbers_with(digits - 1) }
}

spec fn as_number(start: Letters, letters: [u8]) -> Int {
  require start.size <= most_letters
  claim 0 <= result < numbers_with(letters.size)

  last = letters.last() else return 0
  most_letters * as_number(start, letters[..letters.size - 1]) + (start.find(last) else 0)
}

proof fn numbers_differ(start: Letters, a: [u8], b: [u8]) {
  require start.size <= most_letters and a.size == b.size
  require every letter in a { start.has(letter) }
  require every letter in b { start.has(letter) }
  claim if as_number(start, a) == as_number(start, b) { a == b }

  if a.size > 0 { numbers_differ(start, a[..a.size - 1], b[..b.size - 1]) }
}

proof fn few_arrangements(start: Letters, seen: Set<Letters>) {
  require start.size <= most_letters and are_arrangements(start, seen)
  claim seen.size <= most_arrangements

  few_different(start, seen.keys())
}

pub proof fn few_ways(start: Letters, ways: Map<Letters, Route>) {
  require start.size <= most_letters and every letters, _ in ways { is_permutation(letters, start) }
  claim ways.size <= most_arrangements

  few_different(start, ways.keys())
}

proof fn few_different(start: Letters, all: [Letters]) {
  require start.size <= most_letters
  require every i, letters in all {
    is_permutation(letters, start) and every j in 0..i { all[j] != letters }
  }

  claim all.size <= most_arrangements

  prove numbers_with(start.size) <= most_arrangements
  prove every i in 0..all.size {
    every j in 0..i { as_number(start, all[i]) != as_number(start, all[j]) }
  } by {
    numbers_differ(start, all[i], all[j])
  }

  pigeonhole_in_range(all, letters => as_number(start, letters), 0, most_arrangements)
}
