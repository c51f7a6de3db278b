part of progress

proof fn all_in_place(letters: Letters, target: Letters) {
  require letters.size == target.size
  claim 0 <= in_place(letters, target) <= letters.size
  claim (in_place(letters, target) == letters.size) == (letters == target)
}

// With so few letters, rounding never makes two different fractions equal.
proof fn fraction_is_in_range(part: Int, whole: Int) {
  require 1 <= whole <= most_letters and -whole <= part <= whole

  spec fraction = F64(part) / F64(whole)
  claim -1.0 <= fraction <= 1.0
      and (fraction == 1.0) == (part == whole)
      and (fraction == 0.0) == (part == 0)
      and (fraction < 0.0) == (part < 0) by {
    cases whole
    cases part
  }
}

proof fn fractions_keep_order(one: Int, other: Int, whole: Int) {
  require 1 <= whole <= most_letters and -whole <= one <= whole and -whole <= other <= whole
  claim (F64(one) / F64(whole) < F64(other) / F64(whole)) == (one < other)
}
