// A pair of words that can be played. `Puzzle.between` is the only way to make one.
import unicode
import ./search { Route, followed, shortest_route }
import ./wheels { Letters, Wheels, most_letters }

part proofs/puzzle

// It takes three letters to fill two wheels of different sizes.
pub const fewest_letters = 3

pub type Puzzle {
  pub readonly wheels: Wheels,
  pub readonly start: Letters,
  pub readonly target: Letters,
  pub readonly solution: Route,
}
  claim @start.size == @wheels.size() and @start != @target
  // A pair of words with no solution is never offered.
  claim followed(@wheels, @start, @solution) == @target
  // Par is the fewest swaps that reach the target.
  claim every route: Route {
    if followed(@wheels, @start, route) == @target { route.size >= @solution.size }
  }
  // The word is split as evenly as a solution allows.
  claim every other: Wheels {
    if smaller_of(other) > smaller_of(@wheels) { has_no_solution(other, @start, @target) }
  }

spec fn smaller_of(split: Wheels) -> Int { min(split.left, split.right) }

spec fn has_no_solution(split: Wheels, start: Letters, target: Letters) -> Bool {
  split.size() != start.size or every route: Route { followed(split, start, route) != target }
}

pub fn Puzzle.par(self) -> Size {
  claim result == @solution.size

  @solution.size
}

pub table Refusal | reason: Str {
  not_letters     | "Use just the letters A to Z."
  wrong_size      | "Each word needs from 3 to 8 letters."
  same_word       | "Those are the same word, so there'd be nothing to swap."
  no_solution     | "No swaps can do that. Both words need exactly the same letters."
}

spec fn is_all_letters(typed: [u8]) -> Bool {
  every byte in typed { 'A' <= byte <= 'Z' }
}

// Splits the word as evenly as a solution allows. Wheels whose sizes share a factor keep some
// letters apart for ever, so being anagrams isn't always enough.
pub fn Puzzle.between(first_word: Str, second_word: Str) -> Puzzle fails Refusal {
  spec first = unicode.trim(first_word).upper_ascii().bytes
  spec second = unicode.trim(second_word).upper_ascii().bytes
  spec are_letters = is_all_letters(first) and is_all_letters(second)
  spec sizes_fit = 3 <= first.size <= 8 and 3 <= second.size <= 8
  claim terminates
  claim never panics
  claim if succeeds { result.start == first and result.target == second }

  // Any two anagrams of 3 to 8 letters are accepted, and nothing else is.
  claim succeeds
    == (are_letters and sizes_fit and first != second and is_permutation(first, second))

  // The reason that a player is given is true.
  claim if fails :not_letters { not are_letters }
  claim if fails :wrong_size { not sizes_fit }
  claim if fails :same_word { first == second }
  claim if fails :no_solution { not is_permutation(first, second) }

  (start, target) = (letters_of(first_word), letters_of(second_word))
  if start == target { fail Refusal.same_word }

  // The search would find this out too, but only after trying every arrangement.
  if start.sorted() != target.sorted() { fail Refusal.no_solution }

  for smaller in reverse 1..(start.size + 1) / 2 {
    invariant every other: Wheels {
      if smaller_of(other) >= smaller { has_no_solution(other, start, target) }
    }

    // Two and four keep different letters apart than four and two do, so both are tried.
    larger = start.size - smaller
    splits = [Wheels { left: smaller, right: larger }, Wheels { left: larger, right: smaller }]
    for i, wheels in splits {
      invariant every tried in 0..i { has_no_solution(splits[tried], start, target) }

      if shortest_route(wheels, start, target) is some(solution) {
        return Puzzle { wheels, start, target, solution }
      }
    }
  }

  proof one_and_the_rest_has_a_solution(start, target)
  panic("any anagram has a solution with one letter on the left wheel")
}

fn letters_of(word: Str) -> Letters {
  capitals = unicode.trim(word).upper_ascii()
  if not capitals.bytes.all(letter => letter is 'A'..='Z') { fail Refusal.not_letters }
  if not fewest_letters <= capitals.size <= most_letters { fail Refusal.wrong_size }
  capitals.bytes
}

// The letters as a word in a sentence, such as "lemon".
pub fn word(letters: Letters) -> Text { letters.utf8_lossy().lower_ascii() }

pub fn Puzzle.title(self) -> Text { "{word(@start)} into {word(@target)}" }
