// A pair of words that can be played, on two wheels and in one mode. Each begins with
// `Puzzle.between`.
import json { Json }
import unicode
import ./finishes { best_finish, is_in_order }
import ./refusals { Refusal }
import ./search { Route, followed, most_arrangements, shortest_route }
import ./titles { word }
import ./wheels {
  Letters, Pair, Wheels, home_once_a_lap, laps_repeat, most_letters, whole_laps_change_nothing,
}

part proofs/puzzle

// It takes three letters to fill two wheels of different sizes.
pub const fewest_letters = 3

pub type Mode = ordinary | laps
Mode is Json

pub type Puzzle {
  pub readonly wheels: Wheels,
  // The wheels that these words ride unless a player chooses others.
  pub readonly usual_wheels: Wheels,
  pub readonly start: Letters,
  pub readonly target: Letters,
  pub readonly mode: Mode,
  // Every swap is at a step before this one. A challenge stops here, after its last lap. Ordinary
  // play gets here after one lap, and counts from 0 again.
  pub readonly end: Size,
  pub readonly solution: Route,
}
  claim @start.size == @wheels.size() and @start != @target
  claim is_all_letters(@start) and is_all_letters(@target)
  // A pair of words with no solution is never offered.
  claim followed(@wheels, @start, @solution) == @target and is_allowed(@solution, @mode, @end)
  // Par is the fewest swaps that reach the target, within any allowance.
  claim every route: Route {
    if is_allowed(route, @mode, @end) and followed(@wheels, @start, route) == @target {
      route.size >= @solution.size
    }
  }
  claim if @mode == :ordinary {
    @end == @wheels.steps_per_lap() and @solution.size <= most_arrangements
  }
  // A challenge allows whole laps, and no play could do with fewer.
  claim if @mode == :laps {
    @wheels.are_home(@end)
      and takes_more_than(@end - @wheels.steps_per_lap(), @wheels, @start, @target)
  }
  // The usual wheels split the word as evenly as a solution allows, with the smaller on the left if
  // it can be. So they depend on nothing but the words.
  claim not has_no_solution(@usual_wheels, @start, @target)
  claim every other: Wheels {
    if is_preferred(other, @usual_wheels) { has_no_solution(other, @start, @target) }
  }

pub spec fn is_allowed(route: [Size], mode: Mode, end: Size) -> Bool {
  mode == :ordinary or is_in_order(route, 0, end)
}

spec fn takes_more_than(steps: Int, wheels: Wheels, start: Letters, target: Letters) -> Bool {
  wheels.size() == start.size and every route: Route {
    if is_in_order(route, 0, steps) { followed(wheels, start, route) != target }
  }
}

spec fn smaller_of(wheels: Wheels) -> Int { min(wheels.left, wheels.right) }

spec fn is_preferred(wheels: Wheels, other: Wheels) -> Bool {
  smaller_of(wheels) > smaller_of(other)
    or (smaller_of(wheels) == smaller_of(other) and wheels.left < other.left)
}

spec fn has_no_solution(wheels: Wheels, start: Letters, target: Letters) -> Bool {
  wheels.size() != start.size or every route: Route { followed(wheels, start, route) != target }
}

pub fn Puzzle.par(self) -> Size {
  claim result == @solution.size

  @solution.size
}

// How many letters ride the left wheel, or none if the wheels are the usual ones.
pub fn Puzzle.chosen_left(self) -> Int? {
  claim (result is none) == (@wheels.left == @usual_wheels.left)
  claim (result else @usual_wheels.left) == @wheels.left

  if @wheels == @usual_wheels { none } else { @wheels.left }
}

// The laps that a challenge allows.
pub fn Puzzle.allowance(self) -> Size? {
  claim if @mode == :laps {
    result is some(laps) and laps * @wheels.steps_per_lap() == @end
  } else {
    result is none
  }

  if @mode == :ordinary { return none }
  proof home_once_a_lap(@wheels, @end)
  @end / @wheels.steps_per_lap()
}

// The same words on the same wheels, with that mode's par.
pub fn Puzzle.in_mode(self, mode: Mode) -> Puzzle {
  claim terminates
  claim never panics
  claim result.mode == mode
  claim result.wheels == @wheels and result.start == @start and result.target == @target
  claim result.usual_wheels == @usual_wheels

  if mode == @mode { return self }
  if mode == :laps { return @in_fewest_laps() }
  solution = shortest_route(@wheels, @start, @target) else panic("the challenge has a solution")
  Puzzle { ..self, mode, end: @wheels.steps_per_lap(), solution }
}

fn Puzzle.in_fewest_laps(self) -> Puzzle {
  require @mode == :ordinary
  claim terminates
  claim never panics
  claim result.mode == :laps
  claim result.wheels == @wheels and result.start == @start and result.target == @target
  claim result.usual_wheels == @usual_wheels

  for laps in 1..=@par() {
    invariant takes_more_than((laps - 1) * @wheels.steps_per_lap(), @wheels, @start, @target)

    end = laps * @wheels.steps_per_lap()
    if best_finish(@wheels, @start, @target, 0, end) is some(solution) {
      return Puzzle { ..self, mode: :laps, end, solution }
    }
  }

  proof a_lap_each_is_enough(@wheels, @start, @solution)
  panic("a lap for each swap is always enough")
}

spec fn is_all_letters(typed: [u8]) -> Bool {
  every byte in typed { 'A' <= byte <= 'Z' }
}

// Splits the word as evenly as a solution allows. Wheels whose sizes share a factor keep some
// letters apart for ever, so being anagrams isn't always enough.
pub fn Puzzle.between(first_word: Str, second_word: Str) -> Puzzle fails Refusal {
  spec first = unicode.trim(first_word).upper_ascii().bytes
  spec second = unicode.trim(second_word).upper_ascii().bytes
  spec are_letters = is_all_letters(first) and is_all_letters(second)
  spec sizes_fit = 3 <= first.size <= 8 and 3 <= second.size <= 8
  claim terminates
  claim never panics
  claim if succeeds {
    result.start == first and result.target == second and result.mode == :ordinary
  }

  claim if succeeds { result.wheels == result.usual_wheels }

  // Any two anagrams of 3 to 8 letters are accepted, and nothing else is.
  claim succeeds
    == (are_letters and sizes_fit and first != second and is_permutation(first, second))

  // The reason that a player is given is true.
  claim if fails :not_letters { not are_letters }
  claim if fails :wrong_size { not sizes_fit }
  claim if fails :same_word { first == second }
  claim if fails :not_anagrams { not is_permutation(first, second) }
  claim if fails why { why.fault == :in_words }

  (start, target) = (letters_of(first_word), letters_of(second_word))
  if start == target { fail Refusal.same_word }

  // The search would find this out too, but only after trying every arrangement.
  if start.sorted() != target.sorted() { fail Refusal.not_anagrams }

  for smaller in reverse 1..(start.size + 1) / 2 {
    invariant every other: Wheels {
      if smaller_of(other) >= smaller { has_no_solution(other, start, target) }
    }

    // Two and four keep different letters apart than four and two do, so both are tried.
    larger = start.size - smaller
    both_ways = [Wheels { left: smaller, right: larger }, Wheels { left: larger, right: smaller }]
    for i, wheels in both_ways {
      invariant every tried in 0..i { has_no_solution(both_ways[tried], start, target) }

      if shortest_route(wheels, start, target) is some(solution) {
        end = wheels.steps_per_lap()
        return Puzzle {
          wheels,
          usual_wheels: wheels,
          start,
          target,
          mode: :ordinary,
          end,
          solution,
        }
      }
    }
  }

  proof one_and_the_rest_has_a_solution(start, target)
  panic("any anagram has a solution with one letter on the left wheel")
}

spec fn can_split(start: Letters, target: Letters, left: Int) -> Bool {
  any wheels: Wheels {
    wheels.left == left and not has_no_solution(wheels, start, target)
  }
}

// Ordinary play, from what's typed in the form or given in a link. The words are judged first.
pub fn Puzzle.typed(first_word: Str, second_word: Str, left: Str) -> Puzzle fails Refusal {
  spec first = unicode.trim(first_word).upper_ascii().bytes
  spec second = unicode.trim(second_word).upper_ascii().bytes
  spec given = unicode.trim(left).bytes
  spec is_number = every byte in given { '0' <= byte <= '9' }
  spec number = value_of_digits(given, 10)
  spec words_are_good = Puzzle.between(first_word, second_word) succeeds
  claim terminates
  claim never panics
  claim if succeeds {
    result.start == first and result.target == second and result.mode == :ordinary
  }

  claim if succeeds {
    if given.is_empty() {
      result.wheels == result.usual_wheels
    } else {
      result.wheels.left == number
    }
  }

  // Any split with a solution is accepted, and nothing else is.
  claim succeeds
    == (words_are_good and (given.is_empty() or (is_number and can_split(first, second, number))))

  // A fault in the words comes first, and the reason for refusing a number is true.
  claim if fails why { (why.fault == :in_wheels) == words_are_good }
  claim if Puzzle.between(first_word, second_word) fails why { fails why }
  claim if fails :not_a_number { not is_number }
  claim if fails :empty_wheel { is_number and not 0 < number < first.size }
  claim if fails :equal_wheels { is_number and 2 * number == first.size }
  claim if fails :kept_apart {
    is_number and 0 < number < first.size and 2 * number != first.size
  }

  usual = Puzzle.between(first_word, second_word)
  digits = unicode.trim(left)
  if digits.is_empty() { return usual }
  if not digits.bytes.all(byte => byte.is_digit()) { fail Refusal.not_a_number }

  // A number that's too large for an Int leaves nothing for the right wheel.
  usual.split_after(digits.parse_digits(10) else fail Refusal.empty_wheel)
}

// The same words with this many letters on the left wheel, and the par for those wheels.
pub fn Puzzle.split_after(self, left: Int) -> Puzzle fails Refusal {
  require @mode == :ordinary
  claim terminates
  claim never panics
  claim succeeds == can_split(@start, @target, left)
  claim if succeeds {
    result.wheels.left == left
      and result.usual_wheels == @usual_wheels
      and result.start == @start
      and result.target == @target
      and result.mode == :ordinary
  }

  if left == @wheels.left { return self }
  if not 0 < left < @start.size { fail Refusal.empty_wheel }
  if 2 * left == @start.size { fail Refusal.equal_wheels }
  wheels = Wheels { left, right: @start.size - left }
  solution = shortest_route(wheels, @start, @target) else fail Refusal.kept_apart
  Puzzle { ..self, wheels, end: wheels.steps_per_lap(), solution }
}

fn letters_of(word: Str) -> Letters {
  capitals = unicode.trim(word).upper_ascii()
  if not capitals.bytes.all(letter => letter is 'A'..='Z') { fail Refusal.not_letters }
  if not fewest_letters <= capitals.size <= most_letters { fail Refusal.wrong_size }
  capitals.bytes
}

// What a link or a kept round holds is enough to settle the wheels, the allowance and the par.
pub proof fn is_the_same_round(one: Puzzle, other: Puzzle) {
  require one.start == other.start and one.target == other.target
  require one.chosen_left() == other.chosen_left() and one.mode == other.mode
  claim one.wheels == other.wheels and one.end == other.end and one.par() == other.par()

  has_no_more_laps(one, other)
  has_no_more_laps(other, one)
}

// Reading back what a link holds gives the same words on the same wheels, with the same par.
pub proof fn a_link_gives_the_same_round(sent: Puzzle) {
  spec left = if sent.chosen_left() is some(number) { "{number}" } else { "" }
  spec got = Puzzle.typed(word(sent.start), word(sent.target), left).in_mode(sent.mode)
  claim got.start == sent.start and got.target == sent.target and got.wheels == sent.wheels
  claim got.mode == sent.mode and got.end == sent.end and got.par() == sent.par()

  words_read_back(sent)
  nothing_to_trim(left)
  prove can_split(sent.start, sent.target, sent.wheels.left)
  prove Puzzle.typed(word(sent.start), word(sent.target), left) succeeds
  prove got.usual_wheels == sent.usual_wheels
  is_the_same_round(got, sent)
}
