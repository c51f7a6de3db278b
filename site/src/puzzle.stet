// A pair of words that can be played, on two wheels and in one mode. Each begins with
// `Puzzle.between`.
import json { Json }
import ./finishes { best_finish, is_in_order }
import ./refusals { Refusal }
import ./search { Route, followed, most_arrangements, shortest_route }
import ./wheels {
  Letters, Pair, Wheels, home_once_a_lap, laps_repeat, most_letters, whole_laps_change_nothing,
}

part proofs/puzzle

// It takes three letters to fill two wheels of different sizes.
pub const fewest_letters = 3

pub type Mode = ordinary | laps
Mode is Json

pub type Puzzle {
  pub readonly wheels: Wheels,
  // The wheels that these words ride unless a player chooses others.
  pub readonly usual_wheels: Wheels,
  pub readonly start: Letters,
  pub readonly target: Letters,
  pub readonly mode: Mode,
  // Every swap is at a step before this one. A challenge stops here, after its last lap. Ordinary
  // play gets here after one lap, and counts from 0 again.
  pub readonly end: Size,
  pub readonly solution: Route,
}
  claim @start.size == @wheels.size() and @start != @target
  claim is_all_letters(@start) and is_all_letters(@target)
  // A pair of words with no solution is never offered.
  claim followed(@wheels, @start, @solution) == @target and is_allowed(@solution, @mode, @end)
  // Par is the fewest swaps that reach the target, within any allowance.
  claim every route: Route {
    if is_allowed(route, @mode, @end) and followed(@wheels, @start, route) == @target {
      route.size >= @solution.size
    }
  }
  claim if @mode == :ordinary {
    @end == @wheels.steps_per_lap() and @solution.size <= most_arrangements
  }
  // A challenge allows whole laps, and no play could do with fewer.
  claim if @mode == :laps {
    @wheels.are_home(@end)
      and takes_more_than(@end - @wheels.steps_per_lap(), @wheels, @start, @target)
  }
  // The usual wheels split the word as evenly as a solution allows, with the smaller on the left if
  // it can be. So they depend on nothing but the words.
  claim not has_no_solution(@usual_wheels, @start, @target)
  claim every other: Wheels {
    if is_preferred(other, @usual_wheels) { has_no_solution(other, @start, @target) }
  }

spec fn is_allowed(route: [Size], mode: Mode, end: Size) -> Bool {
  mode == :ordinary or is_in_order(route, 0, end)
}

spec fn takes_more_than(steps: Int, wheels: Wheels, start: Letters, target: Letters) -> Bool {
  wheels.size() == start.size and every route: Route {
    if is_in_order(route, 0, steps) { followed(wheels, start, route) != target }
  }
}

spec fn smaller_of(wheels: Wheels) -> Int { min(wheels.left, wheels.right) }

spec fn is_preferred(wheels: Wheels, other: Wheels) -> Bool {
  smaller_of(wheels) > smaller_of(other)
    or (smaller_of(wheels) == smaller_of(other) and wheels.left < other.left)
}

spec fn has_no_solution(wheels: Wheels, start: Letters, target: Letters) -> Bool {
  wheels.size() != start.size or every route: Route { followed(wheels, start, route) != target }
}

pub fn Puzzle.par(self) -> Size {
  claim result == @solution.size

  @solution.size
}

// How many letters ride the left wheel, or none if the wheels are the usual ones.
pub fn Puzzle.chosen_left(self) -> Int? {
  claim (result is none) == (@wheels.left == @usual_wheels.left)
  claim (result else @usual_wheels.left) == @wheels.left

  if @wheels == @usual_wheels { none } else { @wheels.left }
}

// The laps that a challenge allows.
pub fn Puzzle.allowance(self) -> Size? {
  claim if @mode == :laps {
    result is some(laps) and laps * @wheels.steps_per_lap() == @end
  } else {
    result is none
  }

  if @mode == :ordinary { return none }
  proof home_once_a_lap(@wheels, @end)
  @end / @wheels.steps_per_lap()
}

// The same words on the same wheels, with that mode's par.
pub fn Puzzle.in_mode(self, mode: Mode) -> Puzzle {
  claim terminates
  claim never panics
  claim result.mode == mode
  claim result.wheels == @wheels and result.start == @start and result.target == @target
  claim result.usual_wheels == @usual_wheels

  if mode == @mode { return self }
  if mode == :laps { return @in_fewest_laps() }
  solution = shortest_route(@wheels, @start, @target) else panic("the challenge has a solution")
  Puzzle { ..self, mode, end: @wheels.steps_per_lap(), solution }
}

fn Puzzle.in_fewest_laps(self) -> Puzzle {
  require @mode == :ordinary
  claim terminates
  claim never panics
  claim result.mode == :laps
  claim result.wheels == @wheels and result.start == @start and result.target == @target
  claim result.usual_wheels == @usual_wheels

  for laps in 1..=@par() {
    invariant takes_more_than((laps - 1) * @wheels.steps_per_lap(), @wheels, @start, @target)

    end = laps * @wheels.steps_per_lap()
    if best_finish(@wheels, @start, @target, 0, end) is some(solution) {
      return Puzzle { ..self, mode: :laps, end, solution }
    }
  }

  proof a_lap_each_is_enough(@wheels, @start, @solution)
  panic("a lap for each swap is always enough")
}

pub spec fn is_all_letters(typed: [u8]) -> Bool {
  every byte in typed { 'A' <= byte <= 'Z' }
}

// Ordinary play, with the word split as evenly as a solution allows. Wheels whose sizes share a
// factor keep some letters apart for ever, so being anagrams isn't always enough.
pub fn Puzzle.between(start: Letters, target: Letters) -> Puzzle fails Refusal {
  proved require is_all_letters(start) and fewest_letters <= start.size <= most_letters
  proved require is_all_letters(target)
  claim terminates
  claim never panics
  claim succeeds == (start != target and is_permutation(start, target))
  claim if succeeds {
    result.start == start
      and result.target == target
      and result.mode == :ordinary
      and result.wheels == result.usual_wheels
  }

  claim if fails why {
    why == if start == target { Refusal.same_word } else { :not_anagrams }
  }

  if start == target { fail Refusal.same_word }

  // The search would find this out too, but only after trying every arrangement.
  if start.sorted() != target.sorted() { fail Refusal.not_anagrams }

  for smaller in reverse 1..(start.size + 1) / 2 {
    invariant every other: Wheels {
      if smaller_of(other) >= smaller { has_no_solution(other, start, target) }
    }

    // Two and four keep different letters apart than four and two do, so both are tried.
    larger = start.size - smaller
    both_ways = [Wheels { left: smaller, right: larger }, Wheels { left: larger, right: smaller }]
    for i, wheels in both_ways {
      invariant every tried in 0..i { has_no_solution(both_ways[tried], start, target) }

      if shortest_route(wheels, start, target) is some(solution) {
        end = wheels.steps_per_lap()
        return Puzzle {
          wheels,
          usual_wheels: wheels,
          start,
          target,
          mode: :ordinary,
          end,
          solution,
        }
      }
    }
  }

  proof one_and_the_rest_has_a_solution(start, target)
  panic("any anagram has a solution with one letter on the left wheel")
}

pub spec fn can_split(start: Letters, target: Letters, left: Int) -> Bool {
  any wheels: Wheels {
    wheels.left == left and not has_no_solution(wheels, start, target)
  }
}

// The same words with this many letters on the left wheel, and the par for those wheels.
pub fn Puzzle.split_after(self, left: Int) -> Puzzle fails Refusal {
  require @mode == :ordinary
  claim terminates
  claim never panics
  claim succeeds == can_split(@start, @target, left)
  claim if succeeds {
    result.wheels.left == left
      and result.usual_wheels == @usual_wheels
      and result.start == @start
      and result.target == @target
      and result.mode == :ordinary
  }

  if left == @wheels.left { return self }
  if not 0 < left < @start.size { fail Refusal.empty_wheel }
  if 2 * left == @start.size { fail Refusal.equal_wheels }
  wheels = Wheels { left, right: @start.size - left }
  solution = shortest_route(wheels, @start, @target) else fail Refusal.kept_apart
  Puzzle { ..self, wheels, end: wheels.steps_per_lap(), solution }
}

// The words, the chosen number and the mode are enough to settle the wheels, the allowance and par.
pub proof fn is_the_same_round(one: Puzzle, other: Puzzle) {
  require one.start == other.start and one.target == other.target
  require one.chosen_left() == other.chosen_left() and one.mode == other.mode
  claim one.wheels == other.wheels and one.end == other.end and one.par() == other.par()

  has_no_more_laps(one, other)
  has_no_more_laps(other, one)
}
