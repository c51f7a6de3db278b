// The two wheels, and what a swap does to the letters on them.

pub const most_letters = 8

pub type Letters = List<u8>
pub type WheelSize = Int where 1 <= it < most_letters

// How many letters each wheel carries. A word begins on the left wheel and ends on the right.
pub data Wheels { left: WheelSize, right: WheelSize }
  where left != right and left + right <= most_letters

// Two places in a word, one on each wheel.
pub data Pair { left: Int, right: Int }

pub fn Pair.has(self, place: Int) -> Bool { place == @left or place == @right }

pub fn Wheels.size(self) -> Int { @left + @right }

// Both wheels move on by one letter at each step, so each is at its mark after a whole turn.
pub fn Wheels.are_home(self, step: Size) -> Bool { step % @left == 0 and step % @right == 0 }

// The number of steps until both wheels are back at their marks together.
pub fn Wheels.steps_per_lap(self) -> Size {
  claim result > 0 and @are_home(result)
  claim every step in 1..result { not @are_home(step) }

  for step in 1..@left * @right {
    if @are_home(step) { return step }
  }

  @left * @right
}

// At their marks, the wheels touch where the word is split, so that it reads across them. They turn
// in opposite directions, and so the places that meet move outward from the split.
pub fn Wheels.pair_at(self, step: Size) -> Pair {
  claim 0 <= result.left < @left <= result.right < @size()

  Pair { left: @left - 1 - step % @left, right: @left + step % @right }
}

// The letters after a press at this step.
pub fn Wheels.swapped(self, letters: Letters, step: Size) -> Letters {
  require letters.size == @size()
  spec pair = @pair_at(step)

  // A swap never adds, loses or changes a letter.
  claim result.size == letters.size and is_permutation(result, letters)

  // The two letters that meet trade places, and the others stay where they are.
  claim result[pair.left] == letters[pair.right] and result[pair.right] == letters[pair.left]
  claim every place in 0..letters.size { pair.has(place) or result[place] == letters[place] }

  meeting = @pair_at(step)
  var traded = copy letters
  traded.swap(meeting.left, meeting.right)
  traded
}

// Each lap brings the same pairs together, so one lap has every swap that there is.
pub proof fn laps_repeat(wheels: Wheels, step: Size) {
  claim wheels.pair_at(step % wheels.steps_per_lap()) == wheels.pair_at(step)
}

proof fn home_only_at_the_start(wheels: Wheels, step: Size) {
  require step < wheels.steps_per_lap()
  claim wheels.are_home(step) == (step == 0)
}

pub proof fn home_once_a_lap(wheels: Wheels, step: Size) {
  claim wheels.are_home(step) == (step % wheels.steps_per_lap() == 0)

  spec into_lap: Size = step % wheels.steps_per_lap()
  prove wheels.are_home(step) == wheels.are_home(into_lap)
  home_only_at_the_start(wheels, into_lap)
}

pub proof fn one_step_into_the_lap(wheels: Wheels, step: Size) {
  spec next = step % wheels.steps_per_lap() + 1
  claim (step + 1) % wheels.steps_per_lap() == if next == wheels.steps_per_lap() { 0 } else { next }
}

pub proof fn whole_laps_change_nothing(wheels: Wheels, step: Size, laps: Size) {
  require step + laps * wheels.steps_per_lap() <= 1 << 56
  claim wheels.pair_at(step + laps * wheels.steps_per_lap()) == wheels.pair_at(step) by {
    cases wheels.left
    cases wheels.right
  }
}

// The letters beside the split meet at the marks, and only there. At each step, each wheel brings
// round the next place outward, and starts again after its last.
pub proof fn pairs_come_in_order(wheels: Wheels, step: Size) {
  require step < wheels.steps_per_lap()

  spec first = Pair { left: wheels.left - 1, right: wheels.left }
  spec now = wheels.pair_at(step)
  spec next = wheels.pair_at(step + 1)
  claim (now == first) == wheels.are_home(step)
  claim next.left == if now.left == 0 { first.left } else { now.left - 1 }
  claim next.right == if now.right == wheels.size() - 1 { first.right } else { now.right + 1 }
}
