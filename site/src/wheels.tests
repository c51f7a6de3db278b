const two_and_three = Wheels { left: 2, right: 3 }

expect two_and_three.steps_per_lap() == 6
expect Wheels { left: 3, right: 5 }.steps_per_lap() == 15
expect Wheels { left: 2, right: 4 }.steps_per_lap() == 4
expect Wheels { left: 1, right: 5 }.steps_per_lap() == 5

test "one press at each step of a lap, and at the start of the next" {
  words = List.filled_by(7, step => two_and_three.swapped("LEMON".bytes, step).utf8_lossy())
  expect words == ["LMEON", "OEMLN", "LNMOE", "MELON", "LOMEN", "NEMOL", "LMEON"]
}

test "one wheel at its mark isn't home" {
  expect not two_and_three.are_home(2) and not two_and_three.are_home(3)
  expect two_and_three.are_home(0) and two_and_three.are_home(12)
}
