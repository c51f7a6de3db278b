fn fewest(left: wheels.WheelSize, right: wheels.WheelSize, start: Str, target: Str) -> Int? {
  shortest_route(Wheels { left, right }, start.bytes, target.bytes)?.size
}

expect shortest_route(Wheels { left: 2, right: 3 }, "LEMON".bytes, "MELON".bytes) == some([3])
expect fewest(2, 3, "LEMON", "LEMON") == 0

// Two letters on the same wheel can only trade places by way of the other wheel.
expect fewest(2, 3, "LEMON", "ELMON") == 3

// Either E may end up in either place.
expect fewest(3, 4, "PRESENT", "SERPENT") == 3

// On wheels of two and four, half of the pairs never meet.
expect fewest(2, 4, "LISTEN", "SILENT") is none
expect fewest(1, 5, "LISTEN", "SILENT") == 5

expect fewest(2, 3, "LEMON", "MANGO") is none
expect fewest(2, 3, "LEMON", "MELONS") is none
