import ./helpers { all_wheels, unusual_wheels }

test "on the first round's wheels, the two letters that meet are drawn side by side" {
  gears = Gears.of(Wheels { left: 2, right: 3 })
  expect gears.socket(1, 0.0).svg() == "194.2 230.0" and gears.socket(2, 0.0).svg() == "324.2 230.0"
}

test "the letters that a press would swap are drawn nearest to where the wheels touch" {
  wheels = all_wheels[each(0..all_wheels.size)]
  gears = Gears.of(wheels)
  touch = gears.left.center.around(gears.left.radius, 0.0)
  expect touch.distance(gears.right.center.around(gears.right.radius, 0.5)) < 0.001

  places = List.filled_by(wheels.size(), place => place)
  for step in 0..wheels.steps_per_lap() {
    gaps = places.map(place => gears.socket(place, F64(step)).distance(touch))
    expect places[..wheels.left].min_by(place => gaps[place]) == wheels.pair_at(step).left
    expect places[wheels.left..].min_by(place => gaps[place]) == wheels.pair_at(step).right
  }
}

test "the tiles have room between them" {
  wheels = all_wheels[each(0..all_wheels.size)]
  gears = Gears.of(wheels)
  for place in 1..wheels.size() {
    gap = gears.socket(place, 0.0).distance(gears.socket(place - 1, 0.0)) - 2.0 * gears.tile_radius
    expect gap > 25.0
  }
}

test "the wheels fit the drawing, and each has tiles on it that are large enough to read" {
  wheels = all_wheels[each(0..all_wheels.size)]
  gears = Gears.of(wheels)
  expect gears.tile_radius > 22.0
  for place in 0..wheels.size() {
    Gear { center, radius, .. } = if place < wheels.left { gears.left } else { gears.right }
    expect radius < center.x < width - radius and radius < center.y < height - radius
    expect gears.socket(place, 0.0).distance(center) + gears.tile_radius < radius
  }
}

test "wheels that only a player would choose have tiles as large as the longest rounds do" {
  wheels = unusual_wheels[each(0..unusual_wheels.size)]
  longest = Gears.of(Wheels { left: 3, right: 5 })
  expect Gears.of(wheels).tile_radius > longest.tile_radius - 0.1
}
