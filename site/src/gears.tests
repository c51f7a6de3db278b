import ./helpers { splits, usual_splits }

test "on the first round's wheels, the two letters that meet are drawn side by side" {
  gears = Gears.of(Wheels { left: 2, right: 3 })
  expect gears.socket(1, 0.0).svg() == "194.2 230.0" and gears.socket(2, 0.0).svg() == "324.2 230.0"
}

test "the letters that a press would swap are drawn nearest to where the wheels touch" {
  (left, right) = splits[each(0..splits.size)]
  sizes = Wheels { left, right }
  gears = Gears.of(sizes)
  touch = gears.left.center.around(gears.left.radius, 0.0)
  expect touch.distance(gears.right.center.around(gears.right.radius, 0.5)) < 0.001

  places = List.filled_by(sizes.size(), place => place)
  for step in 0..sizes.lap() {
    gaps = places.map(place => gears.socket(place, F64(step)).distance(touch))
    expect places[..left].min_by(place => gaps[place]) == sizes.pair_at(step).left
    expect places[left..].min_by(place => gaps[place]) == sizes.pair_at(step).right
  }
}

test "the tiles have room between them" {
  (left, right) = splits[each(0..splits.size)]
  gears = Gears.of(Wheels { left, right })
  for place in 1..left + right {
    gap = gears.socket(place, 0.0).distance(gears.socket(place - 1, 0.0)) - 2.0 * gears.tile_radius
    expect gap > 25.0
  }
}

test "the wheels fit the drawing, and each has tiles on it that are large enough to read" {
  (left, right) = splits[each(0..splits.size)]
  gears = Gears.of(Wheels { left, right })
  expect gears.tile_radius > 22.0
  for place in 0..left + right {
    Gear { center, radius, .. } = if place < left { gears.left } else { gears.right }
    expect radius < center.x < width - radius and radius < center.y < height - radius
    expect gears.socket(place, 0.0).distance(center) + gears.tile_radius < radius
  }
}

test "wheels that only a player would choose have tiles as large as the longest rounds do" {
  (left, right) = splits[each(usual_splits.size..splits.size)]
  longest = Gears.of(Wheels { left: 3, right: 5 })
  expect Gears.of(Wheels { left, right }).tile_radius > longest.tile_radius - 0.1
}
