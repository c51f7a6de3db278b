// Where the wheels and their letters are drawn. A wheel's radius and its teeth are in proportion to
// its letters, so the two roll on each other as real gears would. Only a wheel with one or two
// letters may be larger than that, since its tiles would hide it.
import math { tau }
import ./geometry { Point, origin }
import ./wheels { Wheels }

pub const width = 640.0
pub const height = 440.0

const teeth_per_letter = 8
const largest_radius = 188.0
const largest_tile = 37.0
const readable_tile = 30.0
const tile_to_rim = 28.0
const least_tile_gap = 26.0
const least_radius = 90.0

// This has room for two readable tiles.
const radius_for_two = 102.0

// `unit` is the radius for each letter, which sets the size of the teeth on both wheels.
pub data Gear { center: Point, radius: F64, unit: F64, letters: Int, is_left: Bool }
pub data Gears { left: Gear, right: Gear, tile_radius: F64 }

pub fn Gears.of(wheels: Wheels) -> Gears {
  unit = min(
    (width / 2.0 - 16.0) / F64(wheels.size()),
    largest_radius / F64(max(wheels.left, wheels.right)),
  )
  (left, right) = (radius_for(wheels.left, unit), radius_for(wheels.right, unit))
  y = height / 2.0 + 10.0

  Gears {
    left: Gear {
      center: Point { x: width / 2.0 - right, y },
      radius: left,
      unit,
      letters: wheels.left,
      is_left: true,
    },
    right: Gear {
      center: Point { x: width / 2.0 + left, y },
      radius: right,
      unit,
      letters: wheels.right,
      is_left: false,
    },
    tile_radius: min(
      (0.8 * unit).clamp(readable_tile, largest_tile),
      tile_that_fits(min(left, right), min(wheels.left, wheels.right)),
    ),
  }
}

fn radius_for(letters: Int, unit: F64) -> F64 {
  share = unit * F64(letters)
  if share >= least_radius { share } else if letters == 1 { least_radius } else { radius_for_two }
}

// The radius of the largest tiles that a wheel has room for.
fn tile_that_fits(radius: F64, letters: Int) -> F64 {
  if letters == 1 { return radius - 14.0 }

  // Half of the distance between two neighbors' centers, for each unit that they are from the hub.
  spread = (tau / F64(2 * letters)).sin()
  ((radius - tile_to_rim) * spread - least_tile_gap / 2.0) / (1.0 + spread)
}

// Where a place in the word is, after a number of steps that needn't be whole.
pub fn Gears.socket(self, place: Int, steps: F64) -> Point {
  left_size = @left.letters
  (gear, turns) = if place < left_size {
    (@left, F64(place + 1) / F64(left_size))
  } else {
    (@right, 0.5 + F64(place - left_size) / F64(@right.letters))
  }

  gear.center.around(max(0.0, gear.radius - @tile_radius - tile_to_rim), turns + gear.turns(steps))
}

// The left wheel turns clockwise, and drives the right one the other way.
pub fn Gear.turns(self, steps: F64) -> F64 {
  (if @is_left { steps } else { -steps }) / F64(@letters)
}

pub fn Gear.tooth_height(self) -> F64 { min(8.0, 0.16 * @unit) }

// The corners of the teeth, round the origin. The left wheel has a tooth where the right has a gap.
pub fn Gear.corners(self) -> Text {
  teeth = @letters * teeth_per_letter
  offset = if @is_left { 0.0 } else { 0.5 }

  // A wheel that's larger than its share has teeth of the same size, farther apart.
  narrowing = @unit * F64(@letters) / @radius
  var corners = List<Text>()
  for tooth in 0..teeth {
    for (along, outward) in [(-0.3, -1.0), (-0.1, 1.0), (0.1, 1.0), (0.3, -1.0)] {
      turns = (F64(tooth) + offset + along * narrowing) / F64(teeth)
      corners.push(origin.around(@radius - 3.0 + outward * @tooth_height(), turns).svg())
    }
  }

  corners.join(" ")
}
