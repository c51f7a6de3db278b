// A drawing is a stack of flat shapes in a square of 200 by 200, listed from back to front.
import ./geometry { Point }

// The color is 0xRRGGBB, and `width` is that of the stroke along the path.
pub data Part { color: Int, width: F64, path: Text, is_open: Bool }
pub type Drawing = List<Part>

// `rounding` thickens the shape, which takes the points off its corners.
pub fn shape(color: Int, path: Str, rounding: F64 = 0.0) -> Part {
  Part { color, width: rounding, path, is_open: false }
}

pub fn line(color: Int, width: F64, path: Str) -> Part {
  Part { color, width, path, is_open: true }
}

pub fn dot(color: Int, x: Int, y: Int, radius: Int) -> Part { oval(color, x, y, radius, radius) }

pub fn oval(color: Int, x: Int, y: Int, across: Int, down: Int) -> Part {
  shape(color, oval_path(x, y, across, down))
}

pub fn ring(color: Int, width: F64, x: Int, y: Int, radius: Int) -> Part {
  line(color, width, oval_path(x, y, radius, radius))
}

// Control points that are this far along the tangents make a curve very close to a quarter circle.
const pull = 0.5523

const unit_circle = [
  (1.0, pull), (pull, 1.0), (0.0, 1.0), (-pull, 1.0), (-1.0, pull), (-1.0, 0.0),
  (-1.0, -pull), (-pull, -1.0), (0.0, -1.0), (pull, -1.0), (1.0, -pull), (1.0, 0.0),
]

fn oval_path(x: Int, y: Int, across: Int, down: Int) -> Text {
  points = unit_circle.map(((right, below)) => Point {
    x: F64(x) + right * F64(across),
    y: F64(y) + below * F64(down),
  })

  "M{x + across} {y} C{points.map(point => point.svg()).join(" ")}"
}
