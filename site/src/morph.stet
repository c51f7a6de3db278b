// Every stage between one drawing and another.
import ./drawing { Drawing, Part }
import ./geometry { Point, mix }
import ./outline { Outline, matched, read_outline, to_svg }

type Layer { from: Part, to: Part, outlines: (Outline, Outline) }
pub type Morph { layers: List<Layer> }

// One shape, ready to be drawn.
pub data Paint { red: Int, green: Int, blue: Int, width: F64, path: Text }

// Parts are paired in the order that they're stacked. The drawing with fewer uses some of its own
// twice, and the copies lie on each other until they part.
pub fn Morph.new(first: Drawing, second: Drawing) -> Morph {
  count = max(first.size, second.size)
  var layers = List<Layer>()
  for i in 0..count {
    (from, to) = (first[i * first.size / count], second[i * second.size / count])
    layers.push(Layer { from, to, outlines: matched(outline_of(from), outline_of(to)) })
  }

  Morph { layers }
}

fn outline_of(part: Part) -> Outline { read_outline(part.path, part.is_open) }

// The first drawing at 0, and the second at 1. Below 0, the first one wilts.
pub fn Morph.at(self, progress: F64) -> List<Paint> {
  @layers.map(layer => layer.paint(max(0.0, progress), max(0.0, -progress)))
}

fn Layer.paint(self, amount: F64, wilt: F64) -> Paint {
  var outline = copy @outlines.0
  for i, partner in @outlines.1 {
    for j in 0..4 {
      outline[i][j] = wilted(outline[i][j].toward(partner[j], amount), wilt)
    }
  }

  Paint {
    red: @channel(16, amount),
    green: @channel(8, amount),
    blue: @channel(0, amount),
    width: mix(@from.width, @to.width, amount),
    path: to_svg(outline),
  }
}

fn Layer.channel(self, shift: Int, amount: F64) -> Int {
  (from, to) = (u8.wrap(@from.color >> shift), u8.wrap(@to.color >> shift))
  mix(F64(from), F64(to), amount).round().to_int_clamped(0, 255)
}

// Sinks a point unevenly toward the ground.
fn wilted(point: Point, amount: F64) -> Point {
  sunk = mix(point.y, 185.0, 0.4 + 0.14 * (point.x / 16.0).sin())
  point.toward(Point { x: point.x + 9.0 * (point.y / 20.0).sin(), y: sunk }, amount)
}
