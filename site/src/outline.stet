// Closed loops of Bézier curves, which can be matched up so that one flows into another.
import ./geometry { Point, origin }

// The start, the two control points and the end.
pub type Curve = [Point; 4]
pub type Outline = List<Curve>

// With fewer curves than this, corners would travel a long way to find their partners.
const fewest_curves = 24

// Reads the part of SVG's path language that the drawings use: one M, and then L, Q and C, each
// after a space. A filled path is closed by a line, and an open one by retracing it.
pub fn read_outline(path: Str, is_open: Bool) -> Outline {
  curves = read_curves(path)
  if is_open { return curves + backward(curves) }
  (start, end) = (curves[0][0], curves[curves.size - 1][3])
  if start == end { curves } else { curves + [straight(end, start)] }
}

fn read_curves(path: Str) -> List<Curve> {
  var curves = List<Curve>(), numbers = List<F64>(), pen = origin, command = u8('M')
  for word in path.words() {
    has_command = word[0] is 'A'..='Z'
    if has_command { command = word[0] }
    digits = if has_command { word[1..] } else { word }
    numbers.push(digits.to_float() else panic("a drawing has a bad number"))
    if numbers.size % 2 == 1 { continue }

    points = numbers.chunks(2).map(both => Point { x: both[0], y: both[1] })
    match points {
      [_] if command == 'M' => {}
      [end] if command == 'L' => curves.push(straight(pen, end))
      [pull, end] if command == 'Q' =>
        curves.push([pen, pen.toward(pull, 2.0 / 3.0), end.toward(pull, 2.0 / 3.0), end])
      [first, second, end] if command == 'C' => curves.push([pen, first, second, end])
      else => continue
    }

    pen = points[points.size - 1]
    numbers.clear()
  }

  if not numbers.is_empty() { panic("a drawing has numbers left over") }
  curves
}

fn straight(from: Point, to: Point) -> Curve {
  [from, from.toward(to, 1.0 / 3.0), from.toward(to, 2.0 / 3.0), to]
}

fn backward(curves: [Curve]) -> List<Curve> {
  curves.reversed().map(curve => [curve[3], curve[2], curve[1], curve[0]])
}

// The same two shapes, cut into equally many curves, and numbered so that partners are close.
pub fn matched(first: Outline, second: Outline) -> (Outline, Outline) {
  count = max(fewest_curves, max(first.size, second.size))
  (from, to) = (cut_into(first, count), cut_into(second, count))
  numberings =
    [to, backward(to)].flat_map(way => List.filled_by(count, at => way[at..] + way[..at]))
  nearest = numberings.min_by(numbering => travel(from, numbering)) else panic("an empty outline")
  (from, nearest)
}

fn travel(from: Outline, to: Outline) -> F64 {
  List.filled_by(from.size, i => from[i][0].distance(to[i][0])).sum(gap => gap * gap)
}

fn cut_into(take outline: Outline, count: Int) -> Outline {
  var curves = outline
  while curves.size < count {
    longest = List.filled_by(curves.size, i => i).max_by(i => rough_length(curves[i]))
      else panic("an empty outline")
    (front, back) = halves(curves[longest])
    curves[longest] = front
    curves.insert(longest + 1, back)
  }

  curves
}

fn rough_length(curve: Curve) -> F64 {
  curve[0].distance(curve[1]) + curve[1].distance(curve[2]) + curve[2].distance(curve[3])
}

// This is de Casteljau's construction.
fn halves(curve: Curve) -> (Curve, Curve) {
  outer = List.filled_by(3, i => curve[i].toward(curve[i + 1], 0.5))
  inner = List.filled_by(2, i => outer[i].toward(outer[i + 1], 0.5))
  middle = inner[0].toward(inner[1], 0.5)
  ([curve[0], outer[0], inner[0], middle], [middle, inner[1], outer[2], curve[3]])
}

pub fn to_svg(outline: Outline) -> Text {
  curves = outline.map(curve => "C{curve[1].svg()} {curve[2].svg()} {curve[3].svg()}")
  "M{outline[0][0].svg()} {curves.join(" ")}"
}
