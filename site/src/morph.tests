import ./art/eight_letters { cupcake, worried_face }
import ./drawing { dot, line }

test "halfway between two dots is a dot of middling size and color" {
  half = Morph([dot(0xFF0010, 100, 100, 10)], [dot(0x016430, 100, 100, 30)]).at(0.5)[0]
  expect (half.red, half.green, half.blue) == (128, 50, 32)
  for curve in read_outline(half.path, false) {
    expect (curve[0].distance(Point { x: 100.0, y: 100.0 }) - 20.0).abs() < 0.5
  }
}

test "no part of either drawing is left out" {
  few = [dot(1, 50, 50, 9), dot(2, 90, 90, 9)]
  many = [dot(3, 50, 50, 9), line(4, 6.0, "M0 0 L9 9"), dot(5, 20, 20, 9)]
  expect Morph(few, many).at(0.0).map(paint => paint.blue) == [1, 1, 2]
  expect Morph(few, many).at(1.0).map(paint => (paint.blue, paint.width))
    == [(3, 0.0), (4, 6.0), (5, 0.0)]
}

test "a drawing wilts downward, and keeps its color" {
  limp = Morph([dot(7, 100, 50, 10)], [dot(99, 100, 10, 5)]).at(-1.0)[0]
  expect limp.blue == 7 and read_outline(limp.path, false).all(curve => curve[0].y > 60.0)
}

test "no part of the face goes through a muddy color on its way to the cupcake" {
  stages = Morph(worried_face, cupcake)
  (first, last) = (stages.at(0.0), stages.at(1.0))
  expect first.size == worried_face.size == cupcake.size
  for i, from in first {
    changes = [from.red - last[i].red, from.green - last[i].green, from.blue - last[i].blue]
    expect changes.all(change => change.abs() < 64)
  }
}
