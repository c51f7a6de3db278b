fn corners(outline: Outline) -> List<Text> { outline.map(curve => curve[0].svg()) }

test "a filled path is closed by a line, and an open one is retraced" {
  expect to_svg(read_outline("M0 0 Q3 9 6 0", false))
    == "M0.0 0.0 C2.0 6.0 4.0 6.0 6.0 0.0 C4.0 0.0 2.0 0.0 0.0 0.0"
  expect corners(read_outline("M0 0 L3 0 3 6", true))
    == ["0.0 0.0", "3.0 0.0", "3.0 6.0", "3.0 0.0"]
}

test "a square needn't move to become one that's drawn backward from another corner" {
  (from, to) = matched(
    cut_into(read_outline("M0 0 L8 0 8 8 0 8", false), 32),
    cut_into(read_outline("M8 8 L8 0 0 0 0 8", false), 32),
  )
  expect travel(from, to) < 0.001
}

test "matching keeps a shape's corners, and leaves no gaps in it" {
  (from, to) =
    matched(read_outline("M0 0 L8 0 4 9", false), read_outline("M1 1 C9 0 9 9 1 8", true))
  expect from.size == to.size and corners(from).has("4.0 9.0")
  for i, curve in to { expect curve[3] == to[(i + 1) % to.size][0] }
}
