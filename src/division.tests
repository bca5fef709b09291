import ./helpers { outline_of }

// Divides phrases that take one row each.
fn parts_of(dashes: [Size], room: Size) -> List<List<Size>> {
  divide(outline_of(dashes), List.filled(dashes.size, Size(1)), room).parts
}

test "a slide that fits isn't divided" {
  expect parts_of([], 0) == [[]]
  expect parts_of([0, 1, 2, 1], 4) == [[0, 1, 2, 3]]
}

test "a flat list fills each part in turn" {
  expect parts_of([1, 1, 1, 1, 1], 2) == [[0, 1], [2, 3], [4]]
}

test "an item moves to the next part if that keeps its points together" {
  expect parts_of([1, 1, 2, 2], 3) == [[0], [1, 2, 3]]
}

test "points that can't stay together have their parents repeated" {
  division = divide(outline_of([1, 2, 3, 3, 3, 2]), [1, 1, 1, 1, 1, 1], 4)
  expect division.parts == [[0, 1, 2, 3], [0, 1, 4, 5]]
  expect division.homes == [0, 0, 0, 0, 1, 1]
}

test "a parent isn't left at the bottom without a point" {
  expect parts_of([1, 1, 1, 2, 2, 2], 3) == [[0, 1], [2, 3, 4], [2, 5]]
}

test "a point that can't fit under its parents is refused" {
  expect parts_of([1, 2, 3], 2) fails Mistake { line: 3, problem: :too_tall }
  expect divide(outline_of([1, 1]), [1, 5], 4) fails Mistake { line: 2, problem: :too_tall }
}
