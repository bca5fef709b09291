import ./helpers { outline_of }

test "a point's parent is the nearest item with one dash fewer" {
  outline = outline_of([0, 1, 2, 3, 2, 1, 2])
  expect outline.phrases.map(phrase => phrase.parent) == [none, none, 1, 2, 1, none, 5]
  expect outline.path_to(3) == [1, 2, 3] and outline.path_to(5) == [5]
  expect List.filled_by(7, at => outline.family_end(at)) == [1, 5, 4, 4, 5, 7, 7]
}
