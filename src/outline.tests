import ./helpers { outline_of }

test "a point's parent is the nearest item with one dash fewer" {
  outline = outline_of([0, 1, 2, 3, 2, 1, 2])
  expect outline.phrases.map(phrase => phrase.parent) == [none, none, 1, 2, 1, none, 5]
  expect outline.path_to(3) == [1, 2, 3] and outline.path_to(5) == [5]
  expect List.filled_by(7, at => outline.family_end(at)) == [1, 5, 4, 4, 5, 7, 7]
}

test "a point can't skip a level, or nest under a plain line" {
  expect outline_of([2]) fails Mistake { line: 1, problem: :no_parent }
  expect outline_of([1, 3]) fails Mistake { line: 2, problem: :no_parent }
  expect outline_of([1, 0, 2]) fails Mistake { line: 3, problem: :no_parent }
}

test "a phrase is found by all of its words, or by some that no other has" {
  var outline = Outline()
  for text in ["Rye", "rye flour", "Épeautre flour", "rye"] { _ = outline.add(1, 1, text) }
  expect outline.find(9, "RYE") == 3
  expect outline.find(9, "rye f") == 1
  expect outline.find(9, "épeautre") == 2
  expect outline.find(9, "flour") fails Mistake { line: 9, problem: :ambiguous_phrase }
  expect outline.find(9, "salt") fails Mistake { line: 9, problem: :unknown_phrase }
}

fn outline_with(texts: [Text]) -> Outline {
  var outline = Outline()
  for text in texts { _ = outline.add(1, 1, text) }
  outline
}

test "quoting all of a phrase doesn't find another" {
  expect outline_with(["Polish", "polish"]).find(9, "Polish") == 0
  expect outline_with(["cafe\u{301}", "café noir"]).find(9, "café") == 0
  expect outline_with(["10\u{a0}kg", "110 kg"]).find(9, "10 kg") == 0
}
