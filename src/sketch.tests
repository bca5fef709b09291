import ./helpers { sketch_of }

test "phrases that are marked from top to bottom stay in that order" {
  arranged = sketch_of(["a", "-b", "--c", "---d", "--e", "-f", "--g"]).arrange()
  expect arranged.positions == [0, 1, 2, 3, 4, 5, 6]
  expect arranged.outline.phrases.map(phrase => phrase.parent) == [none, none, 1, 2, 1, none, 5]
}

test "a point can't skip a level, or nest under a plain line" {
  expect sketch_of(["--a"]) fails Mistake { line: 1, problem: :no_parent }
  expect sketch_of(["-a", "---b"]) fails Mistake { line: 2, problem: :no_parent }
  expect sketch_of(["-a", "b", "--c"]) fails Mistake { line: 3, problem: :no_parent }
}
