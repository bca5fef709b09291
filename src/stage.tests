import ./helpers { outline_of }

// An item, its point, that point's own point, and a second item, all of them showing.
fn full_stage() -> Stage {
  var stage = Stage(outline_of([1, 2, 3, 1]))
  stage.apply(:show, 0, 4)
  stage
}

test "phrases start hidden" { expect Stage(outline_of([1, 2])).looks == [:hidden, :hidden] }

test "hiding an item hides its points" {
  var stage = full_stage()
  stage.apply(:hide, 0, 3)
  expect stage.looks == [:hidden, :hidden, :hidden, :bright]
}

test "dimming doesn't bring back what's hidden" {
  var stage = full_stage()
  stage.apply(:hide, 2, 3)
  stage.apply(:dim, 0, 3)
  expect stage.looks == [:dim, :dim, :hidden, :bright]
}

test "a point brings back a hidden parent, and leaves a dim one dim" {
  var stage = full_stage()
  stage.apply(:dim, 0, 3)
  stage.apply(:hide, 1, 3)
  stage.apply(:show, 2, 3)
  expect stage.looks == [:dim, :bright, :bright, :bright]
}
