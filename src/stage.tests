import ./helpers { outline_of }

// An item, its point, that point's own point, and a second item, all of them showing.
fn full_stage() -> Stage {
  var stage = Stage(outline_of([1, 2, 3, 1]))
  for at in 0..4 { stage.introduce(at) }
  stage
}

test "phrases start unmarked" {
  expect Stage(outline_of([1, 2])).looks == [:unmarked, :unmarked]
}

test "a change covers the points that are nested under its phrase so far" {
  var stage = Stage(outline_of([1, 2, 3, 2, 1]))
  for at in [0, 1, 3, 4] { stage.introduce(at) }
  for (verb, look) in [(Verb.dim, Look.dim), (Verb.hide, Look.hidden), (Verb.show, Look.bright)] {
    stage.apply(verb, 0)
    expect stage.looks == [look, look, :unmarked, look, :bright]
  }
}

test "hiding an item hides its points" {
  var stage = full_stage()
  stage.apply(:hide, 0)
  expect stage.looks == [:hidden, :hidden, :hidden, :bright]
}

test "dimming doesn't bring back what's hidden" {
  var stage = full_stage()
  stage.apply(:hide, 2)
  stage.apply(:dim, 0)
  expect stage.looks == [:dim, :dim, :hidden, :bright]
}

test "a point brings back a hidden parent, and leaves a dim one dim" {
  var stage = full_stage()
  stage.apply(:dim, 0)
  stage.apply(:hide, 1)
  stage.apply(:show, 2)
  expect stage.looks == [:dim, :bright, :bright, :bright]
}

test "only: brightens a phrase with its points, and hides the others that are marked so far" {
  var stage = Stage(outline_of([0, 1, 2, 2, 2, 1, 2, 1]))
  for at in [0, 1, 2, 3, 5, 6] { stage.introduce(at) }
  stage.apply(:dim, 1)
  stage.apply(:hide, 3)
  stage.apply(:only, 1)
  expect stage.looks == [:hidden, :bright, :bright, :bright, :unmarked, :hidden, :hidden, :unmarked]
}

test "only: keeps a point's parents, as show: would leave them" {
  var stage = full_stage()
  stage.apply(:dim, 0)
  stage.apply(:hide, 1)
  stage.apply(:only, 2)
  expect stage.looks == [:dim, :bright, :bright, :hidden]
}
