// Makes a sketch whose phrases have these numbers of dashes, and are named p0, p1 and so on.
fn sketch_of(dashes: [Size]) -> Sketch {
  var sketch = Sketch()
  for at, count in dashes { _ = sketch.add(at + 1, count, "p{at}") }
  sketch
}

test "phrases that are marked from top to bottom stay in that order" {
  arranged = sketch_of([0, 1, 2, 3, 2, 1, 2]).arrange()
  expect arranged.positions == [0, 1, 2, 3, 4, 5, 6]
  expect arranged.outline.phrases.map(phrase => phrase.parent) == [none, none, 1, 2, 1, none, 5]
}

test "a point can't skip a level, or nest under a plain line" {
  expect sketch_of([2]) fails Mistake { line: 1, problem: :no_parent }
  expect sketch_of([1, 3]) fails Mistake { line: 2, problem: :no_parent }
  expect sketch_of([1, 0, 2]) fails Mistake { line: 3, problem: :no_parent }
}

test "a phrase is found by all of its words, or by some that no other has" {
  var sketch = Sketch()
  for text in ["Rye", "rye flour", "Épeautre flour", "rye"] { _ = sketch.add(1, 1, text) }
  expect sketch.find(9, "RYE FLOUR") == 1
  expect sketch.find(9, "RYE") fails Mistake { line: 9, problem: :ambiguous_case }
  expect sketch.find(9, "rye f") == 1
  expect sketch.find(9, "épeautre") == 2
  expect sketch.find(9, "flour") fails Mistake { line: 9, problem: :ambiguous_phrase }
  expect sketch.find(9, "salt") fails Mistake { line: 9, problem: :unknown_phrase }
}

fn sketch_with(texts: [Text]) -> Sketch {
  var sketch = Sketch()
  for text in texts { _ = sketch.add(1, 1, text) }
  sketch
}

test "quoting all of a phrase doesn't find another" {
  expect sketch_with(["Polish", "polish"]).find(9, "Polish") == 0
  expect sketch_with(["cafe\u{301}", "café noir"]).find(9, "café") == 0
  expect sketch_with(["10\u{a0}kg", "110 kg"]).find(9, "10 kg") == 0
}

test "of identical phrases, a name in another case means the later" {
  expect sketch_with(["Rye", "Rye", "rye flour"]).find(9, "RYE") == 1
}

test "a part can be typed without its ligature, or end before a vowel sign" {
  expect sketch_with(["ﬁne ﬂour", "salt"]).find(9, "Flour") == 0
  expect sketch_with(["भारतीय", "salt"]).find(9, "भारत") == 0
}

test "an İ is the same whether its dot is typed apart, or kept in lower case" {
  expect sketch_with(["İz", "Net iz"]).find(9, each("I\u{307}z", "i\u{307}z")) == 0
}

// Words that are easy to mix up. Each can be written in two ways that look the same.
table Word | typed: Str | pasted: Str {
  cafe     | "café"     | "cafe\u{301}"
  capital  | "Café"     | "Cafe\u{301}"
  longer   | "cafés"    | "cafe\u{301}s"
  plain    | "cafe"     | "ca\u{ad}fe"
  street   | "Straße"   | "\u{200e}Straße"
  shouted  | "STRASSE"  | "STRASSE"
}

data Written { first: Word, second: Word?, is_pasted: Bool }

fn Written.text(self, is_pasted: Bool) -> Text {
  words = [some(@first), @second].filter_map(word => word)
  words
    .map(word => if is_pasted { word.pasted } else { word.typed })
    .join(if is_pasted { "\u{a0}" } else { " " })
}

test "every phrase is found by what it looks like, unless a later one looks the same" (
  phrases: List<Written>,
  is_name_pasted: Bool,
) {
  sketch = sketch_with(phrases.map(phrase => phrase.text(phrase.is_pasted)))
  for phrase in phrases {
    expect sketch.find(9, phrase.text(is_name_pasted)) == phrases.find_last_where(
      other => other.first == phrase.first and other.second == phrase.second
    )
  }
}
