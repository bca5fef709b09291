// Checks which phrase a name means, on examples and then against a slow, plain version of the rule
// in README.md.
import random
import ./helpers { england, scotland, sketch_of }
import ./mistake { Mistake, Problem }
import ./script

test "a phrase is found by all of its words, or by some that no other has" {
  sketch = sketch_of(["Rye", "rye flour", "Épeautre flour", "rye"])
  expect sketch.find(9, "RYE FLOUR") == 1
  expect sketch.find(9, "RYE") fails Mistake { line: 9, problem: :ambiguous_case }
  expect sketch.find(9, "rye f") == 1
  expect sketch.find(9, "épeautre") == 2
  expect sketch.find(9, "flour") fails Mistake { line: 9, problem: :ambiguous_phrase }
  expect sketch.find(9, "salt") fails Mistake { line: 9, problem: :unknown_phrase }
}

test "quoting all of a phrase doesn't find another" {
  expect sketch_of(["Polish", "polish"]).find(9, "Polish") == 0
  expect sketch_of(["cafe\u{301}", "café noir"]).find(9, "café") == 0
  expect sketch_of(["10\u{a0}kg", "110 kg"]).find(9, "10 kg") == 0
}

test "of identical phrases, a name in another case means the later" {
  expect sketch_of(["Rye", "Rye", "rye flour"]).find(9, "RYE") == 1
}

test "a part can be typed without its ligature, or end before a vowel sign" {
  expect sketch_of(["ﬁne ﬂour", "salt"]).find(9, "Flour") == 0
  expect sketch_of(["भारतीय", "salt"]).find(9, "भारत") == 0
}

test "an İ is the same whether its dot is typed apart, or kept in lower case" {
  expect sketch_of(["İz", "Net iz"]).find(9, each("I\u{307}z", "i\u{307}z")) == 0
}

// Words that are easy to mix up. Each can be written in two ways that look the same.
table Word | typed: Str | pasted: Str {
  cafe     | "café"     | "cafe\u{301}"
  capital  | "Café"     | "Cafe\u{301}"
  longer   | "cafés"    | "cafe\u{301}s"
  plain    | "cafe"     | "ca\u{ad}fe"
  street   | "Straße"   | "\u{200e}Straße"
  shouted  | "STRASSE"  | "STRASSE"
}

data Written { first: Word, second: Word?, is_pasted: Bool }

fn Written.text(self, is_pasted: Bool) -> Text {
  words = [some(@first), @second].filter_map(word => word)
  words
    .map(word => if is_pasted { word.pasted } else { word.typed })
    .join(if is_pasted { "\u{a0}" } else { " " })
}

test "every phrase is found by what it looks like, unless a later one looks the same" (
  phrases: List<Written>,
  is_name_pasted: Bool,
) {
  sketch = sketch_of(phrases.map(phrase => phrase.text(phrase.is_pasted)))
  for phrase in phrases {
    expect sketch.find(9, phrase.text(is_name_pasted)) == phrases.find_last_where(
      other => other.first == phrase.first and other.second == phrase.second
    )
  }
}

// A text is a list of the characters that a person sees, so a flag is one of them.
type Characters = List<Text>

// Each of these has characters that are easy to mix up. Belgium's flag and then Sweden's have the
// code of Spain's between them.
const alphabets: List<Characters> = [
  ["i", "I", "ı", "İ"],
  ["s", "S", "S", "ß", "ẞ"],
  ["e", "E", "é", "É", "i", "İ"],
  ["σ", "ς", "Σ", "S", "s"],
  [england, scotland, "🏴", "🏴\u{200d}☠\u{fe0f}", "e", "E"],
  ["🇧🇪", "🇸🇪", "🇪🇸", "🏳\u{fe0f}", "🏳\u{fe0f}\u{200d}🌈"],
]

// What the character can be in lower case, by itself.
table small_forms(character: Str) -> Str {
  "I"        => "i ı"
  "İ"        => "i"
  "S"        => "s"
  "ẞ"        => "ß"
  "E"        => "e"
  "É"        => "é"
  "Σ" or "ς" => "σ"
  else       => character
}

// Returns every text in lower case that this could stand for.
fn readings(text: [Text]) -> List<Characters> {
  first = text.first() else return [[]]
  var found = List<Characters>()
  for small in small_forms(first).words() {
    for rest in readings(text[1..]) { found.push(["{small}"] + rest) }
  }

  if first == "S" and text.get(1) == "S" {
    for rest in readings(text[2..]) { found.push(["ß"] + rest) }
  }

  found
}

fn is_alike(a: [Text], b: [Text]) -> Bool { readings(a).any(reading => readings(b).has(reading)) }

fn has_part(phrase: [Text], name: [Text]) -> Bool {
  for end in 1..=phrase.size {
    for start in 0..end {
      if is_alike(phrase[start..end], name) { return true }
    }
  }

  false
}

type Meaning = phrase(Int) | unknown | ambiguous

fn meaning_by_rule(phrases: [Characters], name: Characters) -> Meaning {
  if phrases.find_last_where(phrase => phrase == name) is some(at) { return :phrase(at) }
  if phrases.find_last_where(phrase => is_alike(phrase, name)) is some(at) {
    has_rival = phrases.any(other => is_alike(other, name) and other != phrases[at])
    return if has_rival { :ambiguous } else { :phrase(at) }
  }

  at = phrases.find_where(phrase => has_part(phrase, name)) else return :unknown
  if phrases.count(phrase => has_part(phrase, name)) > 1 { :ambiguous } else { :phrase(at) }
}

// Each character is followed by `unseen`, in the name alone.
fn meaning_found(phrases: [Characters], name: Characters, unseen: Str) -> Meaning {
  marks = phrases.map(phrase => "[[{phrase.join("")}]]").join("")
  parsed = script.parse("{marks}\n[[dim: {name.join(unseen)}{unseen}]]") catch Mistake(found) {
    expect found.line == 2
    return if found.problem == Problem.unknown_phrase { :unknown } else { :ambiguous }
  }

  :phrase(parsed.slides[0].marks[phrases.size].phrase)
}

fn draw_text(edit rng: random.Rng, alphabet: [Text], max_size: Int) -> Characters {
  var text = List<Text>()
  for _ in 0..=rng.below(max_size) { text.push(alphabet[rng.below(alphabet.size)]) }
  text
}

test "a name means the phrase that the rule gives, or is refused just when it gives none" (
  seed: u64,
) {
  alphabet = alphabets[each(0..alphabets.size)]
  var rng = random.new(seed), phrases = List<Characters>()
  for _ in 0..5 {
    phrases.push(draw_text(edit rng, alphabet, 4))
    for unseen in ["", "", "\u{200b}", "\u{200e}", "\u{fe0f}"] {
      name = draw_text(edit rng, alphabet, 3)
      expect (phrases, name, meaning_found(phrases, name, unseen))
        == (phrases, name, meaning_by_rule(phrases, name))
    }
  }
}
