// Checks which phrase a name means against a slow, plain version of the rule in README.md.
import random
import ./helpers { england, scotland }
import ./mistake { Mistake, Problem }
import ./script

// A text is a list of the characters that a person sees, so a flag is one of them.
type Characters = List<Text>

// Each of these has characters that are easy to mix up. Belgium's flag and then Sweden's have the
// code of Spain's between them.
const alphabets: List<Characters> = [
  ["i", "I", "ı", "İ"],
  ["s", "S", "S", "ß", "ẞ"],
  ["e", "E", "é", "É", "i", "İ"],
  ["σ", "ς", "Σ", "S", "s"],
  [england, scotland, "🏴", "🏴\u{200d}☠\u{fe0f}", "e", "E"],
  ["🇧🇪", "🇸🇪", "🇪🇸", "🏳\u{fe0f}", "🏳\u{fe0f}\u{200d}🌈"],
]

// What the character can be in lower case, by itself.
table small_forms(character: Str) -> Str {
  "I"        => "i ı"
  "İ"        => "i"
  "S"        => "s"
  "ẞ"        => "ß"
  "E"        => "e"
  "É"        => "é"
  "Σ" or "ς" => "σ"
  else       => character
}

// Returns every text in lower case that this could stand for.
fn readings(text: [Text]) -> List<Characters> {
  first = text.first() else return [[]]
  var found = List<Characters>()
  for small in small_forms(first).words() {
    for rest in readings(text[1..]) { found.push(["{small}"] + rest) }
  }

  if first == "S" and text.get(1) == "S" {
    for rest in readings(text[2..]) { found.push(["ß"] + rest) }
  }

  found
}

fn is_alike(a: [Text], b: [Text]) -> Bool { readings(a).any(reading => readings(b).has(reading)) }

fn has_part(phrase: [Text], name: [Text]) -> Bool {
  for end in 1..=phrase.size {
    for start in 0..end {
      if is_alike(phrase[start..end], name) { return true }
    }
  }

  false
}

type Meaning = phrase(Int) | unknown | ambiguous

fn meaning_by_rule(phrases: [Characters], name: Characters) -> Meaning {
  if phrases.find_last_where(phrase => phrase == name) is some(at) { return :phrase(at) }
  if phrases.find_last_where(phrase => is_alike(phrase, name)) is some(at) {
    has_rival = phrases.any(other => is_alike(other, name) and other != phrases[at])
    return if has_rival { :ambiguous } else { :phrase(at) }
  }

  at = phrases.find_where(phrase => has_part(phrase, name)) else return :unknown
  if phrases.count(phrase => has_part(phrase, name)) > 1 { :ambiguous } else { :phrase(at) }
}

// Each character is followed by `unseen`, in the name alone.
fn meaning_found(phrases: [Characters], name: Characters, unseen: Str) -> Meaning {
  marks = phrases.map(phrase => "[[{phrase.join("")}]]").join("")
  parsed = script.parse("{marks}\n[[dim: {name.join(unseen)}{unseen}]]") catch Mistake(found) {
    expect found.line == 2
    return if found.problem == Problem.unknown_phrase { :unknown } else { :ambiguous }
  }

  :phrase(parsed.slides[0].marks[phrases.size].phrase)
}

fn draw_text(edit rng: random.Rng, alphabet: [Text], max_size: Int) -> Characters {
  var text = List<Text>()
  for _ in 0..=rng.below(max_size) { text.push(alphabet[rng.below(alphabet.size)]) }
  text
}

test "a name means the phrase that the rule gives, or is refused just when it gives none" (
  seed: u64,
) {
  alphabet = alphabets[each(0..alphabets.size)]
  var rng = random.new(seed), phrases = List<Characters>()
  for _ in 0..5 {
    phrases.push(draw_text(edit rng, alphabet, 4))
    for unseen in ["", "", "\u{200b}", "\u{200e}", "\u{fe0f}"] {
      name = draw_text(edit rng, alphabet, 3)
      expect (phrases, name, meaning_found(phrases, name, unseen))
        == (phrases, name, meaning_by_rule(phrases, name))
    }
  }
}
