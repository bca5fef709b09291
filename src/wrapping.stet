// Breaks text into rows of a given width on the screen.
import unicode

// What a text says, whatever its spacing and line breaks.
pub spec fn ink(text: [u8]) -> [u8] { text.filter(byte => not byte.is_space()) }

pub spec fn ink_of_all(texts: [Text]) -> [u8] { texts.flat_map(text => ink(text)) }

// Rows end between words. A word that's wider than a row, such as a URL or a sentence of Chinese,
// is split between its characters, but not inside a number that fits on a row. Only a row of one
// character can be wider than `columns`.
pub fn wrap(text: Str, columns: Int) -> List<Text> {
  // Nothing is lost, added or put out of order.
  claim ink_of_all(result) == ink(text)

  proof words_have_all_ink(text)
  var rows = List<Text>(), used = 0
  for word in text.words() {
    invariant ink_of_all(rows) + _rest.remaining().flat_map(each => ink(each)) == ink(text)

    width = unicode.display_width(word)
    if not rows.is_empty() and used + 1 + width <= columns {
      add_to_last(edit rows, " {word}")
      used += 1 + width
      continue
    }

    spec so_far = ink_of_all(rows) + ink(word)
    rows.push("")
    used = 0

    // A `for` loop wouldn't tell the proof that it stops only at the end of the word.
    var characters = unicode.graphemes(word), number_end = 0
    while not characters.rest.is_empty() {
      invariant ink_of_all(rows) + ink(characters.rest) == so_far

      at = word.size - characters.rest.size
      character = characters.next() else panic("some text is left")
      character_width = unicode.display_width(character)

      // A number's first digit needs room for all of it, if any row has that much.
      var needed = character_width
      if at >= number_end and is_digit(character) {
        number = number_at_start(word[at..])
        number_end = at + number.size
        number_width = unicode.display_width(number)
        if number_width <= columns { needed = number_width }
      }

      if used > 0 and used + needed > columns {
        rows.push("")
        used = 0
      }

      add_to_last(edit rows, character)
      used += character_width
    }
  }

  rows
}

fn is_digit(character: Str) -> Bool { character.chars.any(unicode.is_digit) }

// A number is a run of digits, with any . or , that stands between two of them. What has no width
// doesn't end one. The text begins with a digit.
fn number_at_start(text: Str) -> Str {
  var end = 0, seen = 0, follows_digit = false
  for character in unicode.graphemes(text) {
    seen += character.size
    if is_digit(character) {
      (end, follows_digit) = (seen, true)
    } else if follows_digit and character is "." | "," {
      follows_digit = false
    } else if unicode.display_width(character) > 0 {
      break
    }
  }

  text[..end]
}

fn add_to_last(edit rows: List<Text>, text: Str) {
  require not rows.is_empty()
  claim rows.size == old rows.size and ink_of_all(rows) == ink_of_all(old rows) + ink(text)

  spec earlier = rows[..rows.size - 1]
  prove rows == earlier + [rows[rows.size - 1]]
  rows[rows.size - 1].add(text)
  prove rows == earlier + [rows[rows.size - 1]]
}

proof fn words_have_all_ink(text: [u8]) {
  claim text.word_list().flat_map(word => ink(word)) == ink(text)
  decreases text.size

  start = text.word_start(0)
  prove ink(text[..start]).size == 0
  if start < text.size {
    end = text.word_end(start + 1)
    words_have_all_ink(text[end..])
  }
}

test "rows are filled with whole words" {
  expect wrap(" a bb\tc  dd ", 4) == ["a bb", "c dd"]
  expect wrap("a b\u{a0}c", 4) == ["a", "b\u{a0}c"]
  expect wrap(" ", 4).is_empty()
}

test "a long word is split, but never inside a character" {
  expect wrap("a bbbbb c", 4) == ["a", "bbbb", "b c"]
  expect wrap("日本語", 5) == ["日本", "語"]
  expect wrap("e\u{301}e\u{301}", 1) == ["e\u{301}", "e\u{301}"]
}
