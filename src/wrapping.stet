// Breaks text into rows of a given width on the screen.
import unicode

// What a text says, whatever its spacing and line breaks.
pub spec fn ink(text: [u8]) -> [u8] { text.filter(byte => not byte.is_space()) }

pub spec fn ink_of_all(texts: [Text]) -> [u8] { texts.flat_map(text => ink(text)) }

// Rows end between words. A word that's wider than a row, such as a URL or a sentence of Chinese,
// is split between its characters. Only a row of one character can be wider than `columns`.
pub fn wrap(text: Str, columns: Int) -> List<Text> {
  // Nothing is lost, added or put out of order.
  claim ink_of_all(result) == ink(text)

  proof words_have_all_ink(text)
  var rows = List<Text>(), used = 0
  for word in text.words() {
    invariant ink_of_all(rows) + _rest.remaining().flat_map(each => ink(each)) == ink(text)

    width = unicode.display_width(word)
    if not rows.is_empty() and used + 1 + width <= columns {
      add_to_last(edit rows, " {word}")
      used += 1 + width
      continue
    }

    spec so_far = ink_of_all(rows) + ink(word)
    rows.push("")
    used = 0

    // A `for` loop wouldn't tell the proof that it stops only at the end of the word.
    var characters = unicode.graphemes(word)
    while not characters.rest.is_empty() {
      invariant ink_of_all(rows) + ink(characters.rest) == so_far

      character = characters.next() else panic("some text is left")
      character_width = unicode.display_width(character)
      if used > 0 and used + character_width > columns {
        rows.push("")
        used = 0
      }

      add_to_last(edit rows, character)
      used += character_width
    }
  }

  rows
}

fn add_to_last(edit rows: List<Text>, text: Str) {
  require not rows.is_empty()
  claim rows.size == old rows.size and ink_of_all(rows) == ink_of_all(old rows) + ink(text)

  spec earlier = rows[..rows.size - 1]
  prove rows == earlier + [rows[rows.size - 1]]
  rows[rows.size - 1].add(text)
  prove rows == earlier + [rows[rows.size - 1]]
}

proof fn words_have_all_ink(text: [u8]) {
  claim text.word_list().flat_map(word => ink(word)) == ink(text)
  decreases text.size

  start = text.word_start(0)
  prove ink(text[..start]).size == 0
  if start < text.size {
    end = text.word_end(start + 1)
    words_have_all_ink(text[end..])
  }
}

test "rows are filled with whole words" {
  expect wrap(" a bb\tc  dd ", 4) == ["a bb", "c dd"]
  expect wrap("a b\u{a0}c", 4) == ["a", "b\u{a0}c"]
  expect wrap(" ", 4).is_empty()
}

test "a long word is split, but never inside a character" {
  expect wrap("a bbbbb c", 4) == ["a", "bbbb", "b c"]
  expect wrap("日本語", 5) == ["日本", "語"]
  expect wrap("e\u{301}e\u{301}", 1) == ["e\u{301}", "e\u{301}"]
}
