// Breaks text into rows of a given width on the screen.
import unicode

// Rows end between words. A word that's wider than a row, such as a URL or a sentence of Chinese,
// is split between its characters. Only a row of one character can be wider than `columns`.
pub fn wrap(text: Str, columns: Int) -> List<Text> {
  var rows = List<Text>(), used = 0
  for word in text.words() {
    width = unicode.display_width(word)
    if not rows.is_empty() and used + 1 + width <= columns {
      rows[rows.size - 1].add(" {word}")
      used += 1 + width
      continue
    }

    rows.push("")
    used = 0
    for character in unicode.graphemes(word) {
      character_width = unicode.display_width(character)
      if used > 0 and used + character_width > columns {
        rows.push("")
        used = 0
      }

      rows[rows.size - 1].add(character)
      used += character_width
    }
  }

  rows
}

test "rows are filled with whole words" {
  expect wrap(" a bb\tc  dd ", 4) == ["a bb", "c dd"]
  expect wrap("a b\u{a0}c", 4) == ["a", "b\u{a0}c"]
  expect wrap(" ", 4).is_empty()
}

test "a long word is split, but never inside a character" {
  expect wrap("a bbbbb c", 4) == ["a", "bbbb", "b c"]
  expect wrap("日本語", 5) == ["日本", "語"]
  expect wrap("e\u{301}e\u{301}", 1) == ["e\u{301}", "e\u{301}"]
}
