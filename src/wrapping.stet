// Breaks text into rows of a given width on the screen.
import unicode

// What a text says, whatever its spacing and line breaks.
pub spec fn ink(text: [u8]) -> [u8] { text.filter(byte => not byte.is_space()) }

pub spec fn ink_of_all(texts: [Text]) -> [u8] { texts.flat_map(text => ink(text)) }

// Rows end between words. A word that's wider than a row, such as a URL or a sentence of Chinese,
// is split between its characters, but not inside a number that fits on a row. Only a row of one
// character can be wider than `columns`.
pub fn wrap(text: Str, columns: Int) -> List<Text> {
  // Nothing is lost, added or put out of order.
  claim ink_of_all(result) == ink(text)

  proof words_have_all_ink(text)
  var filler = Filler { columns }
  for word in text.words() {
    invariant ink_of_all(filler.rows) + _rest.remaining().flat_map(each => ink(each)) == ink(text)

    width = unicode.display_width(word)
    if not filler.rows.is_empty() and filler.used + 1 + width <= columns {
      filler.add(" {word}", 1 + width)
    } else {
      filler.start_row()
      filler.add_splitting(word)
    }
  }

  filler.rows
}

// The rows so far, the last of which has `used` of its columns.
type Filler { columns: Int, rows: List<Text> = [], used: Int = 0 }

// Adds a word a character at a time, and goes on to another row wherever one is full.
fn Filler.add_splitting(edit self, word: Str) {
  require not @rows.is_empty()
  claim ink_of_all(@rows) == ink_of_all(old @rows) + ink(word)

  // A `for` loop wouldn't tell the proof that it stops only at the end of the word.
  var characters = unicode.graphemes(word), number_end = 0
  while not characters.rest.is_empty() {
    invariant not @rows.is_empty()
      and ink_of_all(@rows) + ink(characters.rest) == ink_of_all(old @rows) + ink(word)

    at = word.size - characters.rest.size
    character = characters.next() else panic("some text is left")
    if at >= number_end and is_digit(character) {
      number_end = at + @make_room_for_number(word[at..])
    }

    width = unicode.display_width(character)
    @make_room(width)
    @add(character, width)
  }
}

// Makes room for all of the number that `text` begins with, if any row has that much. Returns the
// number's size in bytes.
fn Filler.make_room_for_number(edit self, text: Str) -> Size {
  claim @rows.size >= old @rows.size and ink_of_all(@rows) == ink_of_all(old @rows)

  number = number_at_start(text)
  width = unicode.display_width(number)
  if width <= @columns { @make_room(width) }
  number.size
}

fn Filler.make_room(edit self, width: Int) {
  claim @rows.size >= old @rows.size and ink_of_all(@rows) == ink_of_all(old @rows)

  if @used > 0 and @used + width > @columns { @start_row() }
}

fn Filler.start_row(edit self) {
  @rows.push("")
  @used = 0
}

fn Filler.add(edit self, text: Str, width: Int) {
  require not @rows.is_empty()
  claim @rows.size == old @rows.size and ink_of_all(@rows) == ink_of_all(old @rows) + ink(text)

  spec earlier = @rows[..@rows.size - 1]
  prove @rows == earlier + [@rows[@rows.size - 1]]
  @rows[@rows.size - 1].add(text)
  prove @rows == earlier + [@rows[@rows.size - 1]]
  @used += width
}

fn is_digit(character: Str) -> Bool { character.chars.any(unicode.is_digit) }

// A number is a run of digits, with any . or , that stands between two of them. What has no width
// doesn't end one. The text begins with a digit.
fn number_at_start(text: Str) -> Str {
  var end = 0, seen = 0, follows_digit = false
  for character in unicode.graphemes(text) {
    seen += character.size
    if is_digit(character) {
      (end, follows_digit) = (seen, true)
    } else if follows_digit and character is "." | "," {
      follows_digit = false
    } else if unicode.display_width(character) > 0 {
      break
    }
  }

  text[..end]
}

proof fn words_have_all_ink(text: [u8]) {
  claim text.word_list().flat_map(word => ink(word)) == ink(text)
  decreases text.size

  start = text.word_start(0)
  prove ink(text[..start]).size == 0
  if start < text.size {
    end = text.word_end(start + 1)
    words_have_all_ink(text[end..])
  }
}
