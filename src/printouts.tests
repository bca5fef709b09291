// Reads the printed slides and the printed reading copy, as a speaker would, and says what a
// terminal has to show to agree with them.
import unicode
import extra/tui
import ./author { is_phrase_word }
import ./deck
import ./reading_copy
import ./script
import ./talk

// A printed screen: its label, and its rows without the box. `places` has the row and column of
// each word of a generated phrase. Other words are left out, since one such as a bullet can be in
// several places, and then seems to move.
pub data Shown { label: Text, rows: List<Text> = [], places: Map<Text, (Int, Int)> = Map() }

pub fn read_deck(source: Str, columns: Int, rows: Int) -> List<Shown> {
  screens_in(deck.format(talk.play(script.parse(source))), columns, rows)
}

pub fn screens_in(printed: Str, columns: Int, rows: Int) -> List<Shown> {
  var screens = List<Shown>()
  for box in printed.split_text("\n\n") {
    lines = box.lines()
    expect lines.size == rows + 2 and lines.all(line => unicode.display_width(line) == columns + 6)
    var screen = Shown { label: lines[0].trim_prefix("┌─ ").cut_text(" ─").0 }
    for row, line in lines[1..rows + 1] {
      screen.rows.push(line.trim_prefix("│").trim_suffix("│").trim_end())
      for word in line.words() {
        (before, _) = line.cut_text(word)
        if is_phrase_word(word) { screen.places[word] = (row, before.char_count()) }
      }
    }

    screens.push(screen)
  }

  screens
}

pub fn read_copy(source: Str) -> List<List<Text>> {
  passages_in(reading_copy.format(talk.play(script.parse(source))))
}

// Returns the words that are read at the start, and then after each cue.
pub fn passages_in(printed: Str) -> List<List<Text>> {
  var passages: List<List<Text>> = [[]]
  for line in printed.lines() {
    words = line.words().map(word => "{word}")
    has_cue = line.starts_with("▶")
    if has_cue {
      expect words[1] == "{passages.size}"
      passages.push([])
    }

    for word in words[if has_cue { 2 } else { 0 }..] {
      if not word.starts_with("═") { passages[passages.size - 1].push(word) }
    }
  }

  passages
}

const note_margins = ["  put   ", "  dim   ", "  hide  ", "  show  ", "  only  "]

// Returns the notes at the top, and then those directly above each cue, with their rows joined up.
// Taking them out has to leave exactly the plain copy.
pub fn read_notes(source: Str) -> List<List<Text>> {
  played = talk.play(script.parse(source))
  var notes: List<List<Text>> = [[]], waiting = List<Text>(), rest = List<Text>()
  for line in reading_copy.format(played, with_notes: true).split('\n') {
    if line.strip_prefix("  …     ") is some(more) {
      waiting[waiting.size - 1].add(" {more}")
    } else if note_margins.any(margin => line.starts_with(margin)) {
      waiting.push(line.words().list().join(" "))
    } else {
      if line.starts_with("▶") {
        notes.push([])
      } else {
        expect waiting.is_empty() or rest.is_empty()
      }

      notes[notes.size - 1].append(replace(edit waiting, []))
      rest.push(line)
    }
  }

  expect rest.join("\n") == reading_copy.format(played)
  notes
}

// Returns the heading with the rule under it, if the screen has those.
pub fn Shown.header(self) -> List<Text>? {
  copy @rows[..=try @rows.find_where(row => row.contains("─"))]
}

// Returns what a terminal of this size shows for the screen: the slide in the middle, with its
// heading bold and its `~` rows dim, and its label in the corner if there's a row to spare.
pub fn Shown.on_terminal(self, slide_columns: Int, size: (Int, Int)) -> List<List<tui.Run>> {
  (columns, rows) = size
  heading_rows = @rows.find_where(row => row.contains("─"))
    else if @is_title() { @rows.size } else { 0 }
  var frame = tui.Frame.new(size)
  for at, row in @rows {
    if row.is_empty() { continue }
    style = tui.Style { bold: at < heading_rows, dim: row.starts_with("~") }
    frame.put((columns - slide_columns) / 2, (rows - @rows.size) / 2 + at, row[2..], style)
  }

  if rows > @rows.size {
    frame.put(columns - 1 - @label.char_count(), rows - 1, @label, tui.Style { dim: true })
  }

  frame.runs()
}

// Every word of a generated heading begins with H.
fn Shown.is_title(self) -> Bool { @rows.any(row => row.trim().starts_with("H")) }
