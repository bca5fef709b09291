// Prints the talk for the speaker to read, with each cue in the margin. Her own words are always
// indented, so nothing that she writes can be taken for a cue or a note.
import unicode
import ./deck
import ./talk { Beat, Talk }
import ./wrapping { wrap }

const margin_columns = 8
const text_columns = 64

data Row { cue: Int?, text: Text }

pub fn format(played: Talk, with_notes: Bool = false) -> Text {
  var page = ""
  for row in rows_of(played.beats) {
    if with_notes and row.cue is some(cue) { page.add(format_notes(played.beats[cue])) }
    label = if row.cue is some(cue) { "{deck.cue_label(cue)} " } else { "" }
    page.add(format_row(label, row.text))
  }

  // These are added last, or they'd keep blank rows at the top that the plain copy doesn't have.
  opening_notes = if with_notes { format_notes(played.beats[0]) } else { "" }
  "{opening_notes}{page.trim_chars("\n")}\n"
}

fn format_row(label: Str, text: Str) -> Text {
  "{(unicode.pad_end(label, margin_columns) + text).trim_end()}\n"
}

fn format_notes(beat: Beat) -> Text {
  var rows = ""
  for note in beat.notes {
    for at, text in wrap(note.phrase, text_columns) {
      rows.add(format_row(if at == 0 { "  {note.verb}" } else { "  …" }, text))
    }
  }

  rows
}

fn rows_of(beats: [Beat]) -> List<Row> {
  require beats.size > 0

  // There's one cue for every beat but the first, numbered in order from 1.
  claim result.filter_map(row => row.cue) == range_list(1, beats.size)

  var rows = List<Row>()
  for at, beat in beats {
    invariant rows.filter_map(row => row.cue) == range_list(1, max(at, 1))

    texts = passage(beat)
    rows.push(Row { cue: if at > 0 { at } else { none }, text: texts[0] })
    for text in texts[1..] {
      invariant rows.filter_map(row => row.cue) == range_list(1, at + 1)

      rows.push(Row { cue: none, text })
    }
  }

  rows
}

// Returns what's read during a beat. The first row goes beside the cue, and is blank if the cue
// ends its paragraph.
fn passage(beat: Beat) -> List<Text> {
  var rows = List<Text>()
  if beat.heading is some(heading) and not heading.is_empty() {
    rows = wrap(heading, text_columns)
    width = rows.map(row => unicode.display_width(row)).max() else panic("a heading has a row")
    rows.extend(["═".repeat(width), ""])
  }

  for at, paragraph in beat.speech.split('\n').list() {
    if at > 0 and (rows.size == 1 or rows.last() != "") { rows.push("") }
    rows.append(wrap(paragraph, text_columns))
    if rows.is_empty() { rows.push("") }
  }

  rows
}
