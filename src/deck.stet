// Prints every screen of a talk as plain text, each in a box.
import unicode
import ./slide_size { SlideSize }
import ./talk { Screen, Talk }

// How a cue is written, wherever it appears.
pub fn cue_label(cue: Int) -> Text { "▶ {cue}" }

// A screen is labeled with the cue that brings it up.
pub fn screen_label(beat: Int) -> Text {
  if beat == 0 { "start" } else { cue_label(beat) }
}

pub fn format(played: Talk) -> Text {
  var text = ""
  for at, beat in played.beats {
    if at > 0 { text.add("\n") }
    text.add(boxed(screen_label(at), beat.screen, played.size))
  }

  text
}

// Plain text can't be dim, so a dim line has a ~ in the margin, where it doesn't move the words.
fn boxed(label: Str, screen: Screen, size: SlideSize) -> Text {
  inner_columns = size.columns + 4
  var text = "┌{unicode.pad_end("─ {label} ", inner_columns, '─')}┐\n"
  for line in screen.lines {
    margin = if line.is_dim { "~" } else { " " }
    text.add("│{margin} {unicode.pad_end(line.text, size.columns)}  │\n")
  }

  text.add("│{" ".repeat(inner_columns)}│\n".repeat(size.rows - screen.lines.size))
  text.add("└{"─".repeat(inner_columns)}┘\n")
  text
}
