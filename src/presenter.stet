// Shows a talk on the whole terminal, one beat for each press of a key.
import screen_io { ScreenIo }
import terminal
import unicode
import extra/term_ui as ui
import extra/tui
import ./deck
import ./talk { Line, Talk }

// How long the program has to finish after a signal such as SIGTERM.
const time_to_stop = 5s

pub fn present(played: Talk) -> ui.Ending {
  var beat: Size = 0
  (ending, received) = terminal.full_screen(time_to_stop, screen => with ScreenIo = screen.io() {
    ui.run(edit beat, (edit draft, edit provider) => with ui.View = edit provider {
      view(played, edit draft)
    })
  })

  if received is some(signal) { Signals.exit_with_signal(signal) }
  ending
}

fn view(played: Talk, edit beat: Size) {
  last: Size = played.beats.size - 1

  // A remote clicker sends Page Down and Page Up.
  for key in [tui.Key.char(' '), :enter, :right, :down, :page_down] {
    if ui.is_pressed(key) and beat < last { beat += 1 }
  }

  for key in [tui.Key.backspace, :left, :up, :page_up] {
    if ui.is_pressed(key) and beat > 0 { beat -= 1 }
  }

  if ui.is_pressed(:home) { beat = 0 }
  if ui.is_pressed(:end) { beat = last }
  if ui.is_pressed(:char('q')) { ui.quit() }

  size = played.size
  ui.with_size((columns, rows) => {
    // Drawing only some of a slide could cut off a phrase without her noticing.
    if columns < size.columns or rows < size.rows {
      ui.text("Enlarge the terminal to {size.columns}x{size.rows}, or press q to quit.")
    } else {
      ui.canvas((edit frame) => paint(edit frame, played, beat))
    }
  })
}

// The slide's place depends only on the two sizes, so it's the same for every beat.
fn paint(edit frame: tui.Frame, played: Talk, beat: Size) {
  left = (frame.columns - played.size.columns) / 2
  top = (frame.rows - played.size.rows) / 2
  for row, line in played.beats[beat].screen.lines {
    frame.put(left, top + row, line.text, style_of(line))
  }

  // The latest cue lets her check that she's in step with her copy.
  if frame.rows > played.size.rows {
    label = deck.screen_label(beat)
    frame.put(frame.columns - unicode.display_width(label) - 1, frame.rows - 1, label, tui.Style {
      dim: true,
    })
  }
}

fn style_of(line: Line) -> tui.Style { tui.Style { bold: line.role is :heading, dim: line.is_dim } }
