import ./author { crowding_moves, write_talk }
import ./jumbles { Scrap, Setting, jumble }
import ./mistake { Mistake }
import ./printouts { read_deck }
import ./script

fn frame_after(keys: Str, size: (Int, Int) = (20, 8)) -> tui.Frame {
  played = talk.play(script.parse("[[size: 16x6]]\n# H\n[[- a]] [[dim: a]] [[+ - b]]\n# End"))
  var beat: Size = 0, session = ui.Session.new(size)
  session.send_keys(keys)
  session.render((edit provider) => with ui.View = edit provider { view(played, edit beat) })
}

fn rows_after(keys: Str) -> List<Text> {
  frame_after(keys).text().lines().map(row => "{row.trim_end()}")
}

fn label_after(keys: Str) -> Text { rows_after(keys)[7].trim() }

test "the slide is centered, with the latest cue in the corner" {
  expect rows_after("  ")
    == ["", "  H", "  ────────────────", "", "  • a", "", "  • b", "                ▶ 2"]
}

test "a dim phrase is drawn dim" {
  runs = frame_after("  ").runs()
  expect runs[4].any(run => run.text.contains("a") and run.style.dim)
  expect runs[6].any(run => run.text.contains("b") and not run.style.dim)
}

test "each key moves by one cue" {
  expect label_after(each(" ", "\r", "\x1b[C", "\x1b[B", "\x1b[6~")) == "▶ 1"
  expect label_after("  " + each("\x7f", "\x1b[D", "\x1b[A", "\x1b[5~")) == "▶ 1"
}

test "the talk stops at both ends" {
  expect label_after(each("", "\x1b[D", "  \x1b[H")) == "start"
  expect label_after(each("   ", "     ", "\x1b[F")) == "▶ 3"
}

test "a slide is shown whole or not at all" {
  expect frame_after("  ", (16, 6)).text().contains("• b")
  text = frame_after("  ", each((15, 6), (16, 5))).text()
  expect text.contains("16x6") and not text.contains("•")
}

table Press | bytes: Str | cues: Int {
  space     | " "        | 1
  enter     | "\r"       | 1
  right     | "\x1b[C"   | 1
  down      | "\x1b[B"   | 1
  page_down | "\x1b[6~"  | 1
  backspace | "\x7f"     | -1
  left      | "\x1b[D"   | -1
  up        | "\x1b[A"   | -1
  page_up   | "\x1b[5~"  | -1
  home      | "\x1b[H"   | -1000
  end       | "\x1b[F"   | 1000
  letter    | "x"        | 0
}

// The columns and rows that the terminal has beyond the slide's. It may have too few.
type Spare = Int where -1 <= it <= 3
type Event = press(Press) | resize(columns: Spare, rows: Spare)

test "after any keys and resizes, the terminal shows the deck's screen for that cue" (
  seed: u64,
  events: List<Event>,
) {
  source = write_talk(20, 12, crowding_moves(seed)).source
  played = talk.play(script.parse(source))
  screens = read_deck(source, 20, 12)
  var size = (20, 13), session = ui.Session.new(size), beat: Size = 0, cue = 0

  // She goes through the whole talk first.
  for event in List.filled(screens.size, Event.press(:space)) + events {
    frame =
      session.render((edit provider) => with ui.View = edit provider { view(played, edit beat) })
    if size.0 < 20 or size.1 < 12 {
      expect frame.text().words().list().join(" ")
        == "Enlarge the terminal to 20x12, or press q to quit."
    } else {
      expect frame.runs() == screens[cue].on_terminal(20, size)
    }

    match event {
      :press(key) => {
        session.send_keys(key.bytes)
        cue = (cue + key.cues).clamp(0, screens.size - 1)
      }
      :resize(columns, rows) => {
        size = (20 + columns, 12 + rows)
        session.resize(size)
      }
    }
  }
}

// A terminal leaves out what has no width, so this compares the characters that have some.
fn visible(row: Str) -> List<Char> {
  row.chars.filter(c => c != ' ' and unicode.display_width("{c}") > 0)
}

test "no jumble is cut off on a terminal that's just the size of its slides" (picks: List<Scrap>) {
  source = jumble(picks, each(Setting.all))
  played = talk.play(script.parse(source)) catch Mistake(_) { return }
  for cue, screen in read_deck(source, 16, 6) {
    var frame = tui.Frame.new((16, 6))
    paint(edit frame, played, cue)
    drawn = frame.runs().map(runs => visible(runs.map(run => run.text).join("")))
    expect drawn == screen.rows.map(row => visible(row.trim_prefix("~")))
  }
}
