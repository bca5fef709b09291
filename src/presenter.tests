import ./script

fn frame_after(keys: Str, size: (Int, Int) = (20, 8)) -> tui.Frame {
  played = talk.play(script.parse("[[size: 16x6]]\n# H\n[[- a]] [[dim: a]] [[+ - b]]\n# End"))
  var beat: Size = 0, session = ui.Session.new(size)
  session.send_keys(keys)
  session.render((edit provider) => with ui.View = edit provider { view(played, edit beat) })
}

fn rows_after(keys: Str) -> List<Text> {
  frame_after(keys).text().lines().map(row => "{row.trim_end()}")
}

fn label_after(keys: Str) -> Text { rows_after(keys)[7].trim() }

test "the slide is centered, with the latest cue in the corner" {
  expect rows_after("  ")
    == ["", "  H", "  ────────────────", "", "  • a", "", "  • b", "                ▶ 2"]
}

test "a dim phrase is drawn dim" {
  runs = frame_after("  ").runs()
  expect runs[4].any(run => run.text.contains("a") and run.style.dim)
  expect runs[6].any(run => run.text.contains("b") and not run.style.dim)
}

test "each key moves by one cue" {
  expect label_after(each(" ", "\r", "\x1b[C", "\x1b[B", "\x1b[6~")) == "▶ 1"
  expect label_after("  " + each("\x7f", "\x1b[D", "\x1b[A", "\x1b[5~")) == "▶ 1"
}

test "the talk stops at both ends" {
  expect label_after(each("", "\x1b[D", "  \x1b[H")) == "start"
  expect label_after(each("   ", "     ", "\x1b[F")) == "▶ 3"
}

test "a slide is shown whole or not at all" {
  expect frame_after("  ", (16, 6)).text().contains("• b")
  text = frame_after("  ", each((15, 6), (16, 5))).text()
  expect text.contains("16x6") and not text.contains("•")
}
