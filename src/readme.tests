// Checks that the examples in README.md run as they're shown.
import server/scenarios { run_command }
import ./commands { expect_printed, with_talk }

const readme: [u8] = embed "../README.md"
const first_talk: [u8] = embed "../examples/first.txt"

// Returns the text of the first fenced block that has these words in it.
fn block_with(words: Str) -> Text {
  pieces = readme.utf8_lossy().split_text("```\n").map(piece => "{piece}")
  for at in 1..pieces.size by 2 {
    if pieces[at].contains(words) { return pieces[at] }
  }

  panic("README.md has no such block")
}

test "the first talk has the copy and the last screen that are shown for it" with scenarios {
  source = block_with("# What goes in")
  expect source.bytes == first_talk
  expect_printed("read", source, block_with("▶ 1     flour"))
  with_talk(source, () => {
    expect run_command("deck talk").stdout.ends_with(block_with("┌─"))
  })
}

test "the talk with two choices has the notes that are shown for it" with scenarios {
  expect_printed("read --notes", block_with("# Choices"), block_with("  put   Close Mondays"))
}
