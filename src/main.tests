// Tests the commands themselves: printing, then presenting, and then the ways to go wrong. More
// scripts are in deck_examples.tests, read_examples.tests and refusals.tests.
import extra/tui
import server/scenarios { CommandResult, HostProcess, becomes_true, run_command, start_command }
import ./author { crowding_moves, write_talk }
import ./commands { expect_printed, warnings_for, with_talk }
import ./model
import ./printouts { passages_in, screens_in }

const bread = """
  [[size: 16x6]]
  # Bread
  You need [[- flour]], and then [[dim: flour]] [[+ - 水]].
  """

test "deck prints every screen" with scenarios {
  expected = """
    ┌─ start ────────────┐
    │  Bread             │
    │  ────────────────  │
    │                    │
    │                    │
    │                    │
    │                    │
    └────────────────────┘

    ┌─ ▶ 1 ──────────────┐
    │  Bread             │
    │  ────────────────  │
    │                    │
    │  • flour           │
    │                    │
    │                    │
    └────────────────────┘

    ┌─ ▶ 2 ──────────────┐
    │  Bread             │
    │  ────────────────  │
    │                    │
    │~ • flour           │
    │                    │
    │  • 水              │
    └────────────────────┘

    """
  expect_printed("deck", bread, expected)
}

test "read prints the reading copy" with scenarios {
  expected = """
            Bread
            ═════

            You need
    ▶ 1     flour, and then
    ▶ 2     水.

    """
  expect_printed("read", bread, expected)
}

fn terminal_of(process: HostProcess) -> tui.Frame {
  var pane = tui.Pane.new(80, 24, 0)
  _ = pane.push(process.terminal_output().bytes)
  pane.frame(0)
}

fn shows(process: HostProcess, text: Str) -> Bool {
  becomes_true(1s, () => terminal_of(process).text().contains(text))
}

test "present advances at a key, and ends at q or Ctrl-C" with scenarios {
  (key, exit_code) = each(("q", 0), ("\x03", 130))
  with_talk(bread, () => {
    process = start_command("present talk", has_terminal: true)
    expect shows(process, "Bread")
    process.type_text(" ")
    expect shows(process, "• flour")
    process.type_text(key)
    expect process.wait_for_exit(1s) == exit_code
  })
}

test "one press for each cue that read prints brings up each screen that deck prints" (seed: u64)
    with scenarios {
  author = write_talk(20, 12, crowding_moves(seed).first_items(20))
  warnings = warnings_for("talk", model.perform(author).warned_lines)
  with_talk(author.source, () => {
    (printed_deck, printed_copy) = (run_command("deck talk"), run_command("read talk"))
    expect printed_deck.stderr == warnings and printed_copy.stderr == warnings
    screens = screens_in(printed_deck.stdout, 20, 12)
    expect passages_in(printed_copy.stdout).size == screens.size

    process = start_command("present talk", has_terminal: true)
    for screen in screens {
      expect becomes_true(1s, () => terminal_of(process).runs() == screen.on_terminal(20, (80, 24)))
      process.type_text(" ")
    }

    process.type_text("q")
    expect process.wait_for_exit(1s) == 0
  })
}

test "present ends by the signal that stops it" with scenarios {
  with_talk(bread, () => {
    process = start_command("present talk", has_terminal: true)
    expect shows(process, "Bread")
    process.signal(:term)
    expect process.wait_for_exit(1s) == 143
  })
}

test "present needs a terminal" with scenarios {
  with_talk(bread, () => {
    ran = run_command("present talk")
    expect ran.exit_code == 3 and ran.stderr.starts_with("slides: can't use the terminal")
  })
}

test "a step without a cue is only a warning" with scenarios {
  with_talk("[[a]]\n[[show: a]]", () => {
    ran = run_command("deck talk")
    expect ran.exit_code == 0 and ran.stdout.contains("▶ 1") and not ran.stdout.contains("▶ 2")
    expect ran.stderr == warnings_for("talk", [2])
  })
}

test "a mistake is reported with its line, and nothing is printed" with scenarios {
  with_talk(bread, () => {
    expect run_command("deck -", input: "# A\n[[-- b]]") == CommandResult {
      exit_code: 1,
      stderr: "-:2: this point has no list item one level above it\n",
    }
  })
}

test "a missing file or a wrong command line exits with 2" with scenarios {
  with_talk(bread, () => {
    missing = CommandResult { exit_code: 2, stderr: "slides: \"x\": no such file or folder\n" }
    expect run_command("deck x") == missing and run_command("read x") == missing
    expect run_command("deck").exit_code == 2
    expect run_command("--help").stdout.contains("usage")
  })
}

test "only read takes --notes" with scenarios {
  command = each("deck", "present")
  with_talk(bread, () => {
    ran = run_command("{command} --notes talk")
    expect ran.exit_code == 2 and ran.stdout == "" and ran.stderr.contains("--notes")
  })
}

test "a reader that goes away ends the tool with 141" with scenarios {
  with_talk(bread, () => {
    process = start_command("deck talk")
    process.close_output()
    expect process.wait_for_exit(1m) == 141
  })
}
