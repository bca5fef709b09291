// These tests run the real main on a simulated machine.
import extra/tui
import server/scenarios { CommandResult, HostProcess, becomes_true, run_command, start_command }
import ./author { crowding_moves, write_talk }
import ./commands { expect_printed, warnings_for, with_talk }
import ./helpers { england, scotland }
import ./model
import ./printouts { passages_in, screens_in }

const bread = """
  [[size: 16x6]]
  # Bread
  You need [[- flour]], and then [[dim: flour]] [[+ - 水]].
  """

test "deck prints every screen" with scenarios {
  expected = """
    ┌─ start ────────────┐
    │  Bread             │
    │  ────────────────  │
    │                    │
    │                    │
    │                    │
    │                    │
    └────────────────────┘

    ┌─ ▶ 1 ──────────────┐
    │  Bread             │
    │  ────────────────  │
    │                    │
    │  • flour           │
    │                    │
    │                    │
    └────────────────────┘

    ┌─ ▶ 2 ──────────────┐
    │  Bread             │
    │  ────────────────  │
    │                    │
    │~ • flour           │
    │                    │
    │  • 水              │
    └────────────────────┘

    """
  expect_printed("deck", bread, expected)
}

test "read prints the reading copy" with scenarios {
  expected = """
            Bread
            ═════

            You need
    ▶ 1     flour, and then
    ▶ 2     水.

    """
  expect_printed("read", bread, expected)
}

fn terminal_of(process: HostProcess) -> tui.Frame {
  var pane = tui.Pane.new(80, 24, 0)
  _ = pane.push(process.terminal_output().bytes)
  pane.frame(0)
}

fn shows(process: HostProcess, text: Str) -> Bool {
  becomes_true(1s, () => terminal_of(process).text().contains(text))
}

test "present advances at a key, and ends at q or Ctrl-C" with scenarios {
  (key, exit_code) = each(("q", 0), ("\x03", 130))
  with_talk(bread, () => {
    process = start_command("present talk", has_terminal: true)
    expect shows(process, "Bread")
    process.type_text(" ")
    expect shows(process, "• flour")
    process.type_text(key)
    expect process.wait_for_exit(1s) == exit_code
  })
}

test "one press for each cue that read prints brings up each screen that deck prints" (seed: u64)
    with scenarios {
  author = write_talk(20, 12, crowding_moves(seed).first_items(20))
  warnings = warnings_for("talk", model.perform(author).warned_lines)
  with_talk(author.source, () => {
    (printed_deck, printed_copy) = (run_command("deck talk"), run_command("read talk"))
    expect printed_deck.stderr == warnings and printed_copy.stderr == warnings
    screens = screens_in(printed_deck.stdout, 20, 12)
    expect passages_in(printed_copy.stdout).size == screens.size

    process = start_command("present talk", has_terminal: true)
    for screen in screens {
      expect becomes_true(1s, () => terminal_of(process).runs() == screen.on_terminal(20, (80, 24)))
      process.type_text(" ")
    }

    process.type_text("q")
    expect process.wait_for_exit(1s) == 0
  })
}

test "present ends by the signal that stops it" with scenarios {
  with_talk(bread, () => {
    process = start_command("present talk", has_terminal: true)
    expect shows(process, "Bread")
    process.signal(:term)
    expect process.wait_for_exit(1s) == 143
  })
}

test "present needs a terminal" with scenarios {
  with_talk(bread, () => {
    ran = run_command("present talk")
    expect ran.exit_code == 3 and ran.stderr.starts_with("slides: can't use the terminal")
  })
}

test "a mistake is reported with its line, and nothing is printed" with scenarios {
  with_talk(bread, () => {
    expect run_command("deck -", input: "# A\n[[-- b]]") == CommandResult {
      exit_code: 1,
      stderr: "-:2: this point has no list item one level above it\n",
    }
  })
}

test "words that a backslash keeps as text are said without it" with scenarios {
  source = """
    # Tonight
    The bill says [[Show\\: Hamlet]], and I ran it with [[\\--verbose]].
    \\#baking is our tag. [[Write drunk]] [[+ \\— Nobody]]

    """
  expected = """
            Tonight
            ═══════

            The bill says
    ▶ 1     Show: Hamlet, and I ran it with
    ▶ 2     --verbose. #baking is our tag.
    ▶ 3     Write drunk — Nobody

    """
  expect_printed("read", source, expected)
  with_talk(source, () => {
    shown = run_command("deck talk").stdout
    expect ["│  Show: Hamlet ", "│  --verbose ", "│  — Nobody "].all(row => shown.contains(row))
  })
}

test "words that only begin a little like markup need no backslash" with scenarios {
  source = """
    [[size: 24x12]]
    # Tonight
    [[+ -5 degrees]] outside, [[+ -$61,000]] in the bank, and our
    #1 problem is [[+ Showtime: 8]] for [[+ - Show: Hamlet]].

    """
  expected = """
    ┌─ start ────────────────────┐
    │  Tonight                   │
    │  ────────────────────────  │
    │                            │
    │  -5 degrees                │
    │                            │
    │  -$61,000                  │
    │                            │
    │  Showtime: 8               │
    │                            │
    │  • Show: Hamlet            │
    │                            │
    │                            │
    └────────────────────────────┘

    """
  expect_printed("deck", source, expected)
}

test "three choices can be listed and then returned to, in words that aren't said" with scenarios {
  source = """
    [[size: 24x9]]
    # Choices
    We could [[put: - Close Mondays]] lock up one day a week, or [[- share a van]].
    Take the first [[under: Mondays]]. It [[put: -- saves $61,000]] saves a lot.
    [[dim: Mondays]] [[under: van]] [[+ put: -- saves $55,000]] The van saves less,
    but [[-- hurts nobody]].

    """
  reading = """
            Choices
            ═══════

            We could
    ▶ 1     lock up one day a week, or
    ▶ 2     share a van. Take the first. It
    ▶ 3     saves a lot.
    ▶ 4     The van saves less, but
    ▶ 5     hurts nobody.

    """
  screens = """
    ┌─ start ────────────────────┐
    │  Choices                   │
    │  ────────────────────────  │
    │                            │
    │                            │
    │                            │
    │                            │
    │                            │
    │                            │
    │                            │
    └────────────────────────────┘

    ┌─ ▶ 1 ──────────────────────┐
    │  Choices                   │
    │  ────────────────────────  │
    │                            │
    │  • Close Mondays           │
    │                            │
    │                            │
    │                            │
    │                            │
    │                            │
    └────────────────────────────┘

    ┌─ ▶ 2 ──────────────────────┐
    │  Choices                   │
    │  ────────────────────────  │
    │                            │
    │  • Close Mondays           │
    │                            │
    │                            │
    │  • share a van             │
    │                            │
    │                            │
    └────────────────────────────┘

    ┌─ ▶ 3 ──────────────────────┐
    │  Choices                   │
    │  ────────────────────────  │
    │                            │
    │  • Close Mondays           │
    │    – saves $61,000         │
    │                            │
    │  • share a van             │
    │                            │
    │                            │
    └────────────────────────────┘

    ┌─ ▶ 4 ──────────────────────┐
    │  Choices                   │
    │  ────────────────────────  │
    │                            │
    │~ • Close Mondays           │
    │~   – saves $61,000         │
    │                            │
    │  • share a van             │
    │    – saves $55,000         │
    │                            │
    └────────────────────────────┘

    ┌─ ▶ 5 ──────────────────────┐
    │  Choices                   │
    │  ────────────────────────  │
    │                            │
    │~ • Close Mondays           │
    │~   – saves $61,000         │
    │                            │
    │  • share a van             │
    │    – saves $55,000         │
    │    – hurts nobody          │
    └────────────────────────────┘

    """
  expect_printed("read", source, reading)
  expect_printed("deck", source, screens)
}

test "later points have their rows waiting, and show: doesn't bring them up" with scenarios {
  source = """
    [[size: 20x12]]
    # Flour
    [[+ - wheat]] [[+ -- white]] [[+ -- brown]] [[+ - rye]]
    [[hide: wheat]] Not yet. [[show: wheat]] Back to it.
    [[under: white]] [[--- strong]] and [[+ -- spelt]], and last [[+ - oats]].

    """
  expected = """
    ┌─ start ────────────────┐
    │  Flour                 │
    │  ────────────────────  │
    │                        │
    │  • wheat               │
    │    – white             │
    │                        │
    │    – brown             │
    │                        │
    │                        │
    │  • rye                 │
    │                        │
    │                        │
    └────────────────────────┘

    ┌─ ▶ 1 ──────────────────┐
    │  Flour                 │
    │  ────────────────────  │
    │                        │
    │                        │
    │                        │
    │                        │
    │                        │
    │                        │
    │                        │
    │  • rye                 │
    │                        │
    │                        │
    └────────────────────────┘

    ┌─ ▶ 2 ──────────────────┐
    │  Flour                 │
    │  ────────────────────  │
    │                        │
    │  • wheat               │
    │    – white             │
    │                        │
    │    – brown             │
    │                        │
    │                        │
    │  • rye                 │
    │                        │
    │                        │
    └────────────────────────┘

    ┌─ ▶ 3 ──────────────────┐
    │  Flour                 │
    │  ────────────────────  │
    │                        │
    │  • wheat               │
    │    – white             │
    │      · strong          │
    │    – brown             │
    │    – spelt             │
    │                        │
    │  • rye                 │
    │                        │
    │  • oats                │
    └────────────────────────┘

    """
  expect_printed("deck", source, expected)
}

test "going back turns to an earlier part, which is as it was left" with scenarios {
  source = """
    [[size: 20x6]]
    # Plan
    [[+ - mix]] and [[- bake]] [[+ -- hot]].
    [[dim: mix]] [[+ dim: hot]] First, [[under: mix]] [[-- flour]] and [[+ -- water]].
    Then [[under: bake]] [[-- an hour]].

    """
  expected = """
    ┌─ start ────────────────┐
    │  Plan                  │
    │  ──────────────── 1/2  │
    │                        │
    │  • mix                 │
    │                        │
    │                        │
    └────────────────────────┘

    ┌─ ▶ 1 ──────────────────┐
    │  Plan                  │
    │  ──────────────── 2/2  │
    │                        │
    │  • bake                │
    │    – hot               │
    │                        │
    └────────────────────────┘

    ┌─ ▶ 2 ──────────────────┐
    │  Plan                  │
    │  ──────────────── 2/2  │
    │                        │
    │  • bake                │
    │~   – hot               │
    │                        │
    └────────────────────────┘

    ┌─ ▶ 3 ──────────────────┐
    │  Plan                  │
    │  ──────────────── 1/2  │
    │                        │
    │~ • mix                 │
    │    – flour             │
    │    – water             │
    └────────────────────────┘

    ┌─ ▶ 4 ──────────────────┐
    │  Plan                  │
    │  ──────────────── 2/2  │
    │                        │
    │  • bake                │
    │~   – hot               │
    │    – an hour           │
    └────────────────────────┘

    """
  expect_printed("deck", source, expected)
}

test "read --notes says what each cue does" with scenarios {
  source = """
    # Choices
    [[+ put: Three ways to save eight percent, none of which the staff or the readers will like]]
    We could [[put: - Close Mondays]] lock up one day a week, or [[- share a van]].
    [[dim: MONDAYS]] [[+ under: van]] [[+ put: -- saves $55,000]] I like the van.
    [[dim: Mondays]] I really do. So not the first [[hide: Mondays]].

    # Vote
    [[+ put: Put\\: yes]] Please.

    """
  expected = """
      put   Three ways to save eight percent, none of which the staff or the
      …     readers will like
            Choices
            ═══════

            We could
      put   Close Mondays
    ▶ 1     lock up one day a week, or
    ▶ 2     share a van.
      dim   Close Mondays
      put   saves $55,000
    ▶ 3     I like the van. I really do. So not the first.
      hide  Close Mondays
    ▶ 4

      put   Put: yes
    ▶ 5     Vote
            ════

            Please.

    """
  expect_printed("read --notes", source, expected, warned_lines: [5])
}

test "only read takes --notes" with scenarios {
  command = each("deck", "present")
  with_talk(bread, () => {
    ran = run_command("{command} --notes talk")
    expect ran.exit_code == 2 and ran.stdout == "" and ran.stderr.contains("--notes")
  })
}

test "only: leaves one item with its points, and show: brings another back" with scenarios {
  source = """
    [[size: 24x10]]
    # Choices
    We could [[- close Mondays]], [[+ - share a van]], which [[+ -- saves most]],
    or [[+ - buy less]]. [[dim: van]] Now think again.
    [[only: van]] This is the one. [[show: buy]] This comes second.

    """
  expected = """
    ┌─ start ────────────────────┐
    │  Choices                   │
    │  ────────────────────────  │
    │                            │
    │                            │
    │                            │
    │                            │
    │                            │
    │                            │
    │                            │
    │                            │
    └────────────────────────────┘

    ┌─ ▶ 1 ──────────────────────┐
    │  Choices                   │
    │  ────────────────────────  │
    │                            │
    │  • close Mondays           │
    │                            │
    │  • share a van             │
    │    – saves most            │
    │                            │
    │  • buy less                │
    │                            │
    └────────────────────────────┘

    ┌─ ▶ 2 ──────────────────────┐
    │  Choices                   │
    │  ────────────────────────  │
    │                            │
    │  • close Mondays           │
    │                            │
    │~ • share a van             │
    │~   – saves most            │
    │                            │
    │  • buy less                │
    │                            │
    └────────────────────────────┘

    ┌─ ▶ 3 ──────────────────────┐
    │  Choices                   │
    │  ────────────────────────  │
    │                            │
    │                            │
    │                            │
    │  • share a van             │
    │    – saves most            │
    │                            │
    │                            │
    │                            │
    └────────────────────────────┘

    ┌─ ▶ 4 ──────────────────────┐
    │  Choices                   │
    │  ────────────────────────  │
    │                            │
    │                            │
    │                            │
    │  • share a van             │
    │    – saves most            │
    │                            │
    │  • buy less                │
    │                            │
    └────────────────────────────┘

    """
  expect_printed("deck", source, expected)
}

test "only: isn't said, and has one note" with scenarios {
  source = """
    # Choices
    We could [[- close on Mondays]] or [[- share a van]].
    I've made up my mind [[only: van]]. It's the van.

    [[only: MONDAYS]] [[+ put: Not this]] And never the other.

    """
  expected = """
            Choices
            ═══════

            We could
    ▶ 1     close on Mondays or
    ▶ 2     share a van. I've made up my mind.
      only  share a van
    ▶ 3     It's the van.

      only  close on Mondays
      put   Not this
    ▶ 4     And never the other.

    """
  expect_printed("read --notes", source, expected)
}

test "only: turns back to its part, and later phrases appear as usual" with scenarios {
  source = """
    [[size: 20x6]]
    # Flours
    [[- white]] [[+ - rye]] [[- spelt]]
    [[only: rye]] My favorite. And [[- barley]] is new to me.

    """
  expected = """
    ┌─ start ────────────────┐
    │  Flours                │
    │  ──────────────── 1/2  │
    │                        │
    │                        │
    │                        │
    │                        │
    └────────────────────────┘

    ┌─ ▶ 1 ──────────────────┐
    │  Flours                │
    │  ──────────────── 1/2  │
    │                        │
    │  • white               │
    │                        │
    │  • rye                 │
    └────────────────────────┘

    ┌─ ▶ 2 ──────────────────┐
    │  Flours                │
    │  ──────────────── 2/2  │
    │                        │
    │  • spelt               │
    │                        │
    │                        │
    └────────────────────────┘

    ┌─ ▶ 3 ──────────────────┐
    │  Flours                │
    │  ──────────────── 1/2  │
    │                        │
    │                        │
    │                        │
    │  • rye                 │
    └────────────────────────┘

    ┌─ ▶ 4 ──────────────────┐
    │  Flours                │
    │  ──────────────── 2/2  │
    │                        │
    │                        │
    │                        │
    │  • barley              │
    └────────────────────────┘

    """
  expect_printed("deck", source, expected)
}

test "an only: that changes nothing has a warning, and no cue or note" with scenarios {
  source = """
    # Flours
    [[- white]] and [[- rye]]. [[hide: white]] That leaves one.
    [[only: rye]] So use it, or else [[- spelt]].

    """
  expected = """
            Flours
            ══════

    ▶ 1     white and
    ▶ 2     rye.
      hide  white
    ▶ 3     That leaves one. So use it, or else
    ▶ 4     spelt.

    """
  expect_printed("read --notes", source, expected, warned_lines: [3])
}

test "words that only begin like only: are plain" with scenarios {
  source = """
    # Sale
    [[Only 3 left]], and [[only\\: today]]. [[- only: cash]] please.

    """
  expected = """
            Sale
            ════

    ▶ 1     Only 3 left, and
    ▶ 2     only: today.
    ▶ 3     only: cash please.

    """
  expect_printed("read", source, expected)
}

test "a step with an only: can dim one of its points, and show a second phrase" with scenarios {
  source = """
    [[size: 20x9]]
    # Choices
    [[+ - close Mondays]] [[+ - share a van]] [[+ -- saves most]] [[+ - buy less]]
    Two are left. [[only: van]] [[+ dim: saves]] [[+ show: buy less]] Choose.

    """
  expected = """
    ┌─ start ────────────────┐
    │  Choices               │
    │  ────────────────────  │
    │                        │
    │  • close Mondays       │
    │                        │
    │  • share a van         │
    │    – saves most        │
    │                        │
    │  • buy less            │
    └────────────────────────┘

    ┌─ ▶ 1 ──────────────────┐
    │  Choices               │
    │  ────────────────────  │
    │                        │
    │                        │
    │                        │
    │  • share a van         │
    │~   – saves most        │
    │                        │
    │  • buy less            │
    └────────────────────────┘

    """
  expect_printed("deck", source, expected)
}

test "a name finds its own phrase, in Turkish, in German and by its flag" with scenarios {
  source = """
    # Ticaret
    [[- İhracat]] ve [[- Net ihracat]]. [[only: ihracat]] Evet.

    # Renk
    [[- Işık]] ve [[- Mavi ışık]]. [[dim: ışık]] Peki.

    # Wein
    Man trinkt ihn [[- In Maßen]] oder [[- In Massen]], auf der [[- Straße]].
    [[dim: STRASSE]] Nicht dort. [[only: in Maßen]] Ich rate dazu.

    # Rugby
    [[- {england} wins]] or [[- {scotland} wins]]. [[only: {england} wins]] Yes.

    """
  expected = """
            Ticaret
            ═══════

    ▶ 1     İhracat ve
    ▶ 2     Net ihracat.
      only  İhracat
    ▶ 3     Evet.

    ▶ 4     Renk
            ════

    ▶ 5     Işık ve
    ▶ 6     Mavi ışık.
      dim   Işık
    ▶ 7     Peki.

    ▶ 8     Wein
            ════

            Man trinkt ihn
    ▶ 9     In Maßen oder
    ▶ 10    In Massen, auf der
    ▶ 11    Straße.
      dim   Straße
    ▶ 12    Nicht dort.
      only  In Maßen
    ▶ 13    Ich rate dazu.

    ▶ 14    Rugby
            ═════

    ▶ 15    {england} wins or
    ▶ 16    {scotland} wins.
      only  {england} wins
    ▶ 17    Yes.

    """
  expect_printed("read --notes", source, expected)
}

test "a number on a slide goes whole to the next row, unless it's wider than one" with scenarios {
  source = """
    [[size: 20x9]]
    # 一共卖出了蛋糕约1250000件
    [[- 去年一共卖出了1,250,000件]]
    [[+ - 约3.14159265358979323846]]

    """
  expected = """
    ┌─ start ────────────────┐
    │  一共卖出了蛋糕约      │
    │  1250000件             │
    │  ────────────────────  │
    │                        │
    │                        │
    │                        │
    │                        │
    │                        │
    │                        │
    └────────────────────────┘

    ┌─ ▶ 1 ──────────────────┐
    │  一共卖出了蛋糕约      │
    │  1250000件             │
    │  ────────────────────  │
    │                        │
    │  • 去年一共卖出了      │
    │    1,250,000件         │
    │                        │
    │  • 约3.14159265358979  │
    │    323846              │
    └────────────────────────┘

    """
  expect_printed("deck", source, expected)
}

test "a number in the copy goes whole to the next row" with scenarios {
  source = """
    # 销量
    我们去年在全国各地的门店一共卖出了面包和蛋糕以及其他产品约1250000件。

    """
  expected = """
            销量
            ════

            我们去年在全国各地的门店一共卖出了面包和蛋糕以及其他产品约
            1250000件。

    """
  expect_printed("read", source, expected)
}

test "a space at the end of a phrase stays in the copy, except before closing punctuation"
    with scenarios {
  source = """
    # Bread
    It [[- costs ]]$5, and [[- she said ]]"no" to [[- rye ]](dark) and
    [[- white ]]bread. Take [[- flour ]], then "[[- salt ]]" and [[- oil ]]& water.

    """
  expected = """
            Bread
            ═════

            It
    ▶ 1     costs $5, and
    ▶ 2     she said "no" to
    ▶ 3     rye (dark) and
    ▶ 4     white bread. Take
    ▶ 5     flour, then
    ▶ 6     "salt" and
    ▶ 7     oil & water.

    """
  expect_printed("read", source, expected)
}

test "a step without a cue is only a warning" with scenarios {
  with_talk("[[a]]\n[[show: a]]", () => {
    ran = run_command("deck talk")
    expect ran.exit_code == 0 and ran.stdout.contains("▶ 1") and not ran.stdout.contains("▶ 2")
    expect ran.stderr == warnings_for("talk", [2])
  })
}

test "a missing file or a wrong command line exits with 2" with scenarios {
  with_talk(bread, () => {
    expect run_command("deck x")
      == CommandResult { exit_code: 2, stderr: "slides: \"x\": no such file or folder\n" }
    expect run_command("deck").exit_code == 2
    expect run_command("--help").stdout.contains("usage")
  })
}

test "a reader that goes away ends the tool with 141" with scenarios {
  with_talk(bread, () => {
    process = start_command("deck talk")
    process.close_output()
    expect process.wait_for_exit(1m) == 141
  })
}
