// Scripts with the whole copy that `read` prints for them.
import server/scenarios { run_command }
import ./commands { expect_printed, with_talk }
import ./helpers { england, scotland }

test "read --notes says what each cue does" with scenarios {
  source = """
    # Choices
    [[+ put: Three ways to save eight percent, none of which the staff or the readers will like]]
    We could [[put: - Close Mondays]] lock up one day a week, or [[- share a van]].
    [[dim: MONDAYS]] [[+ under: van]] [[+ put: -- saves $55,000]] I like the van.
    [[dim: Mondays]] I really do. So not the first [[hide: Mondays]].

    # Vote
    [[+ put: Put\\: yes]] Please.

    """
  expected = """
      put   Three ways to save eight percent, none of which the staff or the
      …     readers will like
            Choices
            ═══════

            We could
      put   Close Mondays
    ▶ 1     lock up one day a week, or
    ▶ 2     share a van.
      dim   Close Mondays
      put   saves $55,000
    ▶ 3     I like the van. I really do. So not the first.
      hide  Close Mondays
    ▶ 4

      put   Put: yes
    ▶ 5     Vote
            ════

            Please.

    """
  expect_printed("read --notes", source, expected, warned_lines: [5])
}

test "joined marks that change part have another cue, with its own notes" with scenarios {
  source = """
    [[size: 20x6]]
    # Flours
    Here are [[put: - white]] two [[+ put: - rye]] plain ones, [[+ put: - spelt]] and
    an old one. [[dim: spelt]] It costs more.

    """
  expected = """
            Flours
            ══════

            Here are
      put   white
      put   rye
    ▶ 1     two plain ones,
      put   spelt
    ▶ 2     and an old one.
      dim   spelt
    ▶ 3     It costs more.

    """
  expect_printed("read --notes", source, expected)
}

test "only: isn't said, and has one note" with scenarios {
  source = """
    # Choices
    We could [[- close on Mondays]] or [[- share a van]].
    I've made up my mind [[only: van]]. It's the van.

    [[only: MONDAYS]] [[+ put: Not this]] And never the other.

    """
  expected = """
            Choices
            ═══════

            We could
    ▶ 1     close on Mondays or
    ▶ 2     share a van. I've made up my mind.
      only  share a van
    ▶ 3     It's the van.

      only  close on Mondays
      put   Not this
    ▶ 4     And never the other.

    """
  expect_printed("read --notes", source, expected)
}

test "an only: that changes nothing has a warning, and no cue or note" with scenarios {
  source = """
    # Flours
    [[- white]] and [[- rye]]. [[hide: white]] That leaves one.
    [[only: rye]] So use it, or else [[- spelt]].

    """
  expected = """
            Flours
            ══════

    ▶ 1     white and
    ▶ 2     rye.
      hide  white
    ▶ 3     That leaves one. So use it, or else
    ▶ 4     spelt.

    """
  expect_printed("read --notes", source, expected, warned_lines: [3])
}

test "a name finds its own phrase, in Turkish, in German and by its flag" with scenarios {
  source = """
    # Ticaret
    [[- İhracat]] ve [[- Net ihracat]]. [[only: ihracat]] Evet.

    # Renk
    [[- Işık]] ve [[- Mavi ışık]]. [[dim: ışık]] Peki.

    # Wein
    Man trinkt ihn [[- In Maßen]] oder [[- In Massen]], auf der [[- Straße]].
    [[dim: STRASSE]] Nicht dort. [[only: in Maßen]] Ich rate dazu.

    # Rugby
    [[- {england} wins]] or [[- {scotland} wins]]. [[only: {england} wins]] Yes.

    """
  expected = """
            Ticaret
            ═══════

    ▶ 1     İhracat ve
    ▶ 2     Net ihracat.
      only  İhracat
    ▶ 3     Evet.

    ▶ 4     Renk
            ════

    ▶ 5     Işık ve
    ▶ 6     Mavi ışık.
      dim   Işık
    ▶ 7     Peki.

    ▶ 8     Wein
            ════

            Man trinkt ihn
    ▶ 9     In Maßen oder
    ▶ 10    In Massen, auf der
    ▶ 11    Straße.
      dim   Straße
    ▶ 12    Nicht dort.
      only  In Maßen
    ▶ 13    Ich rate dazu.

    ▶ 14    Rugby
            ═════

    ▶ 15    {england} wins or
    ▶ 16    {scotland} wins.
      only  {england} wins
    ▶ 17    Yes.

    """
  expect_printed("read --notes", source, expected)
}

test "I and İ differ only in case" with scenarios {
  source = """
    # Ticaret
    [[- İhracat]] ve [[- Net ihracat]]. [[only: IHRACAT]] Evet.

    """
  expected = """
            Ticaret
            ═══════

    ▶ 1     İhracat ve
    ▶ 2     Net ihracat.
      only  İhracat
    ▶ 3     Evet.

    """
  expect_printed("read --notes", source, expected)
}

test "words that a backslash keeps as text are said without it" with scenarios {
  source = """
    # Tonight
    The bill says [[Show\\: Hamlet]], and I ran it with [[\\--verbose]].
    \\#baking is our tag. [[Write drunk]] [[+ \\— Nobody]]

    """
  expected = """
            Tonight
            ═══════

            The bill says
    ▶ 1     Show: Hamlet, and I ran it with
    ▶ 2     --verbose. #baking is our tag.
    ▶ 3     Write drunk — Nobody

    """
  expect_printed("read", source, expected)
  with_talk(source, () => {
    shown = run_command("deck talk").stdout
    expect ["│  Show: Hamlet ", "│  --verbose ", "│  — Nobody "].all(row => shown.contains(row))
  })
}

test "words that only begin like only: are plain" with scenarios {
  source = """
    # Sale
    [[Only 3 left]], and [[only\\: today]]. [[- only: cash]] please.

    """
  expected = """
            Sale
            ════

    ▶ 1     Only 3 left, and
    ▶ 2     only: today.
    ▶ 3     only: cash please.

    """
  expect_printed("read", source, expected)
}

test "a space at the end of a phrase stays in the copy, except before closing punctuation"
    with scenarios {
  source = """
    # Bread
    It [[- costs ]]$5, and [[- she said ]]"no" to [[- rye ]](dark) and
    [[- white ]]bread. Take [[- flour ]], then "[[- salt ]]" and [[- oil ]]& water.

    """
  expected = """
            Bread
            ═════

            It
    ▶ 1     costs $5, and
    ▶ 2     she said "no" to
    ▶ 3     rye (dark) and
    ▶ 4     white bread. Take
    ▶ 5     flour, then
    ▶ 6     "salt" and
    ▶ 7     oil & water.

    """
  expect_printed("read", source, expected)
}

test "quotes, periods and brackets stay with their words" with scenarios {
  source = """
    # Quotes
    She said ("[[- no]]"), and that was that [[dim: no]]. We use [[put: - Tools]].NET
    here. As he [[- put it ]]“… shall not perish.” Il [[- dit ]]« oui ». Write
    [[a[0]]], not \\[\\[a\\]\\].

    """
  expected = """
            Quotes
            ══════

            She said
    ▶ 1     ("no"), and that was that.
    ▶ 2     We use
    ▶ 3     .NET here. As he
    ▶ 4     put it “… shall not perish.” Il
    ▶ 5     dit « oui ». Write
    ▶ 6     a[0], not [[a]].

    """
  expect_printed("read", source, expected)
}

test "a number in the copy goes whole to the next row" with scenarios {
  source = """
    # 销量
    我们去年在全国各地的门店一共卖出了面包和蛋糕以及其他产品约1250000件。

    """
  expected = """
            销量
            ════

            我们去年在全国各地的门店一共卖出了面包和蛋糕以及其他产品约
            1250000件。

    """
  expect_printed("read", source, expected)
}
