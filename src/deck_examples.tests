// Scripts with every screen that `deck` prints for them.
import server/scenarios
import ./commands { expect_printed }

test "opening remarks have a blank screen, and a heading alone is centered" with scenarios {
  source = """
    [[size: 20x5]]
    Good evening.

    ## Bread
    A word first.

    #
    Just [[one line]].

    """
  expected = """
    ┌─ start ────────────────┐
    │                        │
    │                        │
    │                        │
    │                        │
    │                        │
    └────────────────────────┘

    ┌─ ▶ 1 ──────────────────┐
    │                        │
    │                        │
    │         Bread          │
    │                        │
    │                        │
    └────────────────────────┘

    ┌─ ▶ 2 ──────────────────┐
    │                        │
    │                        │
    │                        │
    │                        │
    │                        │
    └────────────────────────┘

    ┌─ ▶ 3 ──────────────────┐
    │                        │
    │  one line              │
    │                        │
    │                        │
    │                        │
    └────────────────────────┘

    """
  expect_printed("deck", source, expected)
}

test "three choices can be listed and then returned to, in words that aren't said" with scenarios {
  source = """
    [[size: 24x9]]
    # Choices
    We could [[put: - Close Mondays]] lock up one day a week, or [[- share a van]].
    Take the first [[under: Mondays]]. It [[put: -- saves $61,000]] saves a lot.
    [[dim: Mondays]] [[under: van]] [[+ put: -- saves $55,000]] The van saves less,
    but [[-- hurts nobody]].

    """
  reading = """
            Choices
            ═══════

            We could
    ▶ 1     lock up one day a week, or
    ▶ 2     share a van. Take the first. It
    ▶ 3     saves a lot.
    ▶ 4     The van saves less, but
    ▶ 5     hurts nobody.

    """
  screens = """
    ┌─ start ────────────────────┐
    │  Choices                   │
    │  ────────────────────────  │
    │                            │
    │                            │
    │                            │
    │                            │
    │                            │
    │                            │
    │                            │
    └────────────────────────────┘

    ┌─ ▶ 1 ──────────────────────┐
    │  Choices                   │
    │  ────────────────────────  │
    │                            │
    │  • Close Mondays           │
    │                            │
    │                            │
    │                            │
    │                            │
    │                            │
    └────────────────────────────┘

    ┌─ ▶ 2 ──────────────────────┐
    │  Choices                   │
    │  ────────────────────────  │
    │                            │
    │  • Close Mondays           │
    │                            │
    │                            │
    │  • share a van             │
    │                            │
    │                            │
    └────────────────────────────┘

    ┌─ ▶ 3 ──────────────────────┐
    │  Choices                   │
    │  ────────────────────────  │
    │                            │
    │  • Close Mondays           │
    │    – saves $61,000         │
    │                            │
    │  • share a van             │
    │                            │
    │                            │
    └────────────────────────────┘

    ┌─ ▶ 4 ──────────────────────┐
    │  Choices                   │
    │  ────────────────────────  │
    │                            │
    │~ • Close Mondays           │
    │~   – saves $61,000         │
    │                            │
    │  • share a van             │
    │    – saves $55,000         │
    │                            │
    └────────────────────────────┘

    ┌─ ▶ 5 ──────────────────────┐
    │  Choices                   │
    │  ────────────────────────  │
    │                            │
    │~ • Close Mondays           │
    │~   – saves $61,000         │
    │                            │
    │  • share a van             │
    │    – saves $55,000         │
    │    – hurts nobody          │
    └────────────────────────────┘

    """
  expect_printed("read", source, reading)
  expect_printed("deck", source, screens)
}

test "later points have their rows waiting, and show: doesn't bring them up" with scenarios {
  source = """
    [[size: 20x12]]
    # Flour
    [[+ - wheat]] [[+ -- white]] [[+ -- brown]] [[+ - rye]]
    [[hide: wheat]] Not yet. [[show: wheat]] Back to it.
    [[under: white]] [[--- strong]] and [[+ -- spelt]], and last [[+ - oats]].

    """
  expected = """
    ┌─ start ────────────────┐
    │  Flour                 │
    │  ────────────────────  │
    │                        │
    │  • wheat               │
    │    – white             │
    │                        │
    │    – brown             │
    │                        │
    │                        │
    │  • rye                 │
    │                        │
    │                        │
    └────────────────────────┘

    ┌─ ▶ 1 ──────────────────┐
    │  Flour                 │
    │  ────────────────────  │
    │                        │
    │                        │
    │                        │
    │                        │
    │                        │
    │                        │
    │                        │
    │  • rye                 │
    │                        │
    │                        │
    └────────────────────────┘

    ┌─ ▶ 2 ──────────────────┐
    │  Flour                 │
    │  ────────────────────  │
    │                        │
    │  • wheat               │
    │    – white             │
    │                        │
    │    – brown             │
    │                        │
    │                        │
    │  • rye                 │
    │                        │
    │                        │
    └────────────────────────┘

    ┌─ ▶ 3 ──────────────────┐
    │  Flour                 │
    │  ────────────────────  │
    │                        │
    │  • wheat               │
    │    – white             │
    │      · strong          │
    │    – brown             │
    │    – spelt             │
    │                        │
    │  • rye                 │
    │                        │
    │  • oats                │
    └────────────────────────┘

    """
  expect_printed("deck", source, expected)
}

test "only: leaves one item with its points, and show: brings another back" with scenarios {
  source = """
    [[size: 24x10]]
    # Choices
    We could [[- close Mondays]], [[+ - share a van]], which [[+ -- saves most]],
    or [[+ - buy less]]. [[dim: van]] Now think again.
    [[only: van]] This is the one. [[show: buy]] This comes second.

    """
  expected = """
    ┌─ start ────────────────────┐
    │  Choices                   │
    │  ────────────────────────  │
    │                            │
    │                            │
    │                            │
    │                            │
    │                            │
    │                            │
    │                            │
    │                            │
    └────────────────────────────┘

    ┌─ ▶ 1 ──────────────────────┐
    │  Choices                   │
    │  ────────────────────────  │
    │                            │
    │  • close Mondays           │
    │                            │
    │  • share a van             │
    │    – saves most            │
    │                            │
    │  • buy less                │
    │                            │
    └────────────────────────────┘

    ┌─ ▶ 2 ──────────────────────┐
    │  Choices                   │
    │  ────────────────────────  │
    │                            │
    │  • close Mondays           │
    │                            │
    │~ • share a van             │
    │~   – saves most            │
    │                            │
    │  • buy less                │
    │                            │
    └────────────────────────────┘

    ┌─ ▶ 3 ──────────────────────┐
    │  Choices                   │
    │  ────────────────────────  │
    │                            │
    │                            │
    │                            │
    │  • share a van             │
    │    – saves most            │
    │                            │
    │                            │
    │                            │
    └────────────────────────────┘

    ┌─ ▶ 4 ──────────────────────┐
    │  Choices                   │
    │  ────────────────────────  │
    │                            │
    │                            │
    │                            │
    │  • share a van             │
    │    – saves most            │
    │                            │
    │  • buy less                │
    │                            │
    └────────────────────────────┘

    """
  expect_printed("deck", source, expected)
}

test "a step with an only: can dim one of its points, and show a second phrase" with scenarios {
  source = """
    [[size: 20x9]]
    # Choices
    [[+ - close Mondays]] [[+ - share a van]] [[+ -- saves most]] [[+ - buy less]]
    Two are left. [[only: van]] [[+ dim: saves]] [[+ show: buy less]] Choose.

    """
  expected = """
    ┌─ start ────────────────┐
    │  Choices               │
    │  ────────────────────  │
    │                        │
    │  • close Mondays       │
    │                        │
    │  • share a van         │
    │    – saves most        │
    │                        │
    │  • buy less            │
    └────────────────────────┘

    ┌─ ▶ 1 ──────────────────┐
    │  Choices               │
    │  ────────────────────  │
    │                        │
    │                        │
    │                        │
    │  • share a van         │
    │~   – saves most        │
    │                        │
    │  • buy less            │
    └────────────────────────┘

    """
  expect_printed("deck", source, expected)
}

test "a phrase that was hidden from another part is gone when show: turns back" with scenarios {
  source = """
    [[size: 20x6]]
    # Flours
    Take [[+ - wheat]]: [[-- white]], [[+ -- brown]] or [[-- spelt]].
    [[hide: white]] Not the first. [[show: brown]] This one.

    """
  expected = """
    ┌─ start ────────────────┐
    │  Flours                │
    │  ──────────────── 1/2  │
    │                        │
    │  • wheat               │
    │                        │
    │                        │
    └────────────────────────┘

    ┌─ ▶ 1 ──────────────────┐
    │  Flours                │
    │  ──────────────── 1/2  │
    │                        │
    │  • wheat               │
    │    – white             │
    │    – brown             │
    └────────────────────────┘

    ┌─ ▶ 2 ──────────────────┐
    │  Flours                │
    │  ──────────────── 2/2  │
    │                        │
    │  • wheat               │
    │    – spelt             │
    │                        │
    └────────────────────────┘

    ┌─ ▶ 3 ──────────────────┐
    │  Flours                │
    │  ──────────────── 1/2  │
    │                        │
    │  • wheat               │
    │                        │
    │    – brown             │
    └────────────────────────┘

    """
  expect_printed("deck", source, expected, warned_lines: [4])
}

test "going back turns to an earlier part, which is as it was left" with scenarios {
  source = """
    [[size: 20x6]]
    # Plan
    [[+ - mix]] and [[- bake]] [[+ -- hot]].
    [[dim: mix]] [[+ dim: hot]] First, [[under: mix]] [[-- flour]] and [[+ -- water]].
    Then [[under: bake]] [[-- an hour]].

    """
  expected = """
    ┌─ start ────────────────┐
    │  Plan                  │
    │  ──────────────── 1/2  │
    │                        │
    │  • mix                 │
    │                        │
    │                        │
    └────────────────────────┘

    ┌─ ▶ 1 ──────────────────┐
    │  Plan                  │
    │  ──────────────── 2/2  │
    │                        │
    │  • bake                │
    │    – hot               │
    │                        │
    └────────────────────────┘

    ┌─ ▶ 2 ──────────────────┐
    │  Plan                  │
    │  ──────────────── 2/2  │
    │                        │
    │  • bake                │
    │~   – hot               │
    │                        │
    └────────────────────────┘

    ┌─ ▶ 3 ──────────────────┐
    │  Plan                  │
    │  ──────────────── 1/2  │
    │                        │
    │~ • mix                 │
    │    – flour             │
    │    – water             │
    └────────────────────────┘

    ┌─ ▶ 4 ──────────────────┐
    │  Plan                  │
    │  ──────────────── 2/2  │
    │                        │
    │  • bake                │
    │~   – hot               │
    │    – an hour           │
    └────────────────────────┘

    """
  expect_printed("deck", source, expected)
}

test "only: turns back to its part, and later phrases appear as usual" with scenarios {
  source = """
    [[size: 20x6]]
    # Flours
    [[- white]] [[+ - rye]] [[- spelt]]
    [[only: rye]] My favorite. And [[- barley]] is new to me.

    """
  expected = """
    ┌─ start ────────────────┐
    │  Flours                │
    │  ──────────────── 1/2  │
    │                        │
    │                        │
    │                        │
    │                        │
    └────────────────────────┘

    ┌─ ▶ 1 ──────────────────┐
    │  Flours                │
    │  ──────────────── 1/2  │
    │                        │
    │  • white               │
    │                        │
    │  • rye                 │
    └────────────────────────┘

    ┌─ ▶ 2 ──────────────────┐
    │  Flours                │
    │  ──────────────── 2/2  │
    │                        │
    │  • spelt               │
    │                        │
    │                        │
    └────────────────────────┘

    ┌─ ▶ 3 ──────────────────┐
    │  Flours                │
    │  ──────────────── 1/2  │
    │                        │
    │                        │
    │                        │
    │  • rye                 │
    └────────────────────────┘

    ┌─ ▶ 4 ──────────────────┐
    │  Flours                │
    │  ──────────────── 2/2  │
    │                        │
    │                        │
    │                        │
    │  • barley              │
    └────────────────────────┘

    """
  expect_printed("deck", source, expected)
}

test "words that only begin a little like markup need no backslash" with scenarios {
  source = """
    [[size: 24x12]]
    # Tonight
    [[+ -5 degrees]] outside, [[+ -$61,000]] in the bank, and our
    #1 problem is [[+ Showtime: 8]] for [[+ - Show: Hamlet]].

    """
  expected = """
    ┌─ start ────────────────────┐
    │  Tonight                   │
    │  ────────────────────────  │
    │                            │
    │  -5 degrees                │
    │                            │
    │  -$61,000                  │
    │                            │
    │  Showtime: 8               │
    │                            │
    │  • Show: Hamlet            │
    │                            │
    │                            │
    └────────────────────────────┘

    """
  expect_printed("deck", source, expected)
}

test "a number on a slide goes whole to the next row, unless it's wider than one" with scenarios {
  source = """
    [[size: 20x9]]
    # 一共卖出了蛋糕约1250000件
    [[- 去年一共卖出了1,250,000件]]
    [[+ - 约3.14159265358979323846]]

    """
  expected = """
    ┌─ start ────────────────┐
    │  一共卖出了蛋糕约      │
    │  1250000件             │
    │  ────────────────────  │
    │                        │
    │                        │
    │                        │
    │                        │
    │                        │
    │                        │
    └────────────────────────┘

    ┌─ ▶ 1 ──────────────────┐
    │  一共卖出了蛋糕约      │
    │  1250000件             │
    │  ────────────────────  │
    │                        │
    │  • 去年一共卖出了      │
    │    1,250,000件         │
    │                        │
    │  • 约3.14159265358979  │
    │    323846              │
    └────────────────────────┘

    """
  expect_printed("deck", source, expected)
}
