// Returns the phrases on each screen, with a dim one in parentheses.
fn screens(source: Str) -> List<Text> {
  play(script.parse(source)).beats.map(beat => {
    phrases = beat.screen.lines.filter(line => line.role is :phrase(_))
    phrases
      .map(line => {
        text = line.text.words().last() else panic("a phrase has words")
        if line.is_dim { "({text})" } else { "{text}" }
      })
      .join(" ")
  })
}

// A slide of this size has room for one item and two points.
const small = "[[size: 16x6]]\n# H\n"

test "each mark is a step" {
  expect screens("# H\n[[- a]] [[- b]] [[dim: a]] [[hide: b]] [[show: a]]\n# Next")
    == ["", "a", "a b", "(a) b", "(a)", "a", ""]
}

test "a joined mark is part of the step before it, which may be the heading" {
  expect screens("# H\n[[+ a]] [[b]] [[+ dim: a]] [[+ c]]") == ["a", "(a) b c"]
}

test "a phrase keeps its row when the one above it vanishes" {
  beats = play(script.parse("[[+ a]] [[+ b]] [[hide: a]]")).beats
  expect beats.map(beat => beat.screen.lines.map(line => line.text))
    == [["", "a", "", "b"], ["", "", "", "b"]]
}

test "each beat has what's said while it's up" {
  beats = play(script.parse("# H\nOne [[two]] three [[+ four]].\n\n[[dim: two]]Five")).beats
  expect beats.map(beat => beat.speech) == ["One ", "two three four. \n", "Five \n"]
  expect beats.map(beat => beat.heading) == ["H", none, none]
}

test "the page turns in the advance that reveals its first phrase" {
  expect screens("{small}[[- p]] [[-- a]] [[-- b]] [[-- c]]") == ["", "p", "p a", "p a b", "p c"]
  expect screens("{small}[[+ - p]] [[+ -- a]] [[+ -- b]] [[dim: p]] [[+ -- c]]")
    == ["p a b", "(p) c"]
}

test "a step whose phrases are on two pages takes two advances" {
  expect screens("{small}[[- p]] [[+ -- a]] [[+ -- b]] [[+ -- c]] [[+ -- d]]")
    == ["", "p a b", "p c d"]
}

test "showing a phrase turns back to it, unless it's repeated on this page" {
  expect screens(
    "{small}[[+ - p]] [[+ -- a]] [[+ -- b]] [[-- c]] [[dim: p]] [[show: p]] [[show: a]]"
  ) == ["p a b", "p c", "(p) (c)", "p c", "p a b"]
}

test "a step that changes nothing on the screen is no advance, and its words are kept" {
  talk =
    play(script.parse("{small}[[+ - p]] [[+ -- a]] [[+ -- b]] [[-- c]]\n[[dim: a]]d\n[[show: c]]e"))
  expect talk.beats.map(beat => beat.speech) == ["p a b ", "c d e \n"]
  expect talk.idle_lines == [4, 5]
}

test "a heading is an advance even if it repeats the last" { expect screens("# H\n# H").size == 2 }

test "under: is no step, and a joined mark after it joins the step before it" {
  under = each("[[under: a]]", "[[+ under: a]]")
  expect screens("[[- a]] [[- b]] {under} [[-- c]]") == ["", "a", "a b", "a c b"]
  expect screens("[[- a]] [[- b]] {under} [[+ -- c]]") == ["", "a", "a c b"]
  expect play(script.parse("[[- a]] {under} [[-- c]]")).idle_lines.is_empty()
}

test "showing an item doesn't bring up the points that are still to come" {
  expect screens("[[+ - a]] [[+ -- b]] [[+ -- c]] [[hide: a]] [[show: a]] [[under: b]] [[--- d]]")
    == ["a b c", "", "a b c", "a b d c"]
}

test "joined marks take another advance each time they change part" {
  expect screens(
    "{small}[[- p]] [[+ - q]] [[+ under: p]] [[+ -- a]] [[+ -- b]] [[+ under: q]] [[+ -- c]]"
  ) == ["", "p", "q", "p a b", "q c"]
}

test "a new phrase turns to the first part that has it, even if this one repeats it" {
  source = "[[size: 16x8]]\n# H\n[[+ - p]] [[- q]] [[under: p]] [[-- a]]"
  expect screens("{source} [[--- b]] [[+ --- c]] [[+ --- d]] [[--- e]]")
    == ["p", "p q", "p a", "p a b c d", "p a e q"]
}

test "only: on a point hides its parent's other points" {
  expect screens("[[+ - p]] [[+ -- a]] [[+ -- b]] [[+ -- c]] [[+ - q]] [[only: b]] [[show: p]]")
    == ["p a b c q", "p b", "p a b c"]
}

test "only: turns as show: does, and hides on every part" {
  source = "{small}[[+ - p]] [[+ -- a]] [[+ -- b]] [[+ -- c]] [[+ -- d]]"
  expect screens("{source} [[only: a]] [[show: d]]") == ["p a b", "p c d", "p a", "p d"]
  expect screens("{source} [[hide: c]] [[only: p]]") == ["p a b", "p c d", "p d", "p c d"]
}

test "the phrase that only: names is seen before a joined mark turns the page" {
  expect screens("{small}[[+ a]] [[+ b]] [[only: a]] [[+ c]]") == ["a b", "a", "c"]
}

test "a mark that's joined to an only: is carried out after it" {
  source = "[[+ a]] [[+ b]] [[+ c]] [[only: a]]"
  expect screens("{source} [[+ show: c]]") == ["a b c", "a c"]
  expect screens("{source} [[+ show: c]] [[+ dim: c]]") == ["a b c", "a (c)"]
}

test "a mark that's joined to an only: can dim or hide the points of its phrase" {
  source = "[[+ - p]] [[+ -- a]] [[+ -- b]] [[+ - q]] [[only: p]]"
  expect screens("{source} [[+ dim: a]]") == ["p a b q", "p (a) b"]
  expect screens("{source} [[+ {each("hide: a", "only: b")}]]") == ["p a b q", "p b"]
}
