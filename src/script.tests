import ./mistake { Problem }

test "each heading starts a slide, and so does anything before the first" {
  expect parse("\n# A\n# B\nwords").slides.map(slide => slide.heading) == ["A", "B"]
  expect parse("Hello.\n# A").slides.map(slide => slide.heading) == ["", "A"]
  expect parse(each("", " \n\n")) fails Mistake { line: 1, problem: :empty_script }
}

test "each mark has the phrase that it adds or names" {
  marks = parse("[[- a]] [[-- b]] [[dim: a]] [[+ put: -- c]] [[- d]] [[hide: a]]").slides[0].marks
  expect marks.map(mark => (mark.action, mark.phrase))
    == [(:say, 0), (:say, 1), (:change(:dim), 0), (:put, 2), (:say, 3), (:change(:hide), 0)]
}

test "a change can't reach another slide, or a phrase that comes later" {
  expect parse("[[a]]\n# B\n[[dim: a]]") fails Mistake { line: 3, problem: :unknown_phrase }
  expect parse("[[dim: a]]\n[[a]]") fails Mistake { line: 1, problem: :unknown_phrase }
}

test "a phrase can't vanish before it's seen" {
  source = each("[[a]]", "# H\n[[+ a]]", "[[- a]] [[-- b]]")
  expect parse("{source} [[+ hide: a]]") fails Mistake { problem: :never_seen, .. }
  expect parse("[[a]] [[b]] [[+ hide: a]]").slides[0].marks.size == 3
}

test "an only: can't hide a phrase in the step that reveals it" {
  before = each(
    "[[a]]\n[[b]]",
    "# H\n[[+ a]] [[+ put: b]]",
    "[[b]] [[+ a]]\n[[+ dim: b]]",
    "[[- p]] [[-- a]]\n[[-- b]]",
    "[[- b]] [[- a]]\n[[under: b]] [[-- c]]",
    "[[size: 16x4]] [[a]] [[b]]\n[[+ c]] [[+ show: a]]",
  )

  expect parse("{before}\n[[+ only: a]]") fails Mistake { line: 3, problem: :never_seen }
  expect parse("{before}\n[[only: a]]").slides.size == 1
}

test "an only: can be joined to the step that reveals its phrase, its points or its parents" {
  source = "[[x]] [[- a]] [[+ -- b]] [[+ --- c]] [[+ only: {each("a", "b", "c")}]] [[+ y]]"
  expect parse(source).slides[0].marks.size == 6
}

test "an only: can't be undone until its step is over, however many advances that takes" {
  between = each("", "[[+ only: p]]", "[[+ show: q]]", "[[under: q]] [[+ -- c]]")
  mark = each("dim: a", "hide: a", "dim: p", "hide: p", "only: b", "only: q")
  source = "[[size: 16x4]] [[- p]] [[-- a]] [[-- b]] [[- q]] [[only: a]] {between}\n"
  expect parse("{source}[[+ {mark}]]") fails Mistake { line: 2, problem: :undone_only }
  expect parse("{source}[[{mark}]]").slides.size == 1
  expect parse("{source}[[show: a]] [[+ {mark}]]").slides.size == 1
}

test "a script may begin by setting the size" {
  script = parse("\n[[size: 40x10]]\n\n# A")
  expect script.size == SlideSize { columns: 40, rows: 10 } and script.slides.size == 1
  expect parse("# A").size == SlideSize { columns: 60, rows: 16 }

  before = each("# A", "words", "[[size: 40x10]]")
  expect parse("{before}\n[[size: 40x10]]") fails Mistake { line: 2, problem: :late_size }
}

test "a size has to be in range" {
  size = each("", "40", "15x4", "16x3", "1001x4", "16x1001", "wide", "99999999999999999999x9")
  expect parse("[[size: {size}]]") fails Mistake { line: 1, problem: :bad_size }
}

// Returns the first slide's phrases from top to bottom, each with its dashes.
fn outline_in(source: Str) -> Text {
  parse(source).slides[0].outline.phrases.map(each => "-".repeat(each.dashes) + each.text).join(" ")
}

test "after under:, points nest as though its item had just been written" {
  list = "[[- a]] [[-- b]] [[--- c]] [[-- d]] [[- e]]"
  expect outline_in("{list} [[under: a]] [[-- x]] [[--- y]]") == "-a --b ---c --d --x ---y -e"
  expect outline_in("{list} [[under: c]] [[put: ---- x]] [[--- y]] [[-- z]]")
    == "-a --b ---c ----x ---y --d --z -e"
  expect outline_in("{list} [[under: b]] [[--- x]] [[- y]] [[-- z]]")
    == "-a --b ---c ---x --d -e -y --z"
  expect outline_in("{list} [[under: a]] [[-- x]] [[y]]") == "-a --b ---c --d --x -e y"
}

test "an under: needs a point of its item next, or it's a mistake at its own line" {
  rest = each(
    "",
    "[[dim: a]] words",
    "[[x]]",
    "[[- x]]",
    "[[put: --- x]]",
    "[[under: a]] [[-- x]]",
    "[[under: unknown]]",
    "# Next\n[[-- x]]",
  )

  expect parse("[[- a]] [[-- b]]\n[[under: a]]\n{rest}") fails Mistake {
    line: 2,
    problem: :under_without_point,
  }
}

test "an under: has to name one earlier list item of its slide" {
  (before, problem) = each(
    ("[[- b]]\n", Problem.unknown_phrase),
    ("[[- a]]\n# Next", Problem.unknown_phrase),
    ("[[- a1]] [[- a2]]\n", Problem.ambiguous_phrase),
    ("[[- a]] [[a]]\n", Problem.under_plain_line),
  )

  expect parse("{before}\n[[under: a]]\n[[- a]]") fails Mistake { line: 3, problem }
}

test "of two identical phrases, a name means the later in the script, though it's higher up" {
  expect outline_in("[[- a]] [[- b]] [[-- x]] [[under: a]] [[-- x]] [[under: x]] [[--- y]]")
    == "-a --x ---y -b --x"
}

test "an under: doesn't end the step in which a phrase can't vanish" {
  under = each("[[under: a]]", "[[+ under: a]]")
  expect parse("[[- a]] [[- b]] {under} [[+ hide: b]] [[-- c]]") fails Mistake {
    problem: :never_seen,
    ..,
  }

  expect parse("[[- a]] [[- b]] {under} [[-- c]] [[+ hide: a]]") fails Mistake {
    problem: :never_seen,
    ..,
  }

  expect parse("[[- a]] [[- b]] {under} [[-- c]] [[+ hide: b]]").slides[0].marks.size == 4
}
