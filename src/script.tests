import ./mistake { Problem }

// Returns the first slide's speech, with a | wherever a mark stands.
fn marked_speech(source: Str) -> Text {
  slide = parse(source).slides[0]
  var speech = copy slide.speech
  for mark in reverse slide.marks { speech.insert(mark.offset, "|") }
  speech.trim()
}

test "each heading starts a slide, and so does anything before the first" {
  expect parse("\n# A\n# B\nwords").slides.map(slide => slide.heading) == ["A", "B"]
  expect parse("Hello.\n# A").slides.map(slide => slide.heading) == ["", "A"]
  expect parse(each("", " \n\n")) fails Mistake { line: 1, problem: :empty_script }
}

test "a phrase is spoken, and an instruction isn't" {
  expect marked_speech("Take [[- flour]].\n\nNow[[dim: flour]] wait.")
    == "Take |flour. \nNow| wait."
}

test "a phrase that's put isn't spoken, but can be named" {
  expect marked_speech("Take [[put: - flour]] this [[dim: flour]].") == "Take | this.|"
}

test "each mark has the phrase that it adds or names" {
  marks = parse("[[- a]] [[-- b]] [[dim: a]] [[+ put: -- c]] [[- d]] [[hide: a]]").slides[0].marks
  expect marks.map(mark => (mark.action, mark.phrase))
    == [(:say, 0), (:say, 1), (:change(:dim), 0), (:put, 2), (:say, 3), (:change(:hide), 0)]
}

test "a change can't reach another slide, or a phrase that comes later" {
  expect parse("[[a]]\n# B\n[[dim: a]]") fails Mistake { line: 3, problem: :unknown_phrase }
  expect parse("[[dim: a]]\n[[a]]") fails Mistake { line: 1, problem: :unknown_phrase }
}

test "a phrase can't vanish before it's seen" {
  source = each("[[a]]", "# H\n[[+ a]]", "[[- a]] [[-- b]]")
  expect parse("{source} [[+ hide: a]]") fails Mistake { problem: :never_seen, .. }
  expect parse("[[a]] [[b]] [[+ hide: a]]").slides[0].marks.size == 3
}

test "an only: can't hide a phrase in the step that reveals it" {
  before = each(
    "[[a]]\n[[b]]",
    "# H\n[[+ a]] [[+ put: b]]",
    "[[b]] [[+ a]]\n[[+ dim: b]]",
    "[[- p]] [[-- a]]\n[[-- b]]",
    "[[- b]] [[- a]]\n[[under: b]] [[-- c]]",
    "[[size: 16x4]] [[a]] [[b]]\n[[+ c]] [[+ show: a]]",
  )

  expect parse("{before}\n[[+ only: a]]") fails Mistake { line: 3, problem: :never_seen }
  expect parse("{before}\n[[only: a]]").slides.size == 1
}

test "an only: can be joined to the step that reveals its phrase, its points or its parents" {
  source = "[[x]] [[- a]] [[+ -- b]] [[+ --- c]] [[+ only: {each("a", "b", "c")}]] [[+ y]]"
  expect parse(source).slides[0].marks.size == 6
}

test "an only: can't be undone until its step is over, however many advances that takes" {
  between = each("", "[[+ only: p]]", "[[+ show: q]]", "[[under: q]] [[+ -- c]]")
  mark = each("dim: a", "hide: a", "dim: p", "hide: p", "only: b", "only: q")
  source = "[[size: 16x4]] [[- p]] [[-- a]] [[-- b]] [[- q]] [[only: a]] {between}\n"
  expect parse("{source}[[+ {mark}]]") fails Mistake { line: 2, problem: :undone_only }
  expect parse("{source}[[{mark}]]").slides.size == 1
  expect parse("{source}[[show: a]] [[+ {mark}]]").slides.size == 1
}

test "punctuation stays with its word" {
  expect marked_speech(`I said ("[[no]]").`) == `I said |("no").`
  expect marked_speech(`[[a]] is "done"[[dim: a]] now`) == `|a is "done"| now`
  expect marked_speech("[[a]] is done [[dim: a]] [[hide: a]]. Next") == "|a is done.|| Next"
  expect marked_speech("[[a]] and [[dim: a]].NET") == "|a and |.NET"
}

test "every kind of opening quote or bracket comes after the cue" {
  opening = each("\"", "'", "(", "[", "“", "‘", "«", "¿", "¡")
  written = opening.replace("[", `\[`)
  expect marked_speech("say {written}[[a]]") == "say |{opening}a"
}

test "every kind of closing punctuation goes back to its word" {
  closing = each(".", ",", ";", ":", "!", "?", "…", ")", "”", "’", "»", "\"", "'")
  expect marked_speech("[[a]] is done [[dim: a]]{closing} now") == "|a is done{closing}| now"
  expect marked_speech(`[[a]] is [done [[dim: a]]\] now`) == "|a is [done]| now"
  expect marked_speech("[[a]] is done [[dim: a]].\tNext") == "|a is done.|\tNext"
}

test "punctuation that begins a paragraph stays after its mark" {
  expect marked_speech("[[a]]\n\n[[dim: a]]... and then") == "|a \n|... and then"
}

test "a script may begin by setting the size" {
  script = parse("\n[[size: 40x10]]\n\n# A")
  expect script.size == SlideSize { columns: 40, rows: 10 } and script.slides.size == 1
  expect parse("# A").size == SlideSize { columns: 60, rows: 16 }

  before = each("# A", "words", "[[size: 40x10]]")
  expect parse("{before}\n[[size: 40x10]]") fails Mistake { line: 2, problem: :late_size }
}

test "a size has to be in range" {
  size = each("", "40", "15x4", "16x3", "1001x4", "16x1001", "wide", "99999999999999999999x9")
  expect parse("[[size: {size}]]") fails Mistake { line: 1, problem: :bad_size }
}

test "an opening quote isn't stranded after a dash, or in another language" {
  expect marked_speech("the answer—“[[no]]”") == "the answer—|“no”"
  expect marked_speech("er sagt „[[Mehl]]“") == "er sagt |„Mehl“"
  expect marked_speech("call f([[x]])") == "call f|(x)"
}

test "closing punctuation isn't stranded between two marks, or in another language" {
  expect marked_speech("[[a]] is done [[dim: a]].[[hide: a]] Next") == "|a is done.|| Next"
  expect marked_speech("[[水]]好[[dim: 水]]。") == "|水好。|"
}

test "a quote or an apostrophe stays on the side that it's written for" {
  expect marked_speech("de l'[[eau]], l’[[huile]]") == "de l'|eau, l’|huile"
  expect marked_speech("“好”[[水]]说“[[茶]]”") == "“好”|水说|“茶”"
  expect marked_speech(`[[a]] "wait—"[[dim: a]] I said`) == `|a "wait—"| I said`
  expect marked_speech("[[a]] „gut“[[dim: a]], ja") == "|a „gut“,| ja"
  expect marked_speech("[[a]] dit [[dim: a]]« oui »[[hide: a]] là") == "|a dit |« oui »| là"
  expect marked_speech(`[[a]] say "[[dim: a]] yes"`) == `|a say |" yes"`
}

// How languages quote, and what else encloses a word.
table Pair | opening: Str | closing: Str {
  straight | "\""         | "\""
  single   | "'"          | "'"
  english  | "“‘"         | "’”"
  german   | "„"          | "“"
  low      | "‚"          | "‘"
  swiss    | "«"          | "»"
  swedish  | "”"          | "”"
  japanese | "「"         | "」"
  title    | "《"         | "》。"
  wide     | "（"         | "），"
  braces   | `{`          | `}`
  aside    | "(\""        | "!\")"
  spanish  | "¿"          | "?"
  arabic   | "("          | ")؟"
  hindi    | "("          | ")।"
}

type MarkCount = Int where 0 <= it <= 2

test "wherever marks fall among a word's punctuation, no cue comes between them" (
  outside: MarkCount,
  inside: MarkCount,
  late: MarkCount,
  last: MarkCount,
) {
  (pair, lead) = (each(Pair.all), each(" ", "\u{a0}", "\t", " so—", " so:"))
  (word, word_marks) = each(("word", 0), ("[[word]]", 1))
  silent = each("[[dim: first]]", "[[only: first]]", "[[put: unsaid]]")
  source = "[[first]]{lead}{silent.repeat(outside)}{pair.opening}{silent.repeat(inside)}{word}"
    + "{silent.repeat(late)}{pair.closing}{silent.repeat(last)} next"

  (early_cues, late_cues) = ("|".repeat(outside + inside + word_marks), "|".repeat(late + last))
  expect marked_speech(source)
    == "|first{lead}{early_cues}{pair.opening}word{pair.closing}{late_cues} next"
}

// Returns the first slide's phrases from top to bottom, each with its dashes.
fn outline_in(source: Str) -> Text {
  parse(source).slides[0].outline.phrases.map(each => "-".repeat(each.dashes) + each.text).join(" ")
}

test "after under:, points nest as though its item had just been written" {
  list = "[[- a]] [[-- b]] [[--- c]] [[-- d]] [[- e]]"
  expect outline_in("{list} [[under: a]] [[-- x]] [[--- y]]") == "-a --b ---c --d --x ---y -e"
  expect outline_in("{list} [[under: c]] [[put: ---- x]] [[--- y]] [[-- z]]")
    == "-a --b ---c ----x ---y --d --z -e"
  expect outline_in("{list} [[under: b]] [[--- x]] [[- y]] [[-- z]]")
    == "-a --b ---c ---x --d -e -y --z"
  expect outline_in("{list} [[under: a]] [[-- x]] [[y]]") == "-a --b ---c --d --x -e y"
}

test "an under: needs a point of its item next, or it's a mistake at its own line" {
  rest = each(
    "",
    "[[dim: a]] words",
    "[[x]]",
    "[[- x]]",
    "[[put: --- x]]",
    "[[under: a]] [[-- x]]",
    "[[under: unknown]]",
    "# Next\n[[-- x]]",
  )

  expect parse("[[- a]] [[-- b]]\n[[under: a]]\n{rest}") fails Mistake {
    line: 2,
    problem: :under_without_point,
  }
}

test "punctuation beside under: is treated as beside dim:" {
  left = each("", " so ", " so \"", " so—“", " l'", "\n\n", " [[put: - c]] ")
  right = each("", ". ", ".", ".NET ", "\" ", "« oui » ", "[[show: a]], ", " [[show: a]]. ")
  with_dim = parse("[[- a]]{left}[[dim: a]]{right}[[-- b]]").slides[0]
  with_under = parse("[[- a]]{left}[[under: a]]{right}[[-- b]]").slides[0]
  expect with_under.speech == with_dim.speech
  expect with_under.marks.map(mark => mark.offset)
    == with_dim.marks.filter(mark => mark.action != :change(:dim)).map(mark => mark.offset)
}

test "an under: has to name one earlier list item of its slide" {
  (before, problem) = each(
    ("[[- b]]\n", Problem.unknown_phrase),
    ("[[- a]]\n# Next", Problem.unknown_phrase),
    ("[[- a1]] [[- a2]]\n", Problem.ambiguous_phrase),
    ("[[- a]] [[a]]\n", Problem.under_plain_line),
  )

  expect parse("{before}\n[[under: a]]\n[[- a]]") fails Mistake { line: 3, problem }
}

test "of two identical phrases, a name means the later in the script, though it's higher up" {
  expect outline_in("[[- a]] [[- b]] [[-- x]] [[under: a]] [[-- x]] [[under: x]] [[--- y]]")
    == "-a --x ---y -b --x"
}

test "an under: doesn't end the step in which a phrase can't vanish" {
  under = each("[[under: a]]", "[[+ under: a]]")
  expect parse("[[- a]] [[- b]] {under} [[+ hide: b]] [[-- c]]") fails Mistake {
    problem: :never_seen,
    ..,
  }

  expect parse("[[- a]] [[- b]] {under} [[-- c]] [[+ hide: a]]") fails Mistake {
    problem: :never_seen,
    ..,
  }

  expect parse("[[- a]] [[- b]] {under} [[-- c]] [[+ hide: b]]").slides[0].marks.size == 4
}
