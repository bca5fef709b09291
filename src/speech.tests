import ./script { parse }

// Returns the first slide's speech, with a | wherever a mark stands.
fn marked_speech(source: Str) -> Text {
  slide = parse(source).slides[0]
  var speech = copy slide.speech
  for mark in reverse slide.marks { speech.insert(mark.offset, "|") }
  speech.trim()
}

test "a phrase is spoken, and an instruction isn't" {
  expect marked_speech("Take [[- flour]].\n\nNow[[dim: flour]] wait.")
    == "Take |flour. \nNow| wait."
}

test "a phrase that's put isn't spoken, but can be named" {
  expect marked_speech("Take [[put: - flour]] this [[dim: flour]].") == "Take | this.|"
}

test "the space after a phrase comes after the silent marks that touch it" {
  expect marked_speech("[[a]][[dim: a]][[b]]") == "|a| |b"
  expect marked_speech("[[a ]][[dim: a]]b") == "|a| b"
  expect marked_speech("[[a(]][[dim: a]][[b]]") == "|a(| |b"
}

test "punctuation stays with its word" {
  expect marked_speech(`I said ("[[no]]").`) == `I said |("no").`
  expect marked_speech(`[[a]] is "done"[[dim: a]] now`) == `|a is "done"| now`
  expect marked_speech("[[a]] is done [[dim: a]] [[hide: a]]. Next") == "|a is done.|| Next"
  expect marked_speech("[[a]] and [[dim: a]].NET") == "|a and |.NET"
}

test "every kind of opening quote or bracket comes after the cue" {
  opening = each("\"", "'", "(", "[", "“", "‘", "«", "¿", "¡")
  written = opening.replace("[", `\[`)
  expect marked_speech("say {written}[[a]]") == "say |{opening}a"
}

test "every kind of closing punctuation goes back to its word" {
  closing = each(".", ",", ";", ":", "!", "?", "…", ")", "”", "’", "»", "\"", "'")
  expect marked_speech("[[a]] is done [[dim: a]]{closing} now") == "|a is done{closing}| now"
  expect marked_speech(`[[a]] is [done [[dim: a]]\] now`) == "|a is [done]| now"
  expect marked_speech("[[a]] is done [[dim: a]].\tNext") == "|a is done.|\tNext"
}

test "punctuation that begins a paragraph stays after its mark" {
  expect marked_speech("[[a]]\n\n[[dim: a]]... and then") == "|a \n|... and then"
}

test "an opening quote isn't stranded after a dash, or in another language" {
  expect marked_speech("the answer—“[[no]]”") == "the answer—|“no”"
  expect marked_speech("er sagt „[[Mehl]]“") == "er sagt |„Mehl“"
  expect marked_speech("call f([[x]])") == "call f|(x)"
}

test "closing punctuation isn't stranded between two marks, or in another language" {
  expect marked_speech("[[a]] is done [[dim: a]].[[hide: a]] Next") == "|a is done.|| Next"
  expect marked_speech("[[水]]好[[dim: 水]]。") == "|水好。|"
}

test "a quote or an apostrophe stays on the side that it's written for" {
  expect marked_speech("de l'[[eau]], l’[[huile]]") == "de l'|eau, l’|huile"
  expect marked_speech("“好”[[水]]说“[[茶]]”") == "“好”|水说|“茶”"
  expect marked_speech(`[[a]] "wait—"[[dim: a]] I said`) == `|a "wait—"| I said`
  expect marked_speech("[[a]] „gut“[[dim: a]], ja") == "|a „gut“,| ja"
  expect marked_speech("[[a]] dit [[dim: a]]« oui »[[hide: a]] là") == "|a dit |« oui »| là"
  expect marked_speech(`[[a]] say "[[dim: a]] yes"`) == `|a say |" yes"`
}

// README.md gives these among its limits.
test "a few quotes are left on the wrong side of their cue" {
  expect marked_speech("it, [[put: x]]“… shall") == "it,“…| shall"
  expect marked_speech(`said,"[[- go]]"`) == `said,"|go"`
  expect marked_speech("»gut [[put: x]]«. Dann") == "»gut |«. Dann"
}

// How languages quote, and what else encloses a word.
table Pair | opening: Str | closing: Str {
  straight | "\""         | "\""
  single   | "'"          | "'"
  english  | "“‘"         | "’”"
  german   | "„"          | "“"
  low      | "‚"          | "‘"
  swiss    | "«"          | "»"
  swedish  | "”"          | "”"
  japanese | "「"         | "」"
  title    | "《"         | "》。"
  wide     | "（"         | "），"
  braces   | `{`          | `}`
  aside    | "(\""        | "!\")"
  spanish  | "¿"          | "?"
  arabic   | "("          | ")؟"
  hindi    | "("          | ")।"
}

type MarkCount = Int where 0 <= it <= 2

test "wherever marks fall among a word's punctuation, no cue comes between them" (
  outside: MarkCount,
  inside: MarkCount,
  late: MarkCount,
  last: MarkCount,
) {
  (pair, lead) = (each(Pair.all), each(" ", "\u{a0}", "\t", " so—", " so:"))
  (word, word_marks) = each(("word", 0), ("[[word]]", 1))
  silent = each("[[dim: first]]", "[[only: first]]", "[[put: unsaid]]")
  source = "[[first]]{lead}{silent.repeat(outside)}{pair.opening}{silent.repeat(inside)}{word}"
    + "{silent.repeat(late)}{pair.closing}{silent.repeat(last)} next"

  (early_cues, late_cues) = ("|".repeat(outside + inside + word_marks), "|".repeat(late + last))
  expect marked_speech(source)
    == "|first{lead}{early_cues}{pair.opening}word{pair.closing}{late_cues} next"
}

test "punctuation beside under: is treated as beside dim:" {
  left = each("", " so ", " so \"", " so—“", " l'", "\n\n", " [[put: - c]] ")
  right = each("", ". ", ".", ".NET ", "\" ", "« oui » ", "[[show: a]], ", " [[show: a]]. ")
  with_dim = parse("[[- a]]{left}[[dim: a]]{right}[[-- b]]").slides[0]
  with_under = parse("[[- a]]{left}[[under: a]]{right}[[-- b]]").slides[0]
  expect with_under.speech == with_dim.speech
  expect with_under.marks.map(mark => mark.offset)
    == with_dim.marks.filter(mark => mark.action != :change(:dim)).map(mark => mark.offset)
}
