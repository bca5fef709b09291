import ./printouts { read_copy }
import ./script

fn lines_of(source: Str, with_notes: Bool = false) -> List<Text> {
  format(talk.play(script.parse(source)), with_notes).lines().map(line => "{line}")
}

test "a cue starts a new line, at the place of its mark" {
  expect lines_of(
    "# Bread\nYou need [[- flour]] and [[+ - salt]],\nthen [[- time]].\n\nLots.\n# End"
  )
    == [
      "        Bread",
      "        ═════",
      "",
      "        You need",
      "▶ 1     flour and salt, then",
      "▶ 2     time.",
      "",
      "        Lots.",
      "",
      "▶ 3     End",
      "        ═══",
    ]
}

test "cues with no words between them each have a line" {
  expect lines_of("[[a]] b [[dim: a]] [[hide: a]].\n\n[[show: a]]\n\nc\n#\n#")
    == ["▶ 1     a b.", "▶ 2", "▶ 3", "", "▶ 4", "", "        c", "", "▶ 5", "▶ 6"]
}

test "a step that's no advance leaves no gap" {
  expect lines_of("[[a]] [[show: a]] b [[show: a]].\n\n[[show: a]]\n\nc")
    == ["▶ 1     a b.", "", "        c"]
}

test "prose is wrapped, and can't pass for a cue" {
  expect lines_of("▶ 1 {"word ".repeat(13)}") == ["        ▶ 1{" word".repeat(12)}", "        word"]
}

test "words don't run together at the end of a phrase" {
  expect lines_of(each("[[flour ]]and salt", "[[flour\n]]and salt")) == ["▶ 1     flour and salt"]
  expect lines_of("[[- flour]][[+ - salt]]") == ["▶ 1     flour salt"]
}

// A word, as prose or in a mark. Its space may be inside the mark, and two marks need none.
table Saying    | before: Str | after: Str {
  prose         | " "         | " "
  marked        | "[["        | "]]"
  joined        | "[[+ - "    | "]]"
  padded        | "[[ "       | " ]]"
  padded_joined | "[[+ "      | "\u{a0}]]"
  broken        | "[[+ "      | "\n]]"
}

test "each word is read by itself, wherever its spaces fall" (sayings: List<(Saying, Bool)>) {
  var source = "[[first]]", words: List<Text> = ["first"], has_space = false
  silent = each("[[+ dim: first]]", "[[+ put: unsaid ]]")
  for (saying, follows_silent_mark) in sayings {
    if follows_silent_mark { source.add(silent) }
    word = "w{words.size}"
    source.add(if saying is :prose and has_space { "" } else { saying.before })
    source.add("{word}{saying.after}")
    words.push(word)
    has_space = saying is not :marked | :joined
  }

  expect read_copy(source).flat_map(passage => passage) == words
}

// Returns the copy's words on one line, for a script whose marks are all joined to the first.
fn words_after_first(source: Str) -> Text { read_copy("[[first]] {source}")[1][1..].join(" ") }

const closers: List<Text> = [
  ".", ",", ";", ":", "!", "?", "…", ")", "}", "”", "’", "»", "\"", "'", "。", "」",
]

const other_signs: List<Text> = [
  "$", "€", "&", "%", "#", "@", "*", "/", "+", "-", "—", "(", "「", "¿", "„", "🙂",
]

type Sign = Int where 0 <= it < closers.size + other_signs.size

test "a phrase's last space is dropped just before closing punctuation that no word touches" (
  picks: List<(Sign, Bool)>,
) {
  padding = each(" ", "\u{a0}", "\n")
  (typed, read) =
    each((" next", " next"), ("", ""), ("next", "next"), ("5", "5"), ("[[+ next]]", "next"))

  // Marks that say nothing can fall anywhere among the signs.
  var written = "", signs = "", all_close = true
  for (pick, follows_silent_mark) in picks.first_items(3) {
    sign = (closers + other_signs)[pick]
    written.add(if follows_silent_mark { "[[+ put: unsaid]]{sign}" } else { sign })
    signs.add(sign)
    all_close = all_close and closers.has(sign)
  }

  is_touched = read is "next" | "5"
  space = if all_close and not is_touched { "" } else { " " }
  expect words_after_first("[[+ word{padding}]]{written}{typed}") == "word{space}{signs}{read}"
}

test "after a phrase's last space, a quote that could open or close goes by what follows it" {
  (after, expected) = each(
    ("« oui »", "word « oui »"),
    ("«. Dann", "word«. Dann"),
    ("“ und", "word“ und"),
    ("“… shall", "word “… shall"),
    ("‘... shall", "word ‘... shall"),
    ("”... and", "word”... and"),
  )

  expect words_after_first("[[+ word ]]{after}") == expected
}

test "an invisible character beside closing punctuation isn't a word that touches it" {
  after = each("\u{200f}, and", ",\u{200f} and")
  expect words_after_first("[[+ word ]]{after}") == "word{after}"
}

test "punctuation or the rest of a word can still touch a phrase" {
  expect lines_of("[[ flour ]], [[+ egg]]s") == ["▶ 1     flour, eggs"]
}

test "notes at the very top neither add a blank row nor take one away" {
  expect lines_of("[[+ put: a]]\n\nHello", with_notes: true) == ["  put   a", "        Hello"]
  expect lines_of("[[+ put: a]] [[dim: a]]", with_notes: true) == ["  put   a", "  dim   a", "▶ 1"]
  expect lines_of("[[+ put: a]]") == [""]
  expect lines_of("[[+ put: a]]", with_notes: true) == ["  put   a", ""]
}

test "joined marks that take two advances have each note above its own cue" {
  expect lines_of(
    "[[size: 16x4]] [[put: a]] [[+ put: b]] [[+ dim: a]] [[+ put: c]] [[+ show: a]]",
    with_notes: true,
  ) == ["  put   a", "  put   b", "  dim   a", "▶ 1", "  put   c", "▶ 2", "  show  a", "▶ 3"]
}

test "punctuation that goes back to a word can make it wide enough to be split" {
  expect lines_of("[[put: a]]!\n".repeat(65)).first_items(2)
    == ["▶ 1     {"!".repeat(64)}", "        !"]
}
