import ./helpers { contents }

test "a script is split into headings, prose and marks" {
  expect contents("# Bread\nIt needs [[- flour]].\n\n\nThat's all.") == [
    :heading("Bread"),
    :prose("It needs "),
    :mark(false, :phrase(1, "flour", false)),
    :prose(". "),
    :paragraph_end,
    :prose("That's all. "),
    :paragraph_end,
  ]
}

test "a mark that's left open is refused at the line where it opens" {
  rest = each("", "\n\nsecret]]", "\n# Next]]", "\nsecret [[b]]")
  expect split("one\n[[a{rest}") fails Mistake { line: 2, problem: :unclosed_mark }
}

test "other mistakes" {
  expect split("one\n[a]]") fails Mistake { line: 2, problem: :unopened_mark }
  expect split("# A [[b]]") fails Mistake { line: 1, problem: :mark_in_heading }
  expect split("a\n".bytes + [0xff]) fails Mistake { line: 2, problem: :not_utf8 }
  expect split(each("a\x1b[2J", "# a\rb")) fails Mistake { line: 1, problem: :control_character }
}

test "a bracket of the prose isn't taken into the mark that it touches" {
  aside = each("[see [[flour]]]", "[[[dim: flour]] pause]", "[[[- flour]]]")
  expect split("one\n{aside}") fails Mistake { line: 2, problem: :loose_bracket }
}

// A piece of a phrase whose brackets are in pairs.
table Term | text: Str | shown: Str {
  word     | "a"       | "a"
  space    | " "       | " "
  index    | "[0]"     | "[0]"
  escaped  | `\[`      | "["
  closer   | `\]`      | "]"
  slash    | `\\`      | `\`
}

test "a mark has its own brackets and none of the prose's, or else it's refused" (
  before: List<Term>,
  after: List<Term>,
) {
  (opening, closing) = (each("", "[", "[so "), each("", "]", " so]"))
  terms = before + [Term.word] + after
  last = each("", "[b[0]]")
  inside = terms.map(term => term.text).join("") + last
  shown = (terms.map(term => term.shown).join("") + last).words().list().join(" ")

  found = contents("{opening}[[{inside}]]{closing}") catch Mistake(_) {
    expect opening == "[" or closing == "]"
    return
  }

  expect found.filter(content => content is :mark(_, _))
    == [:mark(false, :phrase(0, shown, inside.ends_with(" ")))]
}
