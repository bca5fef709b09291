import ./script

// Lays out a script's first slide, and returns the rows of each page.
fn pages_of(source: Str) -> List<List<Text>> {
  parsed = script.parse(source)
  slide = parsed.slides[0]
  layout = lay_out(slide.line, slide.heading, slide.outline, parsed.size)
  layout.pages.map(page => page.rows.map(row => row.text))
}

test "phrases are indented by level, and wrap under themselves" {
  expect pages_of(
    "[[size: 16x9]]\n# Bread\n[[You need]] [[- flour]] [[-- strong white or rye]] [[--- fresh]]"
  )
    == [
      [
        "Bread", "────────────────", "", "You need", "", "• flour", "  – strong white",
        "    or rye", "    · fresh",
      ],
    ]
}

test "each part of a divided slide has the heading and its number" {
  expect pages_of("[[size: 16x5]]\n# Bread\n[[- flour]] [[-- wheat]] [[-- rye]]") == [
    ["Bread", "──────────── 1/2", "", "• flour", "  – wheat"],
    ["Bread", "──────────── 2/2", "", "• flour", "  – rye"],
  ]
}

test "a heading by itself is centered, and a slide needn't have one" {
  expect pages_of("[[size: 16x5]]\n# Rest") == [["", "", "      Rest"]]
  expect pages_of("[[size: 16x5]]\n#\n[[Rest]]") == [["", "Rest"]]
}

test "long words and wide characters stay inside the slide" {
  expect pages_of("[[size: 16x4]] [[- abcdefghijklmnopq]]") == [["", "• abcdefghijklmn", "  opq"]]
  expect pages_of("[[size: 16x4]] [[https://abcdefghijklmnopqrs]]")
    == [["", "https://abcdefgh", "ijklmnopqrs"]]
  expect pages_of("[[size: 16x4]] [[- 日本語日本語日本語]]") == [["", "• 日本語日本語日", "  本語"]]
}

test "what can't fit is refused" {
  long = "sixteen-columns! ".repeat(5)
  expect pages_of("[[size: 16x4]]\n# {long}\n{each("", "[[a]]")}") fails Mistake {
    line: 2,
    problem: :heading_too_big,
  }

  expect pages_of("[[size: 16x4]]\n# A\n[[{long}]]") fails Mistake { line: 3, problem: :too_tall }

  stairs = List.filled_by(8, at => "[[{"-".repeat(at + 1)} a]]").join("\n")
  expect pages_of("[[size: 16x40]] {stairs}") fails Mistake { line: 8, problem: :too_deep }
}

test "a heading that fills the slide leaves no room for its rule" {
  full = "[[size: 16x4]]\n# {"sixteen-columns! ".repeat(4)}\n"
  expect pages_of(full).size == 1
  expect pages_of("{full}[[a]]") fails Mistake { line: 2, problem: :heading_too_big }
}

test "a character that's wider than the room beside its bullet is refused" {
  stairs = List.filled_by(7, at => "[[{"-".repeat(at + 1)} a]]").join(" ")
  expect pages_of("[[size: 17x40]] {stairs}\n[[-------- a]]").size == 1
  expect pages_of("[[size: 17x40]] {stairs}\n[[-------- 水]]") fails Mistake {
    line: 2,
    problem: :too_deep,
  }
}
