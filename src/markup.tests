import ./helpers { contents, first }
import ./mistake { Problem }
import ./tokens { split }

test "each kind of mark" {
  expect first("[[a line]]") == :mark(false, :phrase(0, "a line", false))
  expect first("[[ --  nested\n  point ]]") == :mark(false, :phrase(2, "nested point", true))
  expect first("[[+ - item]]") == :mark(true, :phrase(1, "item", false))
  expect first("[[dim:item]]") == :mark(false, :change(:dim, "item"))
  expect first("[[+ hide: item]]") == :mark(true, :change(:hide, "item"))
  expect first("[[show: item]]") == :mark(false, :change(:show, "item"))
  expect first("[[only: item]]") == :mark(false, :change(:only, "item"))
  expect first("[[under: item]]") == :mark(false, :under("item"))
  expect first("[[put:a line]]") == :mark(false, :put(0, "a line"))
  expect first("[[+ put: --\n point ]]") == :mark(true, :put(2, "point"))
}

test "text that only looks like markup is kept" {
  expect first("#1 fan") == :prose("#1 fan ")
  expect first(`\# a [b] \[\[c\]\] C:\é \\`) == :prose(`# a [b] [[c]] C:\é \ `)
  expect first("#\u{fe0f}\u{20e3} key") == :prose("#\u{fe0f}\u{20e3} key ")
  expect first("[[the\n  # of loaves]]") == :mark(false, :phrase(0, "the # of loaves", false))
  expect first("[[-5 or +5]]") == :mark(false, :phrase(0, "-5 or +5", false))
  expect first(`[[\++ i]]`) == :mark(false, :phrase(0, "++ i", false))
  expect first("[[a[0]]]") == :mark(false, :phrase(0, "a[0]", false))
  expect first(`[[dim\: lights]]`) == :mark(false, :phrase(0, "dim: lights", false))
  expect first("[[- dim: lights]]") == :mark(false, :phrase(1, "dim: lights", false))
}

test "a backslash before a long dash or a wide colon is dropped, wherever it stands" {
  sign = each("–", "—", "：")
  (typed, shown) = each((`\` + sign, "{sign}"), (`\\` + sign, `\` + sign))
  expect contents("# {typed} a\n{typed}b[[{typed} c]][[dim: {typed} c]]") == [
    :heading("{shown} a"),
    :prose("{shown}b"),
    :mark(false, :phrase(0, "{shown} c", false)),
    :mark(false, :change(:dim, "{shown} c")),
    :prose(" "),
    :paragraph_end,
  ]
}

test "a backslash is kept before other punctuation that isn't ASCII" {
  expect first(`\“a\… \− \；`) == :prose(`\“a\… \− \； `)
}

test "headings of any level, from any editor" {
  expect contents("\u{feff}## One\t two \r\n#\r\n") == [:heading("One two"), :heading("")]
}

test "a heading that can't be seen is empty" {
  expect first(each("# \u{a0}", "# \u{200b}")) == :heading("")
}

test "a mark needs words" {
  inside = each("", " ", "-", "+", "+ -- ", "\u{200b}")
  expect split("[[{inside}]]") fails Mistake { line: 1, problem: :empty_mark }
}

test "an instruction needs a name" {
  inside = each("dim:", "only:", "under:", "+ show: \u{200b}")
  expect split("[[{inside}]]") fails Mistake { line: 1, problem: :empty_instruction }
}

test "put: needs words" {
  expect split(each("[[put:]]", "[[+ put: \u{200b}]]")) fails Mistake {
    line: 1,
    problem: :empty_put,
  }

  expect split("[[put: -- ]]") fails Mistake { line: 1, problem: :empty_mark }
}

test "a mistyped mark is refused at the line where it opens" {
  (inside, problem) = each(
    ("\n Dim\n: a", Problem.mistyped_instruction),
    ("+ size: 40x10", Problem.mistyped_instruction),
    ("+\n–\na", Problem.mistyped_signs),
    ("++ i", Problem.mistyped_signs),
    ("Put: a", Problem.mistyped_instruction),
    ("under : a", Problem.mistyped_instruction),
    ("Only: a", Problem.mistyped_instruction),
    ("put: only: a", Problem.markup_after_put),
    ("put:\n-a", Problem.mistyped_signs),
    ("put:\n+ a", Problem.markup_after_put),
    ("put: size: 40x10", Problem.markup_after_put),
    ("+ --\nput: a", Problem.put_after_dashes),
    ("put: - p\u{200b}ut:a", Problem.put_after_dashes),
  )

  expect split("one\n[[{inside}]]") fails Mistake { line: 2, problem }
}

test "what follows a list item's dashes and space is mistyped only if it's exactly put:" {
  words = each(
    "Show: Hamlet",
    "size: 40x10",
    "--verbose",
    "— Mark Twain",
    "+ a",
    "Put: a",
    "put : a",
    "put：a",
    "under: a",
  )
  expect first("[[- {words}]]") == :mark(false, :phrase(1, words, false))
  expect first("[[put: - {words}]]") == :mark(false, :put(1, words))
  expect first(`[[- put\: a]]`) == :mark(false, :phrase(1, "put: a", false))
}

test "other slips are shown as typed" {
  words = each("dimm: flour", "dim flour", "Showtime: 8", "-5 degrees", "+1", "-$61,000", "--> a")
  expect first("[[{words}]]") == :mark(false, :phrase(0, words, false))
}

test "a heading isn't lost to a space that's stray or of another kind" {
  line = each("#\u{a0}B", "#\u{3000}B", "\u{feff}# B", "\u{200f}# B")
  expect contents("# A\n{line}") == [:heading("A"), :heading("B")]
  expect split("# A\n # B") fails Mistake { line: 2, problem: :indented_heading }
}

test "a mark that sets the direction of a word stays with it" {
  expect first("# \u{200f}A") == :heading("\u{200f}A")
  expect first("[[\u{200f}a]]") == :mark(false, :phrase(0, "\u{200f}a", false))
}

test "a no-break space can follow a mark's sign" {
  expect first("[[+\u{a0}-\u{a0}item]]") == :mark(true, :phrase(1, "item", false))
}

test "an invisible character inside a verb or a run of signs doesn't turn it into words" {
  expect first("[[dim\u{200b}: a]]") == :mark(false, :change(:dim, "a"))
  expect first("[[-\u{2060}- a]]") == :mark(false, :phrase(2, "a", false))
  expect first("#\u{200e}# A") == :heading("A")
}

// Something that a speaker can't see. The spaces are a tab and all of Unicode's.
type Space = Int where 0 <= it < spaces.size
type Invisible = Int where 0 <= it < invisibles.size

const spaces = " \t\u{a0}\u{1680}\u{202f}\u{205f}\u{3000}".char_list()
  + List.filled_by(11, at => Char.of(u32(0x2000 + at)) else panic("it's a space"))

const invisibles = "\u{ad}\u{200b}\u{200e}\u{200f}\u{202b}\u{2060}\u{2067}\u{feff}".char_list()

fn unseen(picks: [Invisible]) -> Text { picks.map(pick => "{invisibles[pick]}").join("") }

test "markup means what it looks like, whatever its spaces are" (
  space: Space,
  more: List<Space>,
  invisible: List<Invisible>,
) {
  // _ stands for some spaces, and ^ for what has no width.
  pattern = each(
    "^#^_A",
    "^##^_",
    "^#^#^_A",
    "^#^",
    "[[^-^_a]]",
    "[[_--_a]]",
    "[[_-^-^-_a]]",
    "[[^+^_-_a]]",
    "[[+_^d^i^m^:_a]]",
    "[[_^h^i^d^e^:_a]]",
    "[[^s^h^o^w^:a]]",
    "[[_^p^u^t^:^_a]]",
    "[[+_put:^-^-_a]]",
    "[[_^u^n^d^e^r^:^_a]]",
    "[[_^s^i^z^e^:_^20x6^_]]",
  )

  gap = ([space] + more).map(pick => "{spaces[pick]}").join("")
  typed = pattern.replace("_", gap).replace("^", unseen(invisible))
  expect contents("x\n{typed}") == contents("x\n{pattern.replace("_", " ").replace("^", "")}")
}

test "a line that looks like a heading is never taken for prose" (
  before: List<Invisible>,
  indent: List<Space>,
  space: Space,
) {
  line = "{unseen(before)}{indent.map(pick => "{spaces[pick]}").join("")}#{spaces[space]}A"
  if indent.is_empty() {
    expect contents("x\n{line}").last() == :heading("A")
  } else {
    expect split("x\n{line}") fails Mistake { line: 2, problem: :indented_heading }
  }
}
