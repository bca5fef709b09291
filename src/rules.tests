// Checks the rules in NOTES.md on generated talks, by reading both printouts.
import ./author { Move, write_talk }
import ./mistake { Mistake }
import ./printouts { read_copy, read_deck }

// These hold the heading and the tallest path of phrases, and little else.
type CrowdedRows = Int where 11 <= it <= 14

test "the rules hold however slides are divided" (moves: List<Move>, rows: CrowdedRows) {
  author = write_talk("20x{rows}", moves)
  screens = read_deck(author.source, 20, rows)
  passages = read_copy(author.source)

  // Each advance has one cue, and the copy has all of her words.
  expect passages.size == screens.size
  for cue in 1..screens.size { expect screens[cue].label == "▶ {cue}" }
  expect passages.flat_map(words => words) == author.spoken

  // A phrase comes up at the last cue before she says it, which is next to it unless it's joined.
  for phrase in author.phrases {
    cue = screens.find_where(screen => screen.places.has(phrase.words[0])) else panic("never shown")
    expect passages[cue].has(phrase.words[0])
    expect phrase.is_joined or passages[cue][0] == phrase.words[0]
  }

  for cue, screen in screens {
    expect not screen.rows.any(row => row.contains("secret"))
    for phrase in author.phrases {
      if not phrase.words.any(word => screen.places.has(word)) { continue }
      expect phrase.words.all(word => screen.places.has(word))
      if phrase.parent is some(parent) { expect screen.look_of(author.phrases[parent]) != "" }
    }

    // The first two rows name the slide and its part.
    if cue > 0 and screens[cue - 1].rows[..2] == screen.rows[..2] {
      expect screens[cue - 1].rows != screen.rows
      for word, place in screens[cue - 1].places {
        if screen.places.get(word) is some(now) { expect now == place }
      }
    }
  }
}

test "undivided slides match a plain model of the steps" (moves: List<Move>) {
  rows = 4 + 2 * min(moves.size, 400)
  author = write_talk("60x{rows}", moves.first_items(400))
  var expected = author.steps.map(((slide, looks)) => {
    ("H{slide}", looks + List.filled(author.phrases.size - looks.size, ""))
  })

  expected.dedup()

  actual = read_deck(author.source, 60, rows).map(screen => {
    (
      "{screen.rows.join("").trim().cut(' ').0}",
      author.phrases.map(phrase => screen.look_of(phrase)),
    )
  })

  expect actual == expected
}

type Scrap = Int where 0 <= it < scraps.size

const scraps: List<Text> = [
  "[[",
  "]]",
  "[[a]]",
  "[[- a]]",
  "[[-- 水]]",
  "[[+ ",
  "[[- ",
  "[[dim: a]]",
  "[[+ hide: a]]",
  "[[show: a]]",
  "\n",
  "\n\n",
  "\n# ",
  " ",
  "\t",
  "a",
  "\\",
  "\"",
  "(",
  ".",
  "…",
  "▶ 1",
  "水",
  "👩‍👩‍👧",
  "\u{301}",
  "\u{ad}",
  "\u{a0}",
  "\u{3000}",
  "\u{200f}",
  "https://example.org/a/long/path",
]

test "any jumble is refused with a line, or fits its slides and has its cues" (picks: List<Scrap>) {
  jumble = picks.map(pick => scraps[pick]).join("")
  before = each("", "# ", "[[- a ")
  source = "[[size: 16x6]]\n{before}{jumble}{if before.starts_with("[") { "]]" } else { "" }}"
  screens = read_deck(source, 16, 6) catch Mistake(found) {
    expect 1 <= found.line <= source.count("\n") + 1
    return
  }

  expect read_copy(source).size == screens.size
}
