// Checks the rules in NOTES.md on generated talks, by reading the printed slides and the printed
// reading copy as a speaker would.
import unicode
import ./deck
import ./mistake { Mistake }
import ./reading_copy
import ./script
import ./talk

type Small = Int where 0 <= it <= 3

type Move =
  | heading
  | paragraph
  | phrase(is_joined: Bool, dashes: Small, length: Small)
  | dim(is_joined: Bool, back: u8)
  | show(is_joined: Bool, back: u8)
  | hide(back: u8)

// Every word of a generated phrase is unique, so it can be found in the output.
data Written { words: List<Text>, dashes: Int, parent: Int?, slide: Int, is_joined: Bool }

// `look` is "" for a hidden phrase, "~" for a dim one and " " for a bright one. `steps` has the
// slide's number and the looks after each step, as they'd be if no slide were divided.
type Author {
  source: Text,
  spoken: List<Text> = [],
  phrases: List<Written> = [],
  slide: Int = 0,
  looks: List<Text> = [],
  steps: List<(Int, List<Text>)> = [],
}

fn write_talk(size: Str, moves: [Move]) -> Author {
  var author = Author { source: "[[size: {size}]]\n# H0\n", spoken: ["H0"] }
  for at, move in moves {
    author.make(move)
    author.source.add(" secret{at} ")
    author.spoken.push("secret{at}")
  }

  author.end_step()
  author
}

fn Author.make(edit self, move: Move) {
  match move {
    :heading => {
      @end_step()
      @slide += 1
      @looks = @looks.map(_ => "")
      @source.add("\n# H{@slide}\n")
      @spoken.push("H{@slide}")
    }
    :paragraph => @source.add("\n\n")
    :phrase(is_joined, dashes, length) => @add_phrase(is_joined, dashes, length)
    :dim(is_joined, back) => @change("dim", is_joined, back)
    :show(is_joined, back) => @change("show", is_joined, back)
    :hide(back) => @change("hide", false, back)
  }
}

fn Author.end_step(edit self) { @steps.push((@slide, @looks)) }

fn Author.add_mark(edit self, is_joined: Bool, inside: Str) {
  if not is_joined { @end_step() }
  @source.add(if is_joined { "[[+ {inside}]]" } else { "[[{inside}]]" })
}

fn Author.add_phrase(edit self, is_joined: Bool, wanted_dashes: Int, length: Int) {
  above = if @phrases.last() is some(last) and last.slide == @slide { last.dashes } else { 0 }
  dashes = min(wanted_dashes, above + 1)
  parent = if dashes > 1 {
    @phrases.find_last_where(each => each.dashes == dashes - 1)
  } else {
    none
  }

  words = List.filled_by(length + 1, at => "w{@phrases.size}x{at}")
  @add_mark(is_joined, "{"-".repeat(dashes)} {words.join(" ")}")
  @spoken.extend(words)
  @phrases.push(Written { words, dashes, parent, slide: @slide, is_joined })
  @looks.push(" ")
  @bring_back_parents(@phrases.size - 1)
}

fn Author.change(edit self, verb: Str, is_joined: Bool, back: u8) {
  count = @phrases.count(each => each.slide == @slide)
  if count == 0 { return }

  target = @phrases.size - 1 - Int(back) % count
  @add_mark(is_joined, "{verb}: {@phrases[target].words[0]}")
  for at in 0..@phrases.size {
    if not @is_under(at, target) { continue }
    if verb == "show" { @looks[at] = " " }
    if verb == "hide" { @looks[at] = "" }
    if verb == "dim" and @looks[at] == " " { @looks[at] = "~" }
  }

  if verb == "show" { @bring_back_parents(target) }
}

fn Author.is_under(self, at: Int, target: Int) -> Bool {
  at == target or (@phrases[at].parent is some(parent) and @is_under(parent, target))
}

fn Author.bring_back_parents(edit self, child: Int) {
  for at in 0..child {
    if @is_under(child, at) and @looks[at] == "" { @looks[at] = " " }
  }
}

// A printed screen: its label, its rows without the box, and the row and column of each word.
data Shown { label: Text, rows: List<Text> = [], places: Map<Text, (Int, Int)> = Map() }

fn read_deck(source: Str, columns: Int, rows: Int) -> List<Shown> {
  var screens = List<Shown>()
  for box in deck.format(talk.play(script.parse(source))).split_text("\n\n") {
    lines = box.lines()
    expect lines.size == rows + 2 and lines.all(line => unicode.display_width(line) == columns + 6)
    var screen = Shown { label: lines[0].trim_prefix("┌─ ").cut_text(" ─").0 }
    for row, line in lines[1..rows + 1] {
      screen.rows.push(line.trim_prefix("│").trim_suffix("│"))
      for word in line.words() {
        (before, _) = line.cut_text(word)
        if word.starts_with("w") { screen.places[word] = (row, before.char_count()) }
      }
    }

    screens.push(screen)
  }

  screens
}

// Returns the words that are read at the start, and then after each cue.
fn read_copy(source: Str) -> List<List<Text>> {
  var passages: List<List<Text>> = [[]]
  for line in reading_copy.format(talk.play(script.parse(source))).lines() {
    words = line.words().map(word => "{word}")
    has_cue = line.starts_with("▶")
    if has_cue {
      expect words[1] == "{passages.size}"
      passages.push([])
    }

    for word in words[if has_cue { 2 } else { 0 }..] {
      if not word.starts_with("═") { passages[passages.size - 1].push(word) }
    }
  }

  passages
}

fn Shown.look_of(self, phrase: Written) -> Text {
  (row, _) = @places.get(phrase.words[0]) else return ""
  @rows[row][..1]
}

// These hold the heading and the tallest path of phrases, and little else.
type CrowdedRows = Int where 11 <= it <= 14

test "the rules hold however slides are divided" (moves: List<Move>, rows: CrowdedRows) {
  author = write_talk("20x{rows}", moves)
  screens = read_deck(author.source, 20, rows)
  passages = read_copy(author.source)

  // Each advance has one cue, and the copy has all of her words.
  expect passages.size == screens.size
  for cue in 1..screens.size { expect screens[cue].label == "▶ {cue}" }
  expect passages.flat_map(words => words) == author.spoken

  // A phrase comes up at the last cue before she says it, which is next to it unless it's joined.
  for phrase in author.phrases {
    cue = screens.find_where(screen => screen.places.has(phrase.words[0])) else panic("never shown")
    expect passages[cue].has(phrase.words[0])
    expect phrase.is_joined or passages[cue][0] == phrase.words[0]
  }

  for cue, screen in screens {
    expect not screen.rows.any(row => row.contains("secret"))
    for phrase in author.phrases {
      if not phrase.words.any(word => screen.places.has(word)) { continue }
      expect phrase.words.all(word => screen.places.has(word))
      if phrase.parent is some(parent) { expect screen.look_of(author.phrases[parent]) != "" }
    }

    // The first two rows name the slide and its part.
    if cue > 0 and screens[cue - 1].rows[..2] == screen.rows[..2] {
      expect screens[cue - 1].rows != screen.rows
      for word, place in screens[cue - 1].places {
        if screen.places.get(word) is some(now) { expect now == place }
      }
    }
  }
}

test "undivided slides match a plain model of the steps" (moves: List<Move>) {
  rows = 4 + 2 * min(moves.size, 400)
  author = write_talk("60x{rows}", moves.first_items(400))
  var expected = author.steps.map(((slide, looks)) => {
    ("H{slide}", looks + List.filled(author.phrases.size - looks.size, ""))
  })

  expected.dedup()

  actual = read_deck(author.source, 60, rows).map(screen => {
    (
      "{screen.rows.join("").trim().cut(' ').0}",
      author.phrases.map(phrase => screen.look_of(phrase)),
    )
  })

  expect actual == expected
}

type Scrap = Int where 0 <= it < scraps.size

const scraps: List<Text> = [
  "[[",
  "]]",
  "[[a]]",
  "[[- a]]",
  "[[-- 水]]",
  "[[+ ",
  "[[- ",
  "[[dim: a]]",
  "[[+ hide: a]]",
  "[[show: a]]",
  "\n",
  "\n\n",
  "\n# ",
  " ",
  "\t",
  "a",
  "\\",
  "\"",
  "(",
  ".",
  "…",
  "▶ 1",
  "水",
  "👩‍👩‍👧",
  "\u{301}",
  "\u{ad}",
  "\u{a0}",
  "\u{3000}",
  "\u{200f}",
  "https://example.org/a/long/path",
]

test "any jumble is refused with a line, or fits its slides and has its cues" (picks: List<Scrap>) {
  jumble = picks.map(pick => scraps[pick]).join("")
  before = each("", "# ", "[[- a ")
  source = "[[size: 16x6]]\n{before}{jumble}{if before.starts_with("[") { "]]" } else { "" }}"
  screens = read_deck(source, 16, 6) catch Mistake(found) {
    expect 1 <= found.line <= source.count("\n") + 1
    return
  }

  expect read_copy(source).size == screens.size
}
