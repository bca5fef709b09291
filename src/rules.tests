// Checks the rules in NOTES.md on generated talks, by reading both printouts.
import ./author { Author, Move, Verb, crowding_moves, write_talk }
import ./jumbles { Scrap, Setting, jumble, text_of }
import ./mistake { Mistake }
import ./model
import ./printouts { Shown, read_copy, read_deck, read_notes }
import ./script
import ./talk

// These hold a long heading and the tallest path of phrases, and little else.
type CrowdedRows = Int where 11 <= it <= 14
type NarrowColumns = Int where 16 <= it <= 24
type FewRows = Int where 4 <= it <= 10

test "the rules hold however slides are divided" (moves: List<Move>, rows: CrowdedRows) {
  check_rules(write_talk(20, rows, moves))
}

test "the rules hold on slides of many parts" (seed: u64, rows: CrowdedRows) {
  check_rules(write_talk(20, rows, crowding_moves(seed)))
}

test "undivided slides match the model" (moves: List<Move>) {
  check_against_model(write_talk(60, 4 + 2 * min(moves.size, 400), moves.first_items(400)))
}

test "divided slides match the model" (moves: List<Move>, rows: CrowdedRows) {
  check_against_model(write_talk(20, rows, moves))
}

test "slides of many parts match the model" (seed: u64, rows: CrowdedRows) {
  check_against_model(write_talk(20, rows, crowding_moves(seed)))
}

test "a talk is refused just when something can't fit" (
  moves: List<Move>,
  columns: NarrowColumns,
  rows: FewRows,
) {
  author = write_talk(columns, rows, moves)
  if model.first_misfit(author) is some(expected) {
    expect talk.play(script.parse(author.source)) fails Mistake {
      line: expected.line,
      problem: expected.problem,
    }
  } else {
    check_rules(author)
    check_against_model(author)
  }
}

test "a step can't hide what it reveals, or undo its only:" (seed: u64) {
  for (source, problem) in write_talk(60, 16, crowding_moves(seed)).refused {
    expect script.parse(source) fails Mistake { line: source.count("\n") + 1, problem }
  }
}

// Three levels of one list, and a second item.
type Item = top | point | subpoint | sibling | other

// At the smaller size, the slide is divided.
test "whatever is joined to an only:, its phrase is bright or the script is refused" (
  named: Item,
  joined: List<(Verb, Item)>,
) {
  rows = each(4, 16)
  var source = "[[size: 20x{rows}]] [[- top]] [[-- point]] [[--- subpoint]] [[-- sibling]]"
    + "[[- other]] [[hide: top]] [[+ hide: other]]\n[[only: {named.name}]]"
  for (verb, item) in joined {
    longer = "{source}\n[[+ {verb.name}: {item.name}]]"
    screens = read_deck(longer, 20, rows) catch Mistake(found) {
      expect found.line == longer.count("\n") + 1 and verb is not :show
      continue
    }

    for cue, notes in read_notes(longer) {
      for phrase in notes.filter_map(note => note.strip_prefix("only ")) {
        expect screens[cue].rows.any(row => row.ends_with(" {phrase}") and not row.starts_with("~"))
      }
    }

    source = longer
  }
}

// Compares every row of every screen, the place of every cue, the notes, and the line of every
// warning.
fn check_against_model(author: Author) {
  expected = model.perform(author)
  screens = read_deck(author.source, author.columns, author.rows)
  expect screens.map(screen => screen.rows) == expected.screens.map(screen => screen.rows)
  expect read_copy(author.source) == expected.passages(author.spoken)

  // The opening notes run into those of the first cue if there's nothing to read between them.
  var notes = expected.screens.map(screen => screen.notes)
  if notes.size > 1 and expected.screens[1].word == 0 {
    notes[1] = replace(edit notes[0], []) + notes[1]
  }

  expect read_notes(author.source) == notes
  expect talk.play(script.parse(author.source)).idle_lines == expected.warned_lines
}

// Looks for what must never happen. This doesn't use the model, which could share a mistake.
fn check_rules(author: Author) {
  screens = read_deck(author.source, author.columns, author.rows)
  passages = read_copy(author.source)

  // Each advance has one cue, and the copy has all of her words.
  expect passages.size == screens.size
  for cue in 1..screens.size { expect screens[cue].label == "▶ {cue}" }
  expect passages.flat_map(words => words) == model.as_printed(author.spoken)

  // A phrase comes up at the last cue before she says it, which is next to it unless it's joined.
  // One that's put comes up too, and she never says it.
  for (phrase, mark) in author.new_phrases() {
    cue = screens.find_where(screen => screen.places.has(phrase.words[0])) else panic("never shown")
    if mark.purpose is :put {
      expect not passages.any(words => words.any(word => word.contains(phrase.words[0])))
      continue
    }

    said = passages[cue].map(word => word.chars.filter(c => c.is_digit() or c is 'a'..='z'))
    first = phrase.words[0].char_list()
    expect said.has(first) and (mark.is_joined or said[0] == first)
  }

  // No phrase comes up until all that's before its step has been said.
  for slide in author.slides {
    var step = slide.spot
    for mark in slide.marks {
      if not mark.is_joined { step = mark.spot }
      if not mark.adds_phrase() { continue }
      word = slide.phrases[mark.target].words[0]
      cue = screens.find_where(screen => screen.places.has(word)) else panic("never shown")
      words_before = passages[..cue].sum(words => words.size)
      expect words_before >= model.as_printed(author.spoken[..step.word]).size
      expect words_before <= model.as_printed(author.spoken[..mark.spot.word]).size
    }
  }

  check_onlys(author, screens, passages)

  // Going back changes only when things appear, and no only: changes a phrase's part or rows.
  expect places_in(author.source) == places_in(author.top_to_bottom())

  beats = talk.play(script.parse(author.source)).beats
  for cue, screen in screens {
    expect not screen.rows.any(row => row.contains("secret"))
    for slide in author.slides {
      for phrase in slide.phrases {
        if not phrase.words.any(word => screen.places.has(word)) { continue }
        expect phrase.words.all(word => screen.places.has(word))
        if phrase.parent is some(parent) {
          expect slide.phrases[parent].words.all(word => screen.places.has(word))
        }
      }
    }

    if cue == 0 { continue }

    // A heading names its slide and its part. Without one, nothing that's printed does.
    before = screens[cue - 1]
    is_same_part = if screen.header() is some(header) {
      before.header() == header
    } else {
      beats[cue - 1].slide == beats[cue].slide
        and beats[cue - 1].screen.page == beats[cue].screen.page
    }

    if is_same_part {
      expect before.rows != screen.rows
      for word, place in before.places {
        if screen.places.get(word) is some(now) { expect now == place }
      }
    }
  }
}

// As she says the word after an only:, its phrase is up and bright, with nothing but its points and
// parents. One that another mark or a heading overtakes is left to the model.
fn check_onlys(author: Author, screens: [Shown], passages: [List<Text>]) {
  for index, slide in author.slides {
    slide_end = author.slides.get(index + 1)?.spot.word else author.spoken.size
    for at, mark in slide.marks {
      next = slide.marks.get(at + 1)
      is_overtaken =
        (next?.is_joined else false) or (next?.spot.word else slide_end) == mark.spot.word
      if mark.purpose is not :change(:only) or is_overtaken { continue }

      words_before = model.as_printed(author.spoken[..mark.spot.word]).size
      var cue = 0
      while passages[..=cue].sum(words => words.size) <= words_before { cue += 1 }

      screen = screens[cue]
      for word in slide.phrases[mark.target].words {
        (row, _) = screen.places.get(word) else panic("not on the screen")
        expect not screen.rows[row].starts_with("~")
      }

      for other, phrase in slide.phrases {
        if screen.places.has(phrase.words[0]) {
          expect slide.is_under(other, mark.target) or slide.is_under(mark.target, other)
        }
      }
    }
  }
}

// Returns every line that's ever shown, with its slide, its part and its row.
fn places_in(source: Str) -> Set<(Int, Int, Int, Text)> {
  var places = Set<(Int, Int, Int, Text)>()
  for beat in talk.play(script.parse(source)).beats {
    for row, line in beat.screen.lines {
      if line.text != "" { places.add((beat.slide, beat.screen.page, row, line.text)) }
    }
  }

  places
}

test "any jumble is refused with a line, or fits its slides and has its cues" (picks: List<Scrap>) {
  source = jumble(picks, each(Setting.all))
  screens = read_deck(source, 16, 6) catch Mistake(found) {
    expect 1 <= found.line <= source.count("\n") + 1
    return
  }

  expect read_copy(source).size == screens.size and read_notes(source).size == screens.size
}

// Writes text on one line, so that none of it is markup.
fn escaped(text: Str) -> Text {
  var plain = text.replace("\n", " ")
  for sign in [`\`, "[", "]", "#", "+", "-", ":", "—", "："] {
    plain = plain.replace(sign, `\` + sign)
  }

  plain
}

// Two of these fit on a slide of 40x60, and none is blank.
fn sample(picks: [Scrap]) -> Text { "<{text_of(picks.first_items(20))}>" }

fn without_spaces(text: Str) -> Text { text.words().list().join("") }

// The proofs begin after a script is split into tokens, so this tries that on awkward text.
test "whatever the text, all of it is read, and only what's marked is shown" (
  heading: List<Scrap>,
  before: List<Scrap>,
  phrase: List<Scrap>,
  after: List<Scrap>,
) {
  (title, opening) = (sample(heading), sample(before))
  (marked, closing) = (sample(phrase), sample(after))
  source =
    "[[size: 40x60]]\n# {escaped(title)}\n{escaped(opening)}[[{escaped(marked)}]]{escaped(closing)}"

  shown = read_deck(source, 40, 60).map(screen => without_spaces(screen.rows.join("")))
  header = without_spaces(title) + "─".repeat(40)
  expect shown == [header, header + without_spaces(marked)]

  said = read_copy(source).map(words => words.join(""))
  expect said == [without_spaces(title + opening), without_spaces(marked + closing)]
}
