// Checks the rules in NOTES.md on generated talks, by reading both printouts.
import ./author { Author, Move, Verb, crowding_moves, write_talk }
import ./harms { Printed, places_in }
import ./jumbles { Scrap, Setting, jumble, text_of }
import ./mistake { Mistake }
import ./model
import ./printouts { read_copy, read_deck, read_notes }
import ./script
import ./talk

// These hold a long heading and the tallest path of phrases, and little else.
type CrowdedRows = Int where 11 <= it <= 14
type NarrowColumns = Int where 16 <= it <= 24
type FewRows = Int where 4 <= it <= 10

test "the rules hold however slides are divided" (moves: List<Move>, rows: CrowdedRows) {
  check_rules(write_talk(20, rows, moves))
}

test "the rules hold on slides of many parts" (seed: u64, rows: CrowdedRows) {
  check_rules(write_talk(20, rows, crowding_moves(seed)))
}

test "undivided slides match the model" (moves: List<Move>) {
  check_against_model(write_talk(60, 4 + 2 * min(moves.size, 400), moves.first_items(400)))
}

test "divided slides match the model" (moves: List<Move>, rows: CrowdedRows) {
  check_against_model(write_talk(20, rows, moves))
}

test "slides of many parts match the model" (seed: u64, rows: CrowdedRows) {
  check_against_model(write_talk(20, rows, crowding_moves(seed)))
}

test "a talk is refused just when something can't fit" (
  moves: List<Move>,
  columns: NarrowColumns,
  rows: FewRows,
) {
  author = write_talk(columns, rows, moves)
  if model.first_misfit(author) is some(expected) {
    expect talk.play(script.parse(author.source)) fails Mistake {
      line: expected.line,
      problem: expected.problem,
    }
  } else {
    check_rules(author)
    check_against_model(author)
  }
}

test "a step can't hide what it reveals, or undo its only:" (seed: u64) {
  for (source, problem) in write_talk(60, 16, crowding_moves(seed)).refused {
    expect script.parse(source) fails Mistake { line: source.count("\n") + 1, problem }
  }
}

// Three levels of one list, and a second item.
type Item = top | point | subpoint | sibling | other

// At the smaller size, the slide is divided.
test "whatever is joined to an only:, its phrase is bright or the script is refused" (
  named: Item,
  joined: List<(Verb, Item)>,
) {
  rows = each(4, 16)
  var source = "[[size: 20x{rows}]] [[- top]] [[-- point]] [[--- subpoint]] [[-- sibling]]"
    + "[[- other]] [[hide: top]] [[+ hide: other]]\n[[only: {named.name}]]"
  for (verb, item) in joined {
    longer = "{source}\n[[+ {verb.name}: {item.name}]]"
    screens = read_deck(longer, 20, rows) catch Mistake(found) {
      expect found.line == longer.count("\n") + 1 and verb is not :show
      continue
    }

    for cue, notes in read_notes(longer) {
      for phrase in notes.filter_map(note => note.strip_prefix("only ")) {
        expect screens[cue].rows.any(row => row.ends_with(" {phrase}") and not row.starts_with("~"))
      }
    }

    source = longer
  }
}

// Checks the rules that NOTES.md numbers, but for those on mistyping, names and numbers, which have
// their own tests. Each search returns what breaks its rule, so a failure names the rule and shows
// what broke it.
fn check_rules(author: Author) {
  printed = Printed(author)

  // Rule 1: there's one cue for every advance, in order, at its mark.
  expect printed.passages.size == printed.screens.size
  expect printed.cues_with_wrong_labels() == []
  expect printed.cues_that_change_nothing() == []
  expect printed.phrases_said_away_from_their_cues() == []

  // Rules 2 to 5: nothing moves, points have their parents, prose stays off, and phrases are whole.
  expect printed.cues_that_move_text() == []
  expect printed.points_without_parents() == []
  expect printed.rows_with_prose() == []
  expect printed.phrases_never_shown() == []
  expect printed.phrases_shown_in_part() == []

  // Rule 6: the copy has all of her words, and none that's put.
  expect printed.words_in_copy() == model.as_printed(author.spoken)
  expect printed.puts_that_are_said() == []

  // Rules 8 to 10: each phrase comes up in its step and has its own rows, and an only: holds.
  expect printed.phrases_shown_out_of_turn() == []
  expect places_in(author.source) == places_in(author.top_to_bottom())
  expect printed.onlys_that_fail() == []
}

// Compares every row of every screen, the place of every cue, the notes, and the line of every
// warning.
fn check_against_model(author: Author) {
  expected = model.perform(author)
  screens = read_deck(author.source, author.columns, author.rows)
  expect screens.map(screen => screen.rows) == expected.screens.map(screen => screen.rows)
  expect read_copy(author.source) == expected.passages(author.spoken)

  // The opening notes run into those of the first cue if there's nothing to read between them.
  var notes = expected.screens.map(screen => screen.notes)
  if notes.size > 1 and expected.screens[1].word == 0 {
    notes[1] = replace(edit notes[0], []) + notes[1]
  }

  expect read_notes(author.source) == notes
  expect talk.play(script.parse(author.source)).idle_lines == expected.warned_lines
}

test "any jumble is refused with a line, or fits its slides and has its cues" (picks: List<Scrap>) {
  source = jumble(picks, each(Setting.all))
  screens = read_deck(source, 16, 6) catch Mistake(found) {
    expect 1 <= found.line <= source.count("\n") + 1
    return
  }

  expect read_copy(source).size == screens.size and read_notes(source).size == screens.size
}

// Writes text on one line, so that none of it is markup.
fn escaped(text: Str) -> Text {
  var plain = text.replace("\n", " ")
  for sign in [`\`, "[", "]", "#", "+", "-", ":", "—", "："] {
    plain = plain.replace(sign, `\` + sign)
  }

  plain
}

// Two of these fit on a slide of 40x60, and none is blank.
fn sample(picks: [Scrap]) -> Text { "<{text_of(picks.first_items(20))}>" }

fn without_spaces(text: Str) -> Text { text.words().list().join("") }

// The proofs begin after a script is split into tokens, so this tries that on awkward text.
test "whatever the text, all of it is read, and only what's marked is shown" (
  heading: List<Scrap>,
  before: List<Scrap>,
  phrase: List<Scrap>,
  after: List<Scrap>,
) {
  (title, opening) = (sample(heading), sample(before))
  (marked, closing) = (sample(phrase), sample(after))
  source =
    "[[size: 40x60]]\n# {escaped(title)}\n{escaped(opening)}[[{escaped(marked)}]]{escaped(closing)}"

  shown = read_deck(source, 40, 60).map(screen => without_spaces(screen.rows.join("")))
  header = without_spaces(title) + "─".repeat(40)
  expect shown == [header, header + without_spaces(marked)]

  said = read_copy(source).map(words => words.join(""))
  expect said == [without_spaces(title + opening), without_spaces(marked + closing)]
}
