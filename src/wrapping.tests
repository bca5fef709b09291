import random
import ./printouts { read_deck }
import ./reading_copy
import ./script
import ./talk

test "rows are filled with whole words" {
  expect wrap(" a bb\tc  dd ", 4) == ["a bb", "c dd"]
  expect wrap("a b\u{a0}c", 4) == ["a", "b\u{a0}c"]
  expect wrap(" ", 4).is_empty()
}

test "a long word is split, but never inside a character" {
  expect wrap("a bbbbb c", 4) == ["a", "bbbb", "b c"]
  expect wrap("日本語", 5) == ["日本", "語"]
  expect wrap("e\u{301}e\u{301}", 1) == ["e\u{301}", "e\u{301}"]
}

// Where a text can be wrapped, with the width of its rows there. The slides are 20 wide.
table Place    | before: Str          | after: Str | columns: Int {
  heading      | "# "                 | ""         | 20
  line         | "[[put: "            | "]]"       | 20
  point        | "[[- @]] [[put: -- " | "]]"       | 16
  prose        | ""                   | ""         | 64
  copy_heading | "# "                 | ""         | 64
  note         | "[[put: "            | "]]"       | 64
}

// Returns the rows that are printed for the text, without what's beside them.
fn rows_in(place: Place, text: Str) -> List<Text> {
  source = "[[size: 20x60]]\n{place.before}{text}{place.after}"
  printed = if place is :heading | :line | :point {
    screens = read_deck(source, 20, 60)
    screens[screens.size - 1].rows.join("\n")
  } else {
    reading_copy.format(talk.play(script.parse(source)), with_notes: true)
  }

  printed.lines()
    .filter(row => not ["@", "═", "▶"].any(other => row.contains(other)))
    .filter_map(row => row.words().last().map(word => "{word}"))
}

const digits: List<Text> = ["0", "7", "７", "٧", "7\u{200e}"]
const separators: List<Text> = ["", "", "", ".", ","]

// Each of these ends a number, and none is part of one.
const fillers: List<List<Text>> = [
  ["水"],
  ["x"],
  [":"],
  [".", "."],
  [",", "x"],
  ["水", "."],
  ["，"],
]

// A sentence without spaces, in pieces that are each a number or one other character. A piece is a
// list of its characters.
fn draw_sentence(seed: u64, max_digits: Int) -> List<List<Text>> {
  var rng = random.new(seed), pieces: List<List<Text>> = [["水"]]
  for _ in 0..5 {
    var number: List<Text> = [digits[rng.below(digits.size)]]
    for _ in 0..rng.below(max_digits) {
      number.push(separators[rng.below(separators.size)])
      number.push(digits[rng.below(digits.size)])
    }

    pieces.push(number.filter(character => character != ""))
    for _ in 0..=rng.below(8) {
      for character in fillers[rng.below(fillers.size)] { pieces.push([character]) }
    }
  }

  pieces
}

test "wherever a sentence is split, its rows are as full as they can be with no number cut" (
  seed: u64,
) {
  place = each(Place.all)
  pieces = draw_sentence(seed, place.columns)
  var expected: List<Text> = [""]
  for piece in pieces {
    fits = unicode.display_width(piece.join("")) <= place.columns
    units: List<Text> = if fits { [piece.join("")] } else { piece }
    for unit in units {
      if unicode.display_width(expected[expected.size - 1] + unit) > place.columns {
        expected.push("")
      }

      expected[expected.size - 1].add(unit)
    }
  }

  expect rows_in(place, pieces.map(piece => piece.join("")).join("")) == expected
}

test "a number that fits on a row is on one, wherever it falls" {
  (place, number) = (each(Place.all), each("1250000", "1,250,000.50", "１２５", "1234567890123456"))
  for lead in 1..=place.columns {
    expect rows_in(place, "{"x".repeat(lead)}{number}件件").any(row => row.contains(number))
  }
}
