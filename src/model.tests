// A slow, plain version of the rules in README.md and NOTES.md. It starts from what the author
// meant, and shares no code with the program.
import ./author { Author, Mark, Slide, Spot }
import ./mistake { Mistake }

type Look = hidden | dim | bright

// A screen's rows begin with the deck's margin. It comes up after `word` words have been spoken.
pub data Screen { rows: List<Text>, word: Int, notes: List<Text> }

pub data Expected { screens: List<Screen> = [], warned_lines: List<Int> = [] }

pub fn perform(author: Author) -> Expected {
  var expected = Expected {}
  for slide in author.slides {
    var player = Player {
      sheet: Sheet { slide, columns: author.columns, rows: author.rows },
      step: slide.spot,
    }

    player.parts = player.sheet.parts()
    for mark in slide.marks { player.follow(mark, edit expected) }
    player.end_step(edit expected)
  }

  expected
}

// Returns the mistake for the first heading or phrase that can't fit on a slide.
pub fn first_misfit(author: Author) -> Mistake? {
  for slide in author.slides {
    sheet = Sheet { slide, columns: author.columns, rows: author.rows }
    if not sheet.fits([]) {
      return Mistake { line: slide.spot.line, problem: :heading_too_big }
    }

    for at in slide.from_top() {
      if not sheet.fits(sheet.parents_of(at) + [at]) {
        mark = slide.marks.first_where(each => each.adds_phrase() and each.target == at)
          else panic("never marked")
        return Mistake { line: mark.spot.line, problem: :too_tall }
      }
    }
  }

  none
}

// Returns the words that are read at the start, and then after each cue.
pub fn Expected.passages(self, spoken: [Text]) -> List<List<Text>> {
  List.filled_by(@screens.size, at => {
    as_printed(spoken[@screens[at].word..@screens.get(at + 1)?.word else spoken.size])
  })
}

// Punctuation from a long run of silent marks can make a word wider than a row, which is split.
pub fn as_printed(words: [Text]) -> List<Text> {
  var printed = List<Text>()
  for word in words {
    chars = word.char_list()
    for piece in chars.chunks(64) { printed.push(piece.map(c => "{c}").join("")) }
  }

  printed
}

// `looks` has an entry for each phrase that has been written so far.
type Player {
  sheet: Sheet,
  step: Spot,
  parts: List<List<Int>> = [],
  part: Int = 0,
  looks: List<Look> = [],
  step_shows: Bool = false,
  step_notes: List<Text> = [],
  last_seen: (Int, List<Text>)? = none,
}

fn Player.follow(edit self, mark: Mark, edit expected: Expected) {
  is_new = mark.adds_phrase()
  shows = mark.purpose is :say | :put | :change(:show | :only)
  home = @parts.find_where(part => part.has(mark.target)) else panic("on no part")
  turns = if is_new { home != @part } else { shows and not @parts[@part].has(mark.target) }

  if not mark.is_joined or (turns and @step_shows) {
    @end_step(edit expected)
    (@step, @step_shows, @step_notes) = (mark.spot, false, [])
  }

  words = @sheet.slide.phrases[mark.target].words.join(" ")
  match mark.purpose {
    :say => {}
    :put => @step_notes.push("put {words}")
    :change(verb) => @step_notes.push("{verb.name} {words}")
  }

  if turns { @part = home }
  if shows { @step_shows = true }
  if is_new { @looks.push(:hidden) }
  for at in 0..@looks.size {
    is_named = @sheet.slide.is_under(at, mark.target)
    is_above = @sheet.slide.is_under(mark.target, at)
    match mark.purpose {
      :change(:only) if not is_named and not is_above => @looks[at] = :hidden
      :say | :put | :change(:show | :only) => if is_named or (is_above and @looks[at] is :hidden) {
        @looks[at] = :bright
      }
      :change(:dim) => if is_named and @looks[at] is :bright { @looks[at] = :dim }
      :change(:hide) => if is_named { @looks[at] = :hidden }
    }
  }
}

fn Player.end_step(edit self, edit expected: Expected) {
  var rows = @sheet.header(@part + 1, @parts.size).map(row => "  {row}".trim_end() + "")
  for at in @parts[@part] {
    for row in @sheet.block(at) {
      rows.push(match @looks.get(at) else Look.hidden {
        _ if row.is_empty() => ""
        :hidden => ""
        :dim => "~ {row}"
        :bright => "  {row}"
      })
    }
  }

  rows.grow_to(@sheet.rows, "")
  if @last_seen == (@part, rows) {
    expected.warned_lines.push(@step.line)
  } else {
    expected.screens.push(Screen { rows, word: @step.word, notes: @step_notes })
  }

  @last_seen = (@part, rows)
}

type Sheet { slide: Slide, columns: Int, rows: Int }

// Generated words are ASCII, and are never wider than a row.
fn fill(words: [Text], columns: Int) -> List<Text> {
  if words.is_empty() { return [] }

  var count = words.size
  while words[..count].join(" ").size > columns { count -= 1 }
  [words[..count].join(" ")] + fill(words[count..], columns)
}

fn Sheet.header(self, part: Int, part_count: Int) -> List<Text> {
  title = fill(@slide.heading, @columns)
  if @slide.phrases.is_empty() {
    centered = title.map(row => " ".repeat((@columns - row.size) / 2) + row)
    return List.filled((@rows - title.size) / 2, "") + centered
  }

  if title.is_empty() { return [] }

  label = if part_count == 1 { "" } else { " {part}/{part_count}" }
  title + ["─".repeat(@columns - label.size) + label]
}

fn Sheet.block(self, at: Int) -> List<Text> {
  phrase = @slide.phrases[at]
  bullet = ["", "• ", "  – ", "    · "][phrase.dashes]
  indent = " ".repeat(bullet.char_count())
  var rows: List<Text> = if phrase.dashes <= 1 { [""] } else { [] }
  for index, row in fill(phrase.words, @columns - indent.size) {
    rows.push(if index == 0 { bullet + row } else { indent + row })
  }

  rows
}

fn Sheet.parts(self) -> List<List<Int>> {
  var parts: List<List<Int>> = [[]]
  for at in @slide.from_top() {
    if not @fits(parts[parts.size - 1] + @kept_together(at)) { parts.push(@parents_of(at)) }
    parts[parts.size - 1].push(at)
  }

  parts
}

// An item stays with all of its points if they fit on one part, and otherwise with its first.
fn Sheet.kept_together(self, at: Int) -> List<Int> {
  family = @slide.from_top().filter(each => @slide.is_under(each, at))
  if family.size == 1 or @fits(@parents_of(at) + family) { return family }
  [at] + @kept_together(family[1])
}

fn Sheet.parents_of(self, at: Int) -> List<Int> {
  @slide.from_top().filter(each => each != at and @slide.is_under(at, each))
}

fn Sheet.fits(self, part: [Int]) -> Bool {
  @header(1, 1).size + part.sum(at => @block(at).size) <= @rows
}
