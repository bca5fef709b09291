// Looks in both printouts of a generated talk for what NOTES.md says must never happen. This
// doesn't ask the model what to expect, since that could share a mistake.
import ./author { Author, Mark, Phrase, Slide }
import ./model { as_printed }
import ./printouts { Shown, read_copy, read_deck }
import ./script
import ./talk { Beat }

// There's a screen, a passage of the copy and a beat for the start, and then for each cue.
pub data Printed {
  author: Author,
  screens: List<Shown>,
  passages: List<List<Text>>,
  beats: List<Beat>,
}

pub fn Printed.new(author: Author) -> Printed {
  Printed {
    author,
    screens: read_deck(author.source, author.columns, author.rows),
    passages: read_copy(author.source),
    beats: talk.play(script.parse(author.source)).beats,
  }
}

fn Printed.cues(self) -> List<Int> { List.filled_by(@screens.size - 1, at => at + 1) }
fn Printed.phrases(self) -> List<Phrase> { @author.slides.flat_map(slide => slide.phrases) }
pub fn Printed.words_in_copy(self) -> List<Text> { @passages.flat_map(words => words) }

fn shows_any(screen: Shown, phrase: Phrase) -> Bool {
  phrase.words.any(word => screen.places.has(word))
}

fn shows_all(screen: Shown, phrase: Phrase) -> Bool {
  phrase.words.all(word => screen.places.has(word))
}

// Returns the cue that first brings the phrase up. `phrases_never_shown` reports one that has none.
fn Printed.cue_for(self, phrase: Phrase) -> Size? {
  @screens.find_where(screen => shows_any(screen, phrase))
}

// How many words of the copy come before this cue.
fn Printed.words_before_cue(self, cue: Size) -> Int { @passages[..cue].sum(words => words.size) }

// How many words of the copy should come before this one of her spoken words.
fn Printed.words_before_spoken(self, word: Int) -> Int { as_printed(@author.spoken[..word]).size }

// A heading names its slide and its part. Without one, nothing that's printed does.
fn Printed.stays_on_part(self, cue: Int) -> Bool {
  if @screens[cue].header() is some(header) { return @screens[cue - 1].header() == header }
  (before, after) = (@beats[cue - 1], @beats[cue])
  before.slide == after.slide and before.screen.page == after.screen.page
}

pub fn Printed.cues_with_wrong_labels(self) -> List<Int> {
  @cues().filter(cue => @screens[cue].label != "▶ {cue}")
}

pub fn Printed.cues_that_change_nothing(self) -> List<Int> {
  @cues().filter(cue => @stays_on_part(cue) and @screens[cue - 1].rows == @screens[cue].rows)
}

// A phrase comes up at the last cue before she says it, which is next to it unless it's joined.
pub fn Printed.phrases_said_away_from_their_cues(self) -> List<Phrase> {
  var found = List<Phrase>()
  for (phrase, mark) in @author.new_phrases() {
    if mark.purpose is :put { continue }
    cue = @cue_for(phrase) else continue
    said = @passages[cue].map(word => word.chars.filter(c => c.is_digit() or c is 'a'..='z'))
    first = phrase.words[0].char_list()
    if not (said.has(first) and (mark.is_joined or said[0] == first)) { found.push(phrase) }
  }

  found
}

pub fn Printed.cues_that_move_text(self) -> List<Int> {
  @cues().filter(cue => @stays_on_part(cue) and has_moved(@screens[cue - 1], @screens[cue]))
}

fn has_moved(before: Shown, after: Shown) -> Bool {
  before.places.any((word, place) => after.places.get(word) is some(now) and now != place)
}

pub fn Printed.points_without_parents(self) -> List<Phrase> {
  @author.slides.flat_map(slide => slide.phrases.filter(point => {
    parent = slide.phrases[point.parent else return false]
    @screens.any(screen => shows_any(screen, point) and not shows_all(screen, parent))
  }))
}

// Every word of generated prose has "secret" in it.
pub fn Printed.rows_with_prose(self) -> List<Text> {
  @screens.flat_map(screen => screen.rows.filter(row => row.contains("secret")))
}

pub fn Printed.phrases_never_shown(self) -> List<Phrase> {
  @phrases().filter(phrase => @cue_for(phrase) is none)
}

pub fn Printed.phrases_shown_in_part(self) -> List<Phrase> {
  @phrases().filter(
    phrase => @screens.any(screen => shows_any(screen, phrase) and not shows_all(screen, phrase))
  )
}

pub fn Printed.puts_that_are_said(self) -> List<Phrase> {
  said = @words_in_copy()
  @author.new_phrases().filter_map(((phrase, mark)) => {
    is_said = said.any(word => word.contains(phrase.words[0]))
    if mark.purpose is :put and is_said { some(phrase) } else { none }
  })
}

// A phrase comes up once she has said all that's before its step, and no later than its own mark.
pub fn Printed.phrases_shown_out_of_turn(self) -> List<Phrase> {
  var found = List<Phrase>()
  for slide in @author.slides {
    var step = slide.spot
    for mark in slide.marks {
      if not mark.is_joined { step = mark.spot }
      if not mark.adds_phrase() { continue }
      phrase = slide.phrases[mark.target]
      said = @words_before_cue(@cue_for(phrase) else continue)
      is_in_turn = @words_before_spoken(step.word) <= said <= @words_before_spoken(mark.spot.word)
      if not is_in_turn { found.push(phrase) }
    }
  }

  found
}

// Returns every line that's ever shown, with its slide, its part and its row.
pub fn places_in(source: Str) -> Set<(Int, Int, Int, Text)> {
  var places = Set<(Int, Int, Int, Text)>()
  for beat in talk.play(script.parse(source)).beats {
    for row, line in beat.screen.lines {
      if line.text != "" { places.add((beat.slide, beat.screen.page, row, line.text)) }
    }
  }

  places
}

// An only: has to hold as she says the next word. One that another mark or a heading overtakes is
// left to the model.
pub fn Printed.onlys_that_fail(self) -> List<Mark> {
  var found = List<Mark>()
  for index, slide in @author.slides {
    slide_end = @author.slides.get(index + 1)?.spot.word else @author.spoken.size
    for at, mark in slide.marks {
      next = slide.marks.get(at + 1)
      is_overtaken =
        (next?.is_joined else false) or (next?.spot.word else slide_end) == mark.spot.word
      if mark.purpose is not :change(:only) or is_overtaken { continue }
      if not singles_out(@screen_during(mark.spot.word), slide, mark.target) { found.push(mark) }
    }
  }

  found
}

// Returns the screen that's up as she says this one of her spoken words.
fn Printed.screen_during(self, word: Int) -> read Shown {
  words_before = @words_before_spoken(word)
  var cue = 0
  while @words_before_cue(cue + 1) <= words_before { cue += 1 }
  @screens[cue]
}

// Whether the phrase is up and bright, with nothing but its points and parents.
fn singles_out(screen: Shown, slide: Slide, target: Int) -> Bool {
  is_bright = slide.phrases[target].words.all(
    word => screen.places.get(word) is some((row, _)) and not screen.rows[row].starts_with("~")
  )

  is_bright and every other, phrase in slide.phrases {
    if shows_any(screen, phrase) {
      slide.is_under(other, target) or slide.is_under(target, other)
    }
  }
}
