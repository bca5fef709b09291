// Puts together what's said on a slide, and finds where each mark stands in it.
import unicode
import ./markup { Instruction }
import ./punctuation
import ./tokens { Token }
import ./wrapping { ink }

// `text` has a line break after each paragraph, and `offsets` has a place in it for every mark,
// even an `under:`. The methods are given the tokens that are still `ahead`, since the word that
// touches a piece of punctuation may be in a later one.
pub type Speech { pub readonly text: Text = "", pub readonly offsets: List<Size> = [] }

pub fn Speech.new() -> Speech { Speech {} }

// Returns the mark's index in `offsets`. Later prose can still move the mark.
pub fn Speech.add_mark(edit self, instruction: Instruction, ahead: [Token]) -> Size {
  claim ink(@text) == ink(old @text) + if instruction is :phrase(_, text) { ink(text) } else { [] }

  if instruction is :phrase(_, text) {
    @place_mark(is_before_word: true)
    @text.add(text)
  } else {
    @place_mark(is_word_next(ahead))
  }

  @offsets.size - 1
}

// A mark goes before any quote or bracket that opens in front of it, so that its cue doesn't
// strand one at the end of a line.
fn Speech.place_mark(edit self, is_before_word: Bool) {
  opening = punctuation.opening_at_end(@text, is_before_word)
  @offsets.push(max(@text.size - opening.size, @offsets.last() else 0))
}

// Punctuation that follows a silent mark, as in `done [[dim: it]].`, goes back to the word that it
// ends.
pub fn Speech.add_prose(edit self, text: Str, ahead: [Token]) {
  claim ink(@text) == ink(old @text) + ink(text)

  closing = punctuation.closing_at_start(text, is_word_next(ahead))
  follows_mark = @offsets.last() == @text.size
  if follows_mark and not closing.is_empty() and last_word_end(@text) is some(word_end) {
    @text.truncate(word_end)
    @text.add(closing)
    for edit offset in reverse @offsets {
      if offset < word_end { break }
      offset = @text.size
    }

    @text.add(text[closing.size..])
  } else {
    @text.add(text)
  }
}

pub fn Speech.end_paragraph(edit self) { @text.add("\n") }

// Returns none at the start of a paragraph.
fn last_word_end(speech: Str) -> Size? {
  claim if result is some(end) {
    end <= speech.size and ink(speech.bytes[..end]) == ink(speech)
  }

  (words, _) = unicode.split_suffix_where(speech, c => c is ' ' | '\t')
  if words.is_empty() or words.ends_with("\n") { none } else { words.size }
}

// Whether the first thing that these tokens say is a word, and not a space or the end of one.
fn is_word_next(ahead: [Token]) -> Bool {
  for token in ahead {
    match token.content {
      :mark(_, :put(_, _) | :change(_, _) | :under(_)) => {}
      :mark(_, :phrase(_, _)) => return true
      :prose(text) => return punctuation.starts_word(text)
      :size(_) | :heading(_) | :paragraph_end => return false
    }
  }

  false
}
