// Puts together what's said on a slide. This decides all of its spacing, and where each mark stands
// in it.
import unicode
import ./markup { Instruction }
import ./punctuation
import ./tokens { Token }
import ./unseen { without_invisibles }
import ./wrapping { ink }

// `text` has a line break after each paragraph, and `offsets` says where each mark stands in it,
// even an `under:`. A space that a phrase needs after it is owed until more is said, so that it
// comes after any silent marks.
//
// The methods are given the tokens that are still `ahead`, since the word that touches a piece of
// punctuation may be in a later one.
pub type Speech {
  pub readonly text: Text = "",
  pub readonly offsets: List<Size> = [],
  owes_space: Bool = false,
}

pub fn Speech.new() -> Speech { Speech {} }

// Returns the mark's index in `offsets`. Later prose can still move the mark.
pub fn Speech.add_mark(edit self, instruction: Instruction, ahead: [Token]) -> Size {
  claim ink(@text)
    == ink(old @text) + if instruction is :phrase(_, text, _) { ink(text) } else { [] }

  if instruction is :phrase(_, text, is_padded) {
    @add_owed_space()
    @place_mark(is_before_word: true)
    @text.add(text)
    @owes_space = needs_space_after_phrase(is_padded, ahead)
  } else {
    @place_mark(is_before_word: not @owes_space and is_word_next(ahead))
  }

  @offsets.size - 1
}

// A mark goes before any quote or bracket that opens in front of it, so that its cue doesn't
// strand one at the end of a line.
fn Speech.place_mark(edit self, is_before_word: Bool) {
  opening = punctuation.opening_at_end(@text, is_before_word)
  @offsets.push(max(@text.size - opening.size, @offsets.last() else 0))
}

// Punctuation that follows a silent mark, as in `done [[dim: it]].`, goes back to the word that it
// ends.
pub fn Speech.add_prose(edit self, text: Str, ahead: [Token]) {
  claim ink(@text) == ink(old @text) + ink(text)

  @add_owed_space()
  closing = punctuation.closing_at_start(text, is_word_next(ahead))
  follows_mark = @offsets.last() == @text.size
  if follows_mark and not closing.is_empty() and last_word_end(@text) is some(word_end) {
    @text.truncate(word_end)
    @text.add(closing)
    for edit offset in reverse @offsets {
      if offset < word_end { break }
      offset = @text.size
    }

    @text.add(text[closing.size..])
  } else {
    @text.add(text)
  }
}

pub fn Speech.end_paragraph(edit self) { @text.add("\n") }

fn Speech.add_owed_space(edit self) {
  if @owes_space { @text.add(" ") }
  @owes_space = false
}

// Returns none at the start of a paragraph.
fn last_word_end(speech: Str) -> Size? {
  claim if result is some(end) {
    end <= speech.size and ink(speech.bytes[..end]) == ink(speech)
  }

  (words, _) = unicode.split_suffix_where(speech, c => c is ' ' | '\t')
  if words.is_empty() or words.ends_with("\n") { none } else { words.size }
}

// What's said next. Prose comes with the tokens after it, and `end` is that of the paragraph.
type Next = phrase | prose(text: Str, rest: [Token]) | end

// Looks past the silent marks, which are all but the phrases that are said.
fn next_said(ahead: [Token]) -> Next {
  for at, token in ahead {
    match token.content {
      :mark(_, :put(_, _) | :change(_, _) | :under(_)) => {}
      :mark(_, :phrase(_, _, _)) => return :phrase
      :prose(text) => return :prose(text, ahead[at + 1..])
      :size(_) | :heading(_) | :paragraph_end => return :end
    }
  }

  :end
}

// Whether the next thing that's said is a word, and not a space or the end of one.
fn is_word_next(ahead: [Token]) -> Bool {
  match next_said(ahead) {
    :phrase => true
    :prose(text, _) => punctuation.starts_word(text)
    :end => false
  }
}

// Two phrases are never one word, even if nothing is written between them. The space in
// `[[flour ]]and` parts two words as well, but the one in `[[ flour ]],` is only padding.
fn needs_space_after_phrase(is_padded: Bool, ahead: [Token]) -> Bool {
  match next_said(ahead) {
    :phrase => true
    :prose(_, _) => is_padded and punctuation.needs_space_before(visible_prose(ahead))
    :end => false
  }
}

// Returns what can be seen of the prose, up to the next phrase that's said or the paragraph's end.
fn visible_prose(ahead: [Token]) -> Text {
  var prose = "", unread = ahead
  while next_said(unread) is :prose(text, rest) {
    prose.add(without_invisibles(text))
    unread = rest
  }

  prose
}
