// Reads a script into slides, keeping what's shown apart from what's said.
import unicode
import ./markup { Instruction }
import ./mistake { Mistake }
import ./outline { Outline }
import ./punctuation
import ./sketch { Arrangement, Sketch }
import ./slide_size { SlideSize }
import ./tokens { Token }
import ./verb { Verb }
import ./wrapping { ink }

// The size decides where slides are divided, and so where the cues are. It's in the script, and not
// on the command line, so that the slides and the reading copy can't be made with different ones.
pub type Script { pub readonly size: SlideSize, pub readonly slides: List<Slide> }
  claim every slide in @slides { slide.reveals_every_phrase() and slide.adds_parents_first() }
  claim every slide in @slides { changes_what_is_added(slide.marks) and slide.keeps_onlys() }

pub data Slide {
  line: Int,
  heading: Text,
  outline: Outline,
  marks: List<Mark>,
  speech: Text,  // All that's said, with a line break after each paragraph.
}

// A new phrase is said or put, and an earlier one is changed.
pub type Action = say | put | change(Verb)

// `phrase` is a position in the slide's outline. The mark stands at `offset` in the speech.
pub data Mark { line: Int, offset: Size, is_joined: Bool, action: Action, phrase: Size }

// A slide that's still being read. Its phrases have no positions yet, so its marks have their
// numbers in the sketch. `step_start` is the number of phrases that it had before its latest step,
// and `singled_out` has those that an `only:` of that step names.
// `last_offset` is where its latest mark stands, even an `under:`, which isn't kept in `marks`.
type Draft {
  line: Int,
  heading: Text,
  sketch: Sketch = Sketch(),
  marks: List<Mark> = [],
  speech: Text = "",
  step_start: Size = 0,
  singled_out: List<Size> = [],
  last_offset: Size? = none,
}
  claim @step_start <= @sketch.entries.size
  claim every mark in @marks { mark.phrase < @sketch.entries.size }
  // The marks add the phrases one by one, and none acts on a phrase that's still to come.
  claim added_by(@marks) == range_list(0, @sketch.entries.size)
  claim every at, mark in @marks {
    every phrase in 0..mark.phrase { is_added(phrase, @marks, at) }
  }
  claim changes_what_is_added(@marks)
  // Each phrase is revealed, and one from before `step_start` is safe from the marks still to come.
  claim every phrase in 0..@sketch.entries.size {
    any at in 0..@marks.size {
      @reveals(at, phrase)
        and (phrase >= @step_start or not is_one_step(@marks, at, @marks.size - 1))
    }
  }
  // No `only:` has been undone, and each that a joined mark could still undo is in `singled_out`.
  claim @keeps_onlys()
  claim every at, mark in @marks {
    if mark.action is :change(:only) and is_one_step(@marks, at, @marks.size - 1) {
      @singled_out.has(mark.phrase)
    }
  }

// Whether the marks from `first` to `last` are joined together.
pub spec fn is_one_step(marks: [Mark], first: Int, last: Int) -> Bool {
  every at, mark in marks {
    if first < at <= last { mark.is_joined }
  }
}

// Whether one of the marks before `end` adds the phrase.
pub spec fn is_added(phrase: Int, marks: [Mark], end: Int) -> Bool {
  any at, mark in marks {
    at < end and mark.action is :say | :put and mark.phrase == phrase
  }
}

// Whether each mark that changes a phrase comes after the one that adds it.
pub spec fn changes_what_is_added(marks: [Mark]) -> Bool {
  every at, mark in marks {
    if mark.action is :change(_) { is_added(mark.phrase, marks, at) }
  }
}

pub spec fn Slide.adds_parents_first(self) -> Bool {
  every at, mark in @marks {
    mark.phrase < @outline.phrases.size
      and if @outline.phrases[mark.phrase].parent is some(parent) { is_added(parent, @marks, at) }
  }
}

// Whether the mark at `at` adds the phrase, and no mark that's joined to it hides it again.
pub spec fn Slide.reveals(self, at: Int, phrase: Int) -> Bool {
  0 <= at < @marks.size
    and @marks[at].action is :say | :put
    and @marks[at].phrase == phrase
    and every later in at + 1..@marks.size {
      if is_one_step(@marks, at, later) {
        named = @marks[later].phrase
        match @marks[later].action {
          :change(:hide) => not @outline.is_in_family(phrase, named)
          :change(:only) =>
            @outline.is_in_family(phrase, named) or @outline.is_in_family(named, phrase)
          :change(:dim | :show) | :say | :put => true
        }
      }
    }
}

spec fn Draft.reveals(self, at: Int, phrase: Int) -> Bool {
  0 <= at < @marks.size
    and 0 <= phrase < @sketch.entries.size
    and @marks[at].action is :say | :put
    and @marks[at].phrase == phrase
    and every later in at + 1..@marks.size {
      if is_one_step(@marks, at, later) {
        named = @marks[later].phrase
        match @marks[later].action {
          :change(:hide) => not @sketch.entries[phrase].path.has(named)
          :change(:only) =>
            @sketch.entries[phrase].path.has(named) or @sketch.entries[named].path.has(phrase)
          :change(:dim | :show) | :say | :put => true
        }
      }
    }
}

pub spec fn Slide.reveals_every_phrase(self) -> Bool {
  every phrase in 0..@outline.phrases.size {
    any at in 0..@marks.size { @reveals(at, phrase) }
  }
}

// Whether no mark dims or hides the phrase that an earlier `only:` of its step names.
pub spec fn Slide.keeps_onlys(self) -> Bool {
  every later, mark in @marks {
    every at, earlier in @marks {
      if at < later and earlier.action is :change(:only) and is_one_step(@marks, at, later) {
        match mark.action {
          :change(:dim | :hide) => not @outline.is_in_family(earlier.phrase, mark.phrase)
          :change(:only) => @outline.is_in_family(earlier.phrase, mark.phrase)
            or @outline.is_in_family(mark.phrase, earlier.phrase)
          :change(:show) | :say | :put => true
        }
      }
    }
  }
}

spec fn Draft.keeps_onlys(self) -> Bool {
  every later, mark in @marks {
    every at, earlier in @marks {
      if at < later and earlier.action is :change(:only) and is_one_step(@marks, at, later) {
        (kept, named) = (earlier.phrase, mark.phrase)
        match mark.action {
          :change(:dim | :hide) => not @sketch.entries[kept].path.has(named)
          :change(:only) =>
            @sketch.entries[kept].path.has(named) or @sketch.entries[named].path.has(kept)
          :change(:show) | :say | :put => true
        }
      }
    }
  }
}

// Something that's meant for the screen.
spec type Marked = heading(Text) | phrase(dashes: Size, text: Text)

// The heading, and then the phrases in the order that their marks add them.
spec fn Slide.marked(self) -> [Marked] {
  phrases = added_by(@marks).filter_map(
    at => @outline.phrases.get(at).map(phrase => Marked.phrase(phrase.dashes, phrase.text))
  )
  if @heading == "" { phrases } else { [Marked.heading(@heading)] + phrases }
}

spec fn added_by(marks: [Mark]) -> [Size] {
  marks.flat_map(mark => if mark.action is :say | :put { [mark.phrase] } else { [] })
}

spec fn Draft.marked(self) -> [Marked] {
  phrases = @sketch.entries.map(entry => Marked.phrase(entry.dashes, entry.text))
  if @heading == "" { phrases } else { [Marked.heading(@heading)] + phrases }
}

spec fn marked_by(token: Token) -> [Marked] {
  match token.content {
    :heading(text) if text != "" => [:heading(text)]
    :mark(_, instruction) => phrases_in(instruction)
    else => []
  }
}

spec fn phrases_in(instruction: Instruction) -> [Marked] {
  match instruction {
    :phrase(dashes, text) | :put(dashes, text) => [:phrase(dashes, text)]
    :change(_, _) | :under(_) => []
  }
}

// What the speaker says for a token, whatever its spacing.
spec fn said_by(token: Token) -> [u8] {
  match token.content {
    :prose(text) | :mark(_, :phrase(_, text)) => ink(text)
    else => []
  }
}

spec fn is_blank(token: Token) -> Bool {
  token.content is :size(_) | :paragraph_end or (token.content is :prose(text) and text.is_blank())
}

pub fn parse(source: [u8]) -> Script { assemble(tokens.split(source)) }

fn assemble(all_tokens: [Token]) -> Script {
  // The slides have the headings and phrases that were marked, each at its level, and no prose.
  claim if succeeds {
    result.slides.flat_map(slide => slide.marked())
      == all_tokens.flat_map(token => marked_by(token))
  }

  // No two marks add the same phrase, since each has one and there are no more.
  claim if succeeds {
    every slide in result.slides { added_by(slide.marks).size == slide.outline.phrases.size }
  }

  // The speech is all of the prose and the phrases that are said, in order, and nothing that's put.
  // Only what's blank at the top of the script is left out.
  claim if succeeds {
    any start in 0..all_tokens.size {
      (every at in 0..start { is_blank(all_tokens[at]) })
        and result.slides.flat_map(slide => ink(slide.speech))
          == all_tokens[start..].flat_map(token => said_by(token))
    }
  }

  spec var start = 0
  var drafts = List<Draft>(), size: SlideSize? = none
  for at, token in all_tokens {
    invariant drafts.flat_map(draft => draft.marked())
      == all_tokens[..at].flat_map(each => marked_by(each))
    invariant 0 <= start <= at
      and drafts.is_empty() == (start == at)
      and every each in 0..start { is_blank(all_tokens[each]) }
    invariant drafts.flat_map(draft => ink(draft.speech))
      == all_tokens[start..at].flat_map(each => said_by(each))

    match token.content {
      :size(chosen) if drafts.is_empty() and size is none => size = chosen
      :size(_) => fail Mistake { line: token.line, problem: :late_size }
      :prose(text) if drafts.is_empty() and text.is_blank() => {}
      :paragraph_end if drafts.is_empty() => {}
      :heading(heading) => {
        if drafts.last() is some(ended) { ended.sketch.refuse_pending_return() }
        drafts.push(Draft { line: token.line, heading })
      }
      :mark(is_joined, instruction) => latest(edit drafts)
        .add_mark(token.line, is_joined, instruction, starts_word(all_tokens[at..]))
      :prose(text) => latest(edit drafts).add_prose(text, starts_word(all_tokens[at + 1..]))
      :paragraph_end => latest(edit drafts).speech.add("\n")
    }

    spec start = if drafts.is_empty() { at + 1 } else { start }
  }

  last = drafts.last() else fail Mistake { line: 1, problem: :empty_script }
  last.sketch.refuse_pending_return()
  slides = drafts.map(draft => draft.finish())
  proof flat_map_same(slides, slide => slide.marked(), drafts, draft => draft.marked())
  proof flat_map_same(slides, slide => ink(slide.speech), drafts, draft => ink(draft.speech))
  Script { size: size else SlideSize {}, slides }
}

// Whatever comes before the first heading goes on a slide without one.
fn latest(edit drafts: List<Draft>) -> edit Draft {
  if drafts.is_empty() { drafts.push(Draft { line: 1, heading: "" }) }
  drafts[drafts.size - 1]
}

// Whether the first thing that these tokens say is a word, and not a space or the end of one.
fn starts_word(ahead: [Token]) -> Bool {
  for token in ahead {
    match token.content {
      :mark(_, :put(_, _) | :change(_, _) | :under(_)) => {}
      :mark(_, :phrase(_, _)) => return true
      :prose(text) => return punctuation.starts_word(text)
      :size(_) | :heading(_) | :paragraph_end => return false
    }
  }

  false
}

fn Draft.add_mark(
  edit self,
  line: Int,
  is_joined: Bool,
  instruction: Instruction,
  is_before_word: Bool,
) {
  claim if succeeds { @marked() == (old self).marked() + phrases_in(instruction) }
  claim if succeeds {
    ink(@speech) == ink(old @speech) + if instruction is :phrase(_, text) { ink(text) } else { [] }
  }

  step_start = if is_joined { @step_start } else { @sketch.entries.size }
  offset = @next_mark_offset(is_before_word)
  @last_offset = offset
  (action, phrase) = match instruction {
    :phrase(dashes, text) => (Action.say, @sketch.add(line, dashes, text))
    :put(dashes, text) => (Action.put, @sketch.add(line, dashes, text))
    :change(verb, words) => (Action.change(verb), @sketch.find(line, words))
    :under(words) => {
      @sketch.return_to(line, words)
      return  // It's no step, and doesn't end the one before it.
    }
  }

  undoes_only = is_joined
    and action is :change(verb)
    and @singled_out.any(kept => @sketch.dims_or_hides(verb, phrase, kept))
  if undoes_only { fail Mistake { line, problem: :undone_only } }

  hides_new_phrase = match action {
    :change(:hide) => @sketch.has_family_from(phrase, step_start)
    :change(:only) => @sketch.has_others_from(phrase, step_start)
    :change(:dim | :show) | :say | :put => false
  }

  if hides_new_phrase { fail Mistake { line, problem: :never_seen } }

  @marks.push(Mark { line, offset, is_joined, action, phrase })
  if instruction is :phrase(_, text) { @speech.add(text) }
  @step_start = step_start
  if not is_joined { @singled_out.clear() }
  if action is :change(:only) { @singled_out.push_unique(phrase) }
}

// A mark goes before any quote or bracket that opens in front of it, so that its cue doesn't
// strand one at the end of a line.
fn Draft.next_mark_offset(self, is_before_word: Bool) -> Size {
  opening = punctuation.opening_at_end(@speech, is_before_word)
  max(@speech.size - opening.size, @last_offset else 0)
}

// Punctuation that follows a mark with no words, as in `done [[dim: it]].`, goes back to the word
// that it ends.
fn Draft.add_prose(edit self, text: Str, is_before_word: Bool) {
  claim @marked() == (old self).marked() and ink(@speech) == ink(old @speech) + ink(text)

  closing = punctuation.closing_at_start(text, is_before_word)
  follows_mark = @last_offset == @speech.size
  if follows_mark and not closing.is_empty() and last_word_end(@speech) is some(word_end) {
    @speech.truncate(word_end)
    @speech.add(closing)
    @last_offset = @speech.size
    for edit mark in reverse @marks {
      if mark.offset < word_end { break }
      mark.offset = @speech.size
    }

    @speech.add(text[closing.size..])
  } else {
    @speech.add(text)
  }
}

// Returns none at the start of a paragraph.
fn last_word_end(speech: Str) -> Size? {
  claim if result is some(end) {
    end <= speech.size and ink(speech.bytes[..end]) == ink(speech)
  }

  (words, _) = unicode.split_suffix_where(speech, c => c is ' ' | '\t')
  if words.is_empty() or words.ends_with("\n") { none } else { words.size }
}

// Gives each phrase its position on the slide, now that no more can come.
fn Draft.finish(self) -> Slide {
  claim result.marked() == @marked() and result.reveals_every_phrase()
  claim result.speech == @speech and changes_what_is_added(result.marks) and result.keeps_onlys()
  claim result.adds_parents_first() and added_by(result.marks).size == result.outline.phrases.size

  Arrangement { outline, positions } = @sketch.arrange()
  marks = @marks.map(mark => Mark { ..mark, phrase: positions[mark.phrase] })
  slide = Slide { line: @line, heading: @heading, outline, marks, speech: @speech }
  proof keeps_marked(self, slide, positions)
  proof keeps_reveals(self, slide, positions)
  proof keeps_parents_first(self, slide, positions)
  slide
}

// Whether the slide is the draft, with each phrase moved to its position.
spec fn Slide.is_made_from(self, draft: Draft, positions: [Size]) -> Bool {
  draft.sketch.is_arranged_as(@outline, positions)
    and @heading == draft.heading
    and @marks.size == draft.marks.size
    and every at, mark in draft.marks {
      mark.phrase < positions.size and @marks[at] == Mark { ..mark, phrase: positions[mark.phrase] }
    }
}

proof fn keeps_marked(draft: Draft, slide: Slide, positions: [Size]) {
  require slide.is_made_from(draft, positions)
  claim slide.marked() == draft.marked() and added_by(slide.marks).size == positions.size

  moves_what_is_added(draft.marks, slide.marks, positions)
  prove added_by(slide.marks) == positions
}

proof fn moves_what_is_added(marks: [Mark], moved: [Mark], positions: [Size]) {
  require marks.size == moved.size and every at, mark in marks {
    mark.phrase < positions.size and moved[at] == Mark { ..mark, phrase: positions[mark.phrase] }
  }

  claim added_by(moved).size == added_by(marks).size and every at, number in added_by(marks) {
    number < positions.size and added_by(moved)[at] == positions[number]
  }

  decreases marks.size

  if marks.size > 0 {
    moves_what_is_added(marks[..marks.size - 1], moved[..marks.size - 1], positions)
  }
}

proof fn keeps_reveals(draft: Draft, slide: Slide, positions: [Size]) {
  require slide.is_made_from(draft, positions)
  claim slide.reveals_every_phrase()

  prove every at in 0..draft.marks.size {
    every number, position in positions {
      if draft.reveals(at, number) { slide.reveals(at, position) }
    }
  }

  prove every position in positions {
    any at in 0..slide.marks.size { slide.reveals(at, position) }
  }
}

proof fn keeps_parents_first(draft: Draft, slide: Slide, positions: [Size]) {
  require slide.is_made_from(draft, positions)
  claim slide.adds_parents_first()

  prove every at, mark in draft.marks {
    if slide.outline.phrases[positions[mark.phrase]].parent is some(parent) {
      is_added(parent, slide.marks, at)
    }
  } by {
    parent_is_earlier(draft.sketch, slide.outline, positions, mark.phrase)
  }
}

proof fn parent_is_earlier(phrases: Sketch, outline: Outline, positions: [Size], number: Size) {
  require phrases.is_arranged_as(outline, positions) and number < positions.size
  claim if outline.phrases[positions[number]].parent is some(parent) {
    any head in 0..number { positions[head] == parent }
  }

  if outline.phrases[positions[number]].parent is some(parent) {
    prove outline.is_in_family(positions[number], parent) and positions.has(parent)
  }
}
