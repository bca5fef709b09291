// Gathers a slide's marks and prose in the order of the script.
part proofs/draft

import ./markup { Instruction }
import ./open_step { OpenStep }
import ./outline { Outline }
import ./sketch { Arrangement, Entry, Sketch }
import ./slide { Action, Mark, Marked, Slide, added_by, changes_what_is_added, is_added }
import ./speech { Speech }
import ./tokens { Token }
import ./wrapping { ink }

// Later text can move a mark, and change its phrase's position. So until its slide ends, a mark has
// the number of a `place` among the speech's offsets, and of an `entry` in the sketch.
data DraftMark { line: Int, place: Size, is_joined: Bool, action: Action, entry: Size }

// A slide that's still being read.
pub type Draft {
  line: Int,
  heading: Text,
  pub readonly sketch: Sketch = Sketch(),
  marks: List<DraftMark> = [],
  pub speech: Speech = Speech(),
  step: OpenStep = OpenStep(0),
}
  claim @step.first_new <= @sketch.entries.size
  claim every mark in @marks { mark.entry < @sketch.entries.size }
  // The marks add the entries one by one, and none acts on an entry that's still to come.
  claim entries_added_by(@marks) == range_list(0, @sketch.entries.size)
  claim every at, mark in @marks {
    every entry in 0..mark.entry { has_added(entry, @marks, at) }
  }
  claim every at, mark in @marks {
    if mark.action is :change(_) { has_added(mark.entry, @marks, at) }
  }
  // Each entry is revealed, and one from before the open step is safe from the marks still to come.
  claim every entry in 0..@sketch.entries.size {
    any at in 0..@marks.size {
      reveals(@marks, @sketch.entries, at, entry)
        and (entry >= @step.first_new or not are_joined(@marks, at, @marks.size - 1))
    }
  }
  // No `only:` has been undone, and each that a joined mark could still undo is in `singled_out`.
  claim keeps_onlys(@marks, @sketch.entries)
  claim every at, mark in @marks {
    if mark.action is :change(:only) and are_joined(@marks, at, @marks.size - 1) {
      @step.singled_out.has(mark.entry)
    }
  }

pub spec fn Draft.marked(self) -> [Marked] {
  phrases = @sketch.entries.map(entry => Marked.phrase(entry.dashes, entry.text))
  if @heading == "" { phrases } else { [Marked.heading(@heading)] + phrases }
}

pub spec fn phrases_in(instruction: Instruction) -> [Marked] {
  match instruction {
    :phrase(dashes, text, _) | :put(dashes, text) => [:phrase(dashes, text)]
    :change(_, _) | :under(_) => []
  }
}

pub fn Draft.new(line: Int, heading: Str) -> Draft { Draft { line, heading } }

pub fn Draft.add_mark(
  edit self,
  line: Int,
  is_joined: Bool,
  instruction: Instruction,
  ahead: [Token],
) {
  claim if succeeds { @marked() == (old self).marked() + phrases_in(instruction) }
  claim if succeeds {
    ink(@speech.text)
      == ink(old @speech.text) + if instruction is :phrase(_, text, _) { ink(text) } else { [] }
  }

  entries_before = @sketch.entries.size
  place = @speech.add_mark(instruction, ahead)
  (action, entry) = match instruction {
    :phrase(dashes, text, _) => (Action.say, @sketch.add(line, dashes, text))
    :put(dashes, text) => (Action.put, @sketch.add(line, dashes, text))
    :change(verb, words) => (Action.change(verb), @sketch.find(line, words))
    :under(words) => {
      @sketch.return_to(line, words)
      return  // It's no step, and doesn't end the one before it.
    }
  }

  if not is_joined { @step = OpenStep(entries_before) }
  if action is :change(verb) { @step.admit(@sketch, line, verb, entry) }
  @marks.push(DraftMark { line, place, is_joined, action, entry })
}

// Gives each phrase its position on the slide, now that no more can come.
pub fn Draft.finish(self) -> Slide {
  claim result.marked() == @marked() and result.reveals_every_phrase()
  claim result.speech == @speech.text
    and changes_what_is_added(result.marks)
    and result.keeps_onlys()
  claim result.adds_parents_first() and added_by(result.marks).size == result.outline.phrases.size

  Arrangement { outline, positions } = @sketch.arrange()
  marks = @marks.map(mark => Mark {
    line: mark.line,
    offset: @speech.offsets[mark.place],
    is_joined: mark.is_joined,
    action: mark.action,
    phrase: positions[mark.entry],
  })

  slide = Slide { line: @line, heading: @heading, outline, marks, speech: @speech.text }
  proof keeps_marked(self, slide, positions)
  proof keeps_reveals(self, slide, positions)
  proof keeps_parents_first(self, slide, positions)
  slide
}
