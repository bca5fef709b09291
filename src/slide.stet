// One slide of a script, with what's shown kept apart from what's said, and the terms in which
// claims describe it.
import ./outline { Outline }
import ./verb { Verb }

pub data Slide {
  line: Int,
  heading: Text,
  outline: Outline,
  marks: List<Mark>,
  speech: Text,  // All that's said, with a line break after each paragraph.
}

// A new phrase is said or put, and an earlier one is changed.
pub type Action = say | put | change(Verb)

// `phrase` is a position in the slide's outline. The mark stands at `offset` in the speech.
pub data Mark { line: Int, offset: Size, is_joined: Bool, action: Action, phrase: Size }

// Whether the marks from `first` to `last` are joined together.
pub spec fn is_one_step(marks: [Mark], first: Int, last: Int) -> Bool {
  every at, mark in marks {
    if first < at <= last { mark.is_joined }
  }
}

// Whether one of the marks before `end` adds the phrase.
pub spec fn is_added(phrase: Int, marks: [Mark], end: Int) -> Bool {
  any at, mark in marks {
    at < end and mark.action is :say | :put and mark.phrase == phrase
  }
}

// Whether each mark that changes a phrase comes after the one that adds it.
pub spec fn changes_what_is_added(marks: [Mark]) -> Bool {
  every at, mark in marks {
    if mark.action is :change(_) { is_added(mark.phrase, marks, at) }
  }
}

pub spec fn Slide.adds_parents_first(self) -> Bool {
  every at, mark in @marks {
    mark.phrase < @outline.phrases.size
      and if @outline.phrases[mark.phrase].parent is some(parent) { is_added(parent, @marks, at) }
  }
}

// Whether the mark at `at` adds the phrase, and no mark that's joined to it hides it again.
pub spec fn Slide.reveals(self, at: Int, phrase: Int) -> Bool {
  0 <= at < @marks.size
    and @marks[at].action is :say | :put
    and @marks[at].phrase == phrase
    and every later in at + 1..@marks.size {
      if is_one_step(@marks, at, later) {
        named = @marks[later].phrase
        match @marks[later].action {
          :change(:hide) => not @outline.is_in_family(phrase, named)
          :change(:only) =>
            @outline.is_in_family(phrase, named) or @outline.is_in_family(named, phrase)
          :change(:dim | :show) | :say | :put => true
        }
      }
    }
}

pub spec fn Slide.reveals_every_phrase(self) -> Bool {
  every phrase in 0..@outline.phrases.size {
    any at in 0..@marks.size { @reveals(at, phrase) }
  }
}

// Whether no mark dims or hides the phrase that an earlier `only:` of its step names.
pub spec fn Slide.keeps_onlys(self) -> Bool {
  every later, mark in @marks {
    every at, earlier in @marks {
      if at < later and earlier.action is :change(:only) and is_one_step(@marks, at, later) {
        match mark.action {
          :change(:dim | :hide) => not @outline.is_in_family(earlier.phrase, mark.phrase)
          :change(:only) => @outline.is_in_family(earlier.phrase, mark.phrase)
            or @outline.is_in_family(mark.phrase, earlier.phrase)
          :change(:show) | :say | :put => true
        }
      }
    }
  }
}

// Something that's meant for the screen.
pub spec type Marked = heading(Text) | phrase(dashes: Size, text: Text)

// The heading, and then the phrases in the order that their marks add them.
pub spec fn Slide.marked(self) -> [Marked] {
  phrases = added_by(@marks).filter_map(
    at => @outline.phrases.get(at).map(phrase => Marked.phrase(phrase.dashes, phrase.text))
  )
  if @heading == "" { phrases } else { [Marked.heading(@heading)] + phrases }
}

pub spec fn added_by(marks: [Mark]) -> [Size] {
  marks.flat_map(mark => if mark.action is :say | :put { [mark.phrase] } else { [] })
}
