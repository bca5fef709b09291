// The terms of a draft's own claims, and the lemmas that carry those over to its slide.
part of draft

spec fn reveals(marks: [Mark], entries: [Entry], at: Int, phrase: Int) -> Bool {
  0 <= at < marks.size
    and 0 <= phrase < entries.size
    and marks[at].action is :say | :put
    and marks[at].phrase == phrase
    and every later in at + 1..marks.size {
      if is_one_step(marks, at, later) {
        named = marks[later].phrase
        match marks[later].action {
          :change(:hide) => not entries[phrase].path.has(named)
          :change(:only) => entries[phrase].path.has(named) or entries[named].path.has(phrase)
          :change(:dim | :show) | :say | :put => true
        }
      }
    }
}

spec fn keeps_onlys(marks: [Mark], entries: [Entry]) -> Bool {
  every later, mark in marks {
    every at, earlier in marks {
      if at < later and earlier.action is :change(:only) and is_one_step(marks, at, later) {
        (kept, named) = (earlier.phrase, mark.phrase)
        match mark.action {
          :change(:dim | :hide) => not entries[kept].path.has(named)
          :change(:only) => entries[kept].path.has(named) or entries[named].path.has(kept)
          :change(:show) | :say | :put => true
        }
      }
    }
  }
}

// Whether the slide is the draft, with each phrase moved to its position.
spec fn is_made_from(slide: Slide, draft: Draft, positions: [Size]) -> Bool {
  draft.sketch.is_arranged_as(slide.outline, positions)
    and slide.heading == draft.heading
    and slide.marks.size == draft.marks.size
    and every at, mark in draft.marks {
      mark.phrase < positions.size
        and slide.marks[at] == Mark { ..mark, phrase: positions[mark.phrase] }
    }
}

proof fn keeps_marked(draft: Draft, slide: Slide, positions: [Size]) {
  require is_made_from(slide, draft, positions)
  claim slide.marked() == draft.marked() and added_by(slide.marks).size == positions.size

  moves_what_is_added(draft.marks, slide.marks, positions)
  prove added_by(slide.marks) == positions
}

proof fn moves_what_is_added(marks: [Mark], moved: [Mark], positions: [Size]) {
  require marks.size == moved.size and every at, mark in marks {
    mark.phrase < positions.size and moved[at] == Mark { ..mark, phrase: positions[mark.phrase] }
  }

  claim added_by(moved).size == added_by(marks).size and every at, number in added_by(marks) {
    number < positions.size and added_by(moved)[at] == positions[number]
  }

  decreases marks.size

  if marks.size > 0 {
    moves_what_is_added(marks[..marks.size - 1], moved[..marks.size - 1], positions)
  }
}

proof fn keeps_reveals(draft: Draft, slide: Slide, positions: [Size]) {
  require is_made_from(slide, draft, positions)
  claim slide.reveals_every_phrase()

  prove every at in 0..draft.marks.size {
    every number, position in positions {
      if reveals(draft.marks, draft.sketch.entries, at, number) { slide.reveals(at, position) }
    }
  }

  prove every position in positions {
    any at in 0..slide.marks.size { slide.reveals(at, position) }
  }
}

proof fn keeps_parents_first(draft: Draft, slide: Slide, positions: [Size]) {
  require is_made_from(slide, draft, positions)
  claim slide.adds_parents_first()

  prove every at, mark in draft.marks {
    if slide.outline.phrases[positions[mark.phrase]].parent is some(parent) {
      is_added(parent, slide.marks, at)
    }
  } by {
    parent_is_earlier(draft.sketch, slide.outline, positions, mark.phrase)
  }
}

proof fn parent_is_earlier(phrases: Sketch, outline: Outline, positions: [Size], number: Size) {
  require phrases.is_arranged_as(outline, positions) and number < positions.size
  claim if outline.phrases[positions[number]].parent is some(parent) {
    any head in 0..number { positions[head] == parent }
  }

  if outline.phrases[positions[number]].parent is some(parent) {
    prove outline.is_in_family(positions[number], parent) and positions.has(parent)
  }
}
