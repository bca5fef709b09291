// The terms of a draft's own claims, and the lemmas that carry those over to its slide.
part of draft

// These five say of a draft's entries what their twins in slide.stet say of a slide's phrases.
spec fn are_joined(marks: [DraftMark], first: Int, last: Int) -> Bool {
  every at, mark in marks {
    if first < at <= last { mark.is_joined }
  }
}

spec fn has_added(entry: Int, marks: [DraftMark], end: Int) -> Bool {
  any at, mark in marks {
    at < end and mark.action is :say | :put and mark.entry == entry
  }
}

spec fn entries_added_by(marks: [DraftMark]) -> [Size] {
  marks.flat_map(mark => if mark.action is :say | :put { [mark.entry] } else { [] })
}

spec fn reveals(marks: [DraftMark], entries: [Entry], at: Int, entry: Int) -> Bool {
  0 <= at < marks.size
    and 0 <= entry < entries.size
    and marks[at].action is :say | :put
    and marks[at].entry == entry
    and every later in at + 1..marks.size {
      if are_joined(marks, at, later) {
        named = marks[later].entry
        match marks[later].action {
          :change(:hide) => not entries[entry].path.has(named)
          :change(:only) => entries[entry].path.has(named) or entries[named].path.has(entry)
          :change(:dim | :show) | :say | :put => true
        }
      }
    }
}

spec fn keeps_onlys(marks: [DraftMark], entries: [Entry]) -> Bool {
  every later, mark in marks {
    every at, earlier in marks {
      if at < later and earlier.action is :change(:only) and are_joined(marks, at, later) {
        (kept, named) = (earlier.entry, mark.entry)
        match mark.action {
          :change(:dim | :hide) => not entries[kept].path.has(named)
          :change(:only) => entries[kept].path.has(named) or entries[named].path.has(kept)
          :change(:show) | :say | :put => true
        }
      }
    }
  }
}

// Whether `moved` has the same marks, with each entry's position in place of its number.
spec fn are_renumbered(marks: [DraftMark], moved: [Mark], positions: [Size]) -> Bool {
  marks.size == moved.size and every at, mark in marks {
    mark.entry < positions.size
      and moved[at].phrase == positions[mark.entry]
      and moved[at].action == mark.action
      and moved[at].is_joined == mark.is_joined
  }
}

// Whether the slide is the draft, with each phrase moved to its position.
spec fn is_made_from(slide: Slide, draft: Draft, positions: [Size]) -> Bool {
  draft.sketch.is_arranged_as(slide.outline, positions)
    and slide.heading == draft.heading
    and are_renumbered(draft.marks, slide.marks, positions)
}

proof fn keeps_marked(draft: Draft, slide: Slide, positions: [Size]) {
  require is_made_from(slide, draft, positions)
  claim slide.marked() == draft.marked() and added_by(slide.marks).size == positions.size

  moves_what_is_added(draft.marks, slide.marks, positions)
  prove added_by(slide.marks) == positions
}

proof fn moves_what_is_added(marks: [DraftMark], moved: [Mark], positions: [Size]) {
  require are_renumbered(marks, moved, positions)
  claim added_by(moved).size == entries_added_by(marks).size
    and every at, number in entries_added_by(marks) {
      number < positions.size and added_by(moved)[at] == positions[number]
    }

  decreases marks.size

  if marks.size > 0 {
    moves_what_is_added(marks[..marks.size - 1], moved[..marks.size - 1], positions)
  }
}

proof fn keeps_reveals(draft: Draft, slide: Slide, positions: [Size]) {
  require is_made_from(slide, draft, positions)
  claim slide.reveals_every_phrase()

  prove every at in 0..draft.marks.size {
    every number, position in positions {
      if reveals(draft.marks, draft.sketch.entries, at, number) { slide.reveals(at, position) }
    }
  }

  prove every position in positions {
    any at in 0..slide.marks.size { slide.reveals(at, position) }
  }
}

proof fn keeps_parents_first(draft: Draft, slide: Slide, positions: [Size]) {
  require is_made_from(slide, draft, positions)
  claim slide.adds_parents_first()

  prove every at, mark in draft.marks {
    if slide.outline.phrases[positions[mark.entry]].parent is some(parent) {
      is_added(parent, slide.marks, at)
    }
  } by {
    parent_is_earlier(draft.sketch, slide.outline, positions, mark.entry)
  }
}

proof fn parent_is_earlier(phrases: Sketch, outline: Outline, positions: [Size], number: Size) {
  require phrases.is_arranged_as(outline, positions) and number < positions.size
  claim if outline.phrases[positions[number]].parent is some(parent) {
    any head in 0..number { positions[head] == parent }
  }

  if outline.phrases[positions[number]].parent is some(parent) {
    prove outline.is_in_family(positions[number], parent) and positions.has(parent)
  }
}
