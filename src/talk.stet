// Plays a script through, to find each screen and what's said while it's up.
import ./layout { Layout, Page, Role, Row, ink_for, is_made_of }
import ./outline { Outline }
import ./script { Script }
import ./slide { Mark, Slide, changes_what_is_added, is_added, is_one_step }
import ./slide_size { SlideSize }
import ./stage { Stage }

pub data Line { text: Text, role: Role, is_dim: Bool = false }

// `page` says which part of its slide this shows.
pub data Screen { page: Size, lines: List<Line> }

// What a mark does that isn't said: its verb, and the whole phrase that it puts or names.
pub data Note { verb: Text, phrase: Text }

// A beat lasts from one advance to the next. `heading` is set if it opens its slide, and `notes`
// are for the advance that begins it.
pub data Beat { slide: Size, screen: Screen, heading: Text?, notes: List<Note>, speech: Text }

// The slides and the reading copy are both made from `beats`. The talk opens on beat 0, and cue n
// is the advance to beat n. `idle_lines` has the lines of the steps that changed nothing.
pub data Talk { size: SlideSize, beats: List<Beat>, idle_lines: List<Int> } where beats.size > 0

// What the screen shows after a step, which stands at `offset` in its slide's speech. The step
// carries out the slide's marks in first..end.
data Step { line: Int, offset: Size, first: Size, end: Size, screen: Screen }

spec fn Screen.shows(self, phrase: Size) -> Bool {
  any line in @lines { line.role == :phrase(phrase) }
}

spec fn Screen.shows_bright(self, phrase: Size) -> Bool {
  @shows(phrase) and every line in @lines {
    if line.role == :phrase(phrase) { not line.is_dim }
  }
}

// Whether the screen has no phrases but this one, its points and its ancestors.
spec fn Screen.shows_no_others(self, phrase: Size, outline: Outline) -> Bool {
  every line in @lines {
    if line.role is :phrase(at) {
      outline.is_in_family(at, phrase) or outline.encloses(at, phrase)
    }
  }
}

spec fn Screen.shows_parents(self, outline: Outline) -> Bool {
  every line in @lines {
    if line.role is :phrase(at) {
      at < outline.phrases.size and if outline.phrases[at].parent is some(parent) { @shows(parent) }
    }
  }
}

spec fn Screen.rows(self) -> [Row] { @lines.map(line => Row { text: line.text, role: line.role }) }

// Whether every line is still in its row, word for word, unless its phrase has vanished altogether.
spec fn keeps_places(before: Screen, after: Screen) -> Bool {
  before.lines.size == after.lines.size and every row, line in before.lines {
    is_kept = after.lines[row].text == line.text and after.lines[row].role == line.role
    match line.role {
      :phrase(at) => is_kept or not after.shows(at)
      :heading => is_kept
      :spacing => is_kept or line.text == ""
    }
  }
}

spec fn advances_in_place(beats: [Beat]) -> Bool {
  every cue in 1..beats.size {
    (before, after) = (beats[cue - 1], beats[cue])
    if before.slide == after.slide and before.screen.page == after.screen.page {
      before.screen != after.screen and keeps_places(before.screen, after.screen)
    }
  }
}

// `index` is the slide's position in the script.
spec fn presents(beats: [Beat], index: Int, slide: Slide) -> Bool {
  (any beat in beats { beat.slide == index }) and every phrase in 0..slide.outline.phrases.size {
    any beat in beats { beat.slide == index and beat.screen.shows(phrase) }
  }
}

pub fn play(script: Script) -> Talk {
  // A nested point is never on the screen without its parent.
  claim if succeeds {
    every beat in result.beats {
      beat.slide < script.slides.size
        and beat.screen.shows_parents(script.slides[beat.slide].outline)
    }
  }

  // A screen has its slide's heading, some of its phrases, and no other words. Each phrase that's
  // there at all, such as a parent, is there whole.
  claim if succeeds {
    every beat in result.beats {
      slide = script.slides[beat.slide]
      is_made_of(beat.screen.rows(), slide.heading, slide.outline)
    }
  }

  // Every slide comes up, and so does every phrase on it.
  claim if succeeds {
    every index, slide in script.slides { presents(result.beats, index, slide) }
  }

  // The slides come up in the order that they were written.
  claim if succeeds {
    every cue in 1..result.beats.size { result.beats[cue - 1].slide <= result.beats[cue].slide }
  }

  // An advance that stays on a page changes something, and moves nothing.
  claim if succeeds { advances_in_place(result.beats) }

  // No screen has more rows than a slide.
  claim if succeeds {
    every beat in result.beats { beat.screen.lines.size <= script.size.rows }
  }

  // The slides are printed and drawn at the size that they were laid out for.
  claim if succeeds { result.size == script.size }

  var beats = List<Beat>(), idle_lines = List<Int>()
  for index, slide in script.slides {
    // Later beats never take away what an earlier slide has presented.
    invariant every done in 0..index { presents(beats, done, script.slides[done]) }

    placed = layout.lay_out(slide.line, slide.heading, slide.outline, script.size)
    steps = steps_of(slide, placed)
    prove every step in steps { is_made_of(step.screen.rows(), slide.heading, slide.outline) } by {
      drawing_keeps_words(step.screen, placed.pages, slide)
    }

    for at, step in steps {
      invariant advances_in_place(beats) and every beat in beats { beat.slide <= index }
      invariant every done in 0..at {
        any beat in beats { beat.slide == index and beat.screen == steps[done].screen }
      }

      invariant if at == 0 {
        every beat in beats { beat.slide < index }
      } else {
        beats.size > 0
          and beats[beats.size - 1].slide == index
          and beats[beats.size - 1].screen == steps[at - 1].screen
      }

      speech = slide.speech[step.offset..steps.get(at + 1)?.offset else slide.speech.size]
      notes = slide.marks[step.first..step.end].filter_map(mark => note_for(mark, slide.outline))
      if at == 0 {
        beats.push(Beat {
          slide: index,
          screen: step.screen,
          heading: slide.heading,
          notes,
          speech,
        })
      } else if step.screen != steps[at - 1].screen {
        beats.push(Beat { slide: index, screen: step.screen, heading: none, notes, speech })
      } else {
        beats[beats.size - 1].speech.add(speech)
        idle_lines.push(step.line)
      }
    }
  }

  Talk { size: script.size, beats, idle_lines }
}

fn note_for(mark: Mark, outline: Outline) -> Note? {
  verb: Str = match mark.action {
    :say => return none
    :put => "put"
    :change(change) => change.name
  }

  Note { verb, phrase: outline.phrases[mark.phrase].text }
}

// The heading is the first step. A joined mark belongs to the step before it, unless that has
// revealed a phrase on another page, which would then never be seen.
fn steps_of(slide: Slide, placed: Layout) -> List<Step> {
  proved require every page in placed.pages { page.has_parents(slide.outline) }
  proved require placed.has_homes(slide.outline) and slide.reveals_every_phrase()
  proved require slide.adds_parents_first() and changes_what_is_added(slide.marks)
  proved require slide.keeps_onlys()
  claim every step in result {
    step.screen.shows_parents(slide.outline) and step.screen.is_drawn_from(placed.pages)
  }

  claim result.size > 0 and every phrase in 0..slide.outline.phrases.size {
    any step in result { step.screen.shows(phrase) }
  }

  // No phrase is on the screen before the step that has the mark which adds it.
  claim every step in result {
    every phrase in 0..slide.outline.phrases.size {
      if step.screen.shows(phrase) { is_added(phrase, slide.marks, step.end) }
    }
  }

  // The phrase that an `only:` names is on its step's screen, and bright, whatever is joined to it.
  claim every step in result {
    every at in step.first..step.end {
      if slide.marks[at].action is :change(:only) {
        step.screen.shows_bright(slide.marks[at].phrase)
      }
    }
  }

  // A step that ends with an `only:` leaves nothing else up.
  claim every step in result {
    if step.first < step.end and slide.marks[step.end - 1].action is :change(:only) {
      step.screen.shows_no_others(slide.marks[step.end - 1].phrase, slide.outline)
    }
  }

  // A step stands at its first mark, and has no others but those that are joined to it.
  claim every at, step in result {
    step.first <= step.end <= slide.marks.size
      and if at == 0 {
        step.first == 0 and is_one_step(slide.marks, -1, step.end - 1)
      } else {
        step.first == result[at - 1].end
          and step.first < step.end
          and step.offset == slide.marks[step.first].offset
          and is_one_step(slide.marks, step.first, step.end - 1)
      }
  }

  var steps = List<Step>(), stage = Stage(slide.outline)
  var line = slide.line, offset: Size = 0, first: Size = 0, page: Size = 0, has_revealed = false
  for at, mark in slide.marks {
    // A phrase that has been revealed was on an earlier step's screen, or will be on this one's.
    invariant every earlier in 0..at {
      phrase = slide.marks[earlier].phrase
      if slide.reveals(earlier, phrase) {
        (any step in steps { step.screen.shows(phrase) })
          or (has_revealed
            and is_one_step(slide.marks, earlier, at - 1)
            and is_on_view(phrase, placed.pages, page, stage))
      }
    }

    invariant stage.outline == slide.outline and every phrase, look in stage.looks {
      (look is not :unmarked) == is_added(phrase, slide.marks, at)
    }

    // The step that's still open has the marks from `first` on.
    invariant first <= at
      and first == (steps.last()?.end else 0)
      and if steps.is_empty() {
        is_one_step(slide.marks, -1, at - 1)
      } else {
        first < at
          and offset == slide.marks[first].offset
          and is_one_step(slide.marks, first, at - 1)
      }

    // What an `only:` of that step has left on the stage, and what earlier ones left on their
    // screens.
    invariant every earlier in first..at {
      phrase = slide.marks[earlier].phrase
      if slide.marks[earlier].action is :change(:only) {
        has_revealed
          and is_on_view(phrase, placed.pages, page, stage)
          and stage.looks[phrase] is :bright
      }
    }

    invariant if first < at and slide.marks[at - 1].action is :change(:only) {
      named = slide.marks[at - 1].phrase
      every phrase, look in stage.looks {
        if look.is_visible() {
          slide.outline.is_in_family(phrase, named) or slide.outline.encloses(phrase, named)
        }
      }
    }

    invariant every step in steps {
      step.end <= at
        and if step.first < step.end and slide.marks[step.end - 1].action is :change(:only) {
          step.screen.shows_no_others(slide.marks[step.end - 1].phrase, slide.outline)
        }
    }

    next_page = page_for(mark, page, placed)
    if not mark.is_joined or (has_revealed and next_page != page) {
      steps.push(Step { line, offset, first, end: at, screen: draw(placed.pages, page, stage) })
      (line, offset, first, has_revealed) = (mark.line, mark.offset, at, false)
    }

    match mark.action {
      :say | :put => stage.introduce(mark.phrase)
      :change(verb) => stage.apply(verb, mark.phrase)
    }

    page = next_page
    if mark.action is :say | :put | :change(:show | :only) { has_revealed = true }
  }

  end = slide.marks.size
  steps.push(Step { line, offset, first, end, screen: draw(placed.pages, page, stage) })
  steps
}

// The page is turned only to show a phrase, and never to dim or hide one. A new phrase starts on
// its own page, even if this one repeats it above its later points.
fn page_for(mark: Mark, current: Size, placed: Layout) -> Size {
  match mark.action {
    :change(:dim | :hide) => current
    :change(:show | :only) if placed.pages[current].holds(mark.phrase) => current
    :change(:show | :only) | :say | :put => placed.homes[mark.phrase]
  }
}

// Whether the screen is its page, but for some whole phrases that are left blank.
spec fn Screen.is_drawn_from(self, pages: [Page]) -> Bool {
  @page < pages.size
    and @lines.size == pages[@page].rows.size
    and every at, row in pages[@page].rows {
      (@lines[at].text == row.text and @lines[at].role == row.role)
        or (@lines[at].text == ""
          and @lines[at].role is :spacing
          and row.role is :phrase(phrase)
          and not @shows(phrase))
    }
}

proof fn drawing_keeps_words(screen: Screen, pages: [Page], slide: Slide) {
  require screen.is_drawn_from(pages)
  require is_made_of(pages[screen.page].rows, slide.heading, slide.outline)
  claim is_made_of(screen.rows(), slide.heading, slide.outline)

  (drawn, full) = (screen.rows(), pages[screen.page].rows)
  same_rows_have_same_ink(:heading, drawn, full)
  prove every row in drawn {
    if row.role is :phrase(_) { ink_for(row.role, drawn) == ink_for(row.role, full) }
  } by {
    same_rows_have_same_ink(row.role, drawn, full)
  }
}

proof fn same_rows_have_same_ink(role: Role, a: [Row], b: [Row]) {
  require a.size == b.size and every at in 0..a.size {
    if a[at].role == role or b[at].role == role { a[at] == b[at] }
  }

  claim ink_for(role, a) == ink_for(role, b)
}

spec fn is_on_view(phrase: Size, pages: [Page], page: Size, stage: Stage) -> Bool {
  page < pages.size
    and (any row in pages[page].rows { row.role == :phrase(phrase) })
    and phrase < stage.looks.size
    and stage.looks[phrase].is_visible()
}

// A hidden phrase leaves its rows blank, so that nothing moves when it comes or goes.
fn draw(pages: [Page], page: Size, stage: Stage) -> Screen {
  proved require every each in pages { each.has_parents(stage.outline) }
  claim result.shows_parents(stage.outline) and result.is_drawn_from(pages)
  claim every phrase in 0..stage.looks.size {
    result.shows(phrase) == is_on_view(phrase, pages, page, stage)
  }

  claim every line in result.lines {
    if line.role is :phrase(at) {
      stage.looks[at] == if line.is_dim { :dim } else { :bright }
    }
  }

  lines = pages[page].rows.map(row => match row.role {
    :phrase(at) if not stage.looks[at].is_visible() => Line { text: "", role: :spacing }
    :phrase(at) => Line { text: row.text, role: row.role, is_dim: stage.looks[at] is :dim }
    :heading | :spacing => Line { text: row.text, role: row.role }
  })

  Screen { page, lines }
}
