// Plays a script through, to find each screen and what's said while it's up.
import ./layout { Layout, Page, Role }
import ./script { Mark, Script, Slide }
import ./stage { Stage }
import ./tokens { SlideSize }

pub data Line { text: Text, role: Role, is_dim: Bool = false }

// `page` says which part of its slide this shows.
pub data Screen { page: Size, lines: List<Line> }

// A beat lasts from one advance to the next. `heading` is set if it opens a slide.
pub data Beat { screen: Screen, heading: Text?, speech: Text }

// The slides and the reading copy are both made from `beats`. The talk opens on beat 0, and cue n
// is the advance to beat n. `idle_lines` has the lines of the steps that changed nothing.
pub data Talk { size: SlideSize, beats: List<Beat>, idle_lines: List<Int> } where beats.size > 0

// What the screen shows after a step, which stands at `offset` in its slide's speech.
data Step { line: Int, offset: Size, screen: Screen }

pub fn play(script: Script) -> Talk {
  var beats = List<Beat>(), idle_lines = List<Int>()
  for slide in script.slides {
    placed = layout.lay_out(slide.line, slide.heading, slide.outline, script.size)
    steps = steps_of(slide, placed)
    for at, step in steps {
      speech = slide.speech[step.offset..steps.get(at + 1)?.offset else slide.speech.size]
      if at == 0 {
        beats.push(Beat { screen: step.screen, heading: slide.heading, speech })
      } else if step.screen != steps[at - 1].screen {
        beats.push(Beat { screen: step.screen, heading: none, speech })
      } else {
        beats[beats.size - 1].speech.add(speech)
        idle_lines.push(step.line)
      }
    }
  }

  Talk { size: script.size, beats, idle_lines }
}

// The heading is the first step. A joined mark belongs to the step before it, unless that has
// revealed a phrase on another page, which would then never be seen.
fn steps_of(slide: Slide, placed: Layout) -> List<Step> {
  var steps = List<Step>(), stage = Stage(slide.outline)
  var line = slide.line, offset: Size = 0, page: Size = 0, has_revealed = false
  for mark in slide.marks {
    next_page = page_for(mark, page, placed)
    if not mark.is_joined or (has_revealed and next_page != page) {
      steps.push(Step { line, offset, screen: draw(placed.pages, page, stage) })
      (line, offset, has_revealed) = (mark.line, mark.offset, false)
    }

    stage.apply(mark.verb, mark.first, mark.end)
    page = next_page
    if mark.verb is :show { has_revealed = true }
  }

  steps.push(Step { line, offset, screen: draw(placed.pages, page, stage) })
  steps
}

// The page is turned only to show a phrase, and never to dim or hide one.
fn page_for(mark: Mark, current: Size, placed: Layout) -> Size {
  is_elsewhere = mark.verb is :show and not placed.pages[current].holds(mark.first)
  if is_elsewhere { placed.homes[mark.first] } else { current }
}

// A hidden phrase leaves its rows blank, so that nothing moves when it comes or goes.
fn draw(pages: [Page], page: Size, stage: Stage) -> Screen {
  lines = pages[page].rows.map(row => match row.role {
    :phrase(at) if stage.looks[at] is :hidden => Line { text: "", role: :spacing }
    :phrase(at) => Line { text: row.text, role: row.role, is_dim: stage.looks[at] is :dim }
    :heading | :spacing => Line { text: row.text, role: row.role }
  })

  Screen { page, lines }
}
