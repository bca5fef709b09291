// Reads a script into slides, keeping what's shown apart from what's said.
import ./draft { Draft, phrases_in }
import ./mistake { Mistake }
import ./slide { Marked, Slide, added_by, changes_what_is_added }
import ./slide_size { SlideSize }
import ./tokens { Token }
import ./wrapping { ink }

// The size decides where slides are divided, and so where the cues are. It's in the script, and not
// on the command line, so that the slides and the reading copy can't be made with different ones.
pub type Script { pub readonly size: SlideSize, pub readonly slides: List<Slide> }
  claim every slide in @slides { slide.reveals_every_phrase() and slide.adds_parents_first() }
  claim every slide in @slides { changes_what_is_added(slide.marks) and slide.keeps_onlys() }

spec fn marked_by(token: Token) -> [Marked] {
  match token.content {
    :heading(text) if text != "" => [:heading(text)]
    :mark(_, instruction) => phrases_in(instruction)
    else => []
  }
}

// What the speaker says for a token, whatever its spacing.
spec fn said_by(token: Token) -> [u8] {
  match token.content {
    :prose(text) | :mark(_, :phrase(_, text, _)) => ink(text)
    else => []
  }
}

spec fn is_blank(token: Token) -> Bool {
  token.content is :size(_) | :paragraph_end or (token.content is :prose(text) and text.is_blank())
}

pub fn parse(source: [u8]) -> Script { assemble(tokens.split(source)) }

fn assemble(all_tokens: [Token]) -> Script {
  // The slides have the headings and phrases that were marked, each at its level, and no prose.
  claim if succeeds {
    result.slides.flat_map(slide => slide.marked())
      == all_tokens.flat_map(token => marked_by(token))
  }

  // No two marks add the same phrase, since each has one and there are no more.
  claim if succeeds {
    every slide in result.slides { added_by(slide.marks).size == slide.outline.phrases.size }
  }

  // The speech is all of the prose and the phrases that are said, in order, and nothing that's put.
  // Only what's blank at the top of the script is left out.
  claim if succeeds {
    any start in 0..all_tokens.size {
      (every at in 0..start { is_blank(all_tokens[at]) })
        and result.slides.flat_map(slide => ink(slide.speech))
          == all_tokens[start..].flat_map(token => said_by(token))
    }
  }

  spec var start = 0
  var drafts = List<Draft>(), size: SlideSize? = none
  for at, token in all_tokens {
    invariant drafts.flat_map(draft => draft.marked())
      == all_tokens[..at].flat_map(each => marked_by(each))
    invariant 0 <= start <= at
      and drafts.is_empty() == (start == at)
      and every each in 0..start { is_blank(all_tokens[each]) }
    invariant drafts.flat_map(draft => ink(draft.speech.text))
      == all_tokens[start..at].flat_map(each => said_by(each))

    match token.content {
      :size(chosen) if drafts.is_empty() and size is none => size = chosen
      :size(_) => fail Mistake { line: token.line, problem: :late_size }
      :prose(text) if drafts.is_empty() and text.is_blank() => {}
      :paragraph_end if drafts.is_empty() => {}
      :heading(heading) => {
        if drafts.last() is some(ended) { ended.sketch.refuse_pending_return() }
        drafts.push(Draft(token.line, heading))
      }
      :mark(is_joined, instruction) =>
        latest(edit drafts).add_mark(token.line, is_joined, instruction, all_tokens[at + 1..])
      :prose(text) => latest(edit drafts).speech.add_prose(text, all_tokens[at + 1..])
      :paragraph_end => latest(edit drafts).speech.end_paragraph()
    }

    spec start = if drafts.is_empty() { at + 1 } else { start }
  }

  last = drafts.last() else fail Mistake { line: 1, problem: :empty_script }
  last.sketch.refuse_pending_return()
  slides = drafts.map(draft => draft.finish())
  proof flat_map_same(slides, slide => slide.marked(), drafts, draft => draft.marked())
  proof flat_map_same(slides, slide => ink(slide.speech), drafts, draft => ink(draft.speech.text))
  Script { size: size else SlideSize {}, slides }
}

// Whatever comes before the first heading goes on a slide without one.
fn latest(edit drafts: List<Draft>) -> edit Draft {
  if drafts.is_empty() { drafts.push(Draft(1, "")) }
  drafts[drafts.size - 1]
}
