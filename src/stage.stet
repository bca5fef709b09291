// How each phrase of a slide looks, as the steps go by.
import ./outline { Outline }
import ./tokens { Verb }

pub type Look = hidden | dim | bright

pub type Stage { pub readonly outline: Outline, pub readonly looks: List<Look> }
  claim @looks.size == @outline.phrases.size
  // A nested point can't be seen while its parent is hidden.
  claim every at, phrase in @outline.phrases {
    if phrase.parent is some(parent) and @looks[parent] is :hidden { @looks[at] is :hidden }
  }

pub fn Stage.new(take outline: Outline) -> Stage {
  looks = List.filled(outline.phrases.size, Look.hidden)
  Stage { outline, looks }
}

// Applies the verb to the phrases in first..end, which is one phrase and what's under it so far.
pub fn Stage.apply(edit self, verb: Verb, first: Size, end: Size) {
  claim @outline == old @outline
  claim every at in 0..@looks.size {
    (before, after) = ((old @looks)[at], @looks[at])
    match verb {
      :show if first <= at < end => after is :bright
      :show => after == before
        or (before is :hidden
          and after is :bright
          and any named in first..end { @outline.encloses(at, named) })
      :dim => after == if first <= at < end and before is :bright { :dim } else { before }
      :hide => after == if @outline.is_in_family(at, first) { :hidden } else { before }
    }
  }

  match verb {
    :show => for at in first..end { @brighten(at) }
    :dim => for at in first..end {
      if @looks[at] is :bright { @looks[at] = :dim }
    }
    :hide => @hide_family(first)
  }
}

// A hidden parent comes back with its point, and a dim one stays dim.
fn Stage.brighten(edit self, at: Size) {
  claim @looks[at] is :bright and @outline == old @outline
  claim every other in 0..@looks.size {
    if other != at and @looks[other] != (old @looks)[other] {
      (old @looks)[other] is :hidden and @looks[other] is :bright and @outline.encloses(other, at)
    }
  }

  if @outline.phrases[at].parent is some(parent) and @looks[parent] is :hidden { @brighten(parent) }
  @looks[at] = :bright
}

fn Stage.hide_family(edit self, first: Size) {
  for at in reverse first..@outline.family_end(first) { @looks[at] = :hidden }
}
