// How each phrase of a slide looks, as the steps go by.
import ./outline { Outline }
import ./verb { Verb }

// An unmarked phrase is one that the talk hasn't come to yet.
pub type Look = unmarked | hidden | dim | bright

pub fn Look.is_visible(self) -> Bool { self is :dim | :bright }

pub type Stage { pub readonly outline: Outline, pub readonly looks: List<Look> }
  claim @looks.size == @outline.phrases.size
  // A nested point can't be seen without its parent, or be marked before it.
  claim every at, phrase in @outline.phrases {
    if phrase.parent is some(parent) {
      (@looks[parent].is_visible() or not @looks[at].is_visible())
        and (@looks[parent] is not :unmarked or @looks[at] is :unmarked)
    }
  }

pub fn Stage.new(take outline: Outline) -> Stage {
  looks = List.filled(outline.phrases.size, Look.unmarked)
  Stage { outline, looks }
}

// Shows a phrase for the first time.
pub fn Stage.introduce(edit self, at: Size) {
  proved require @outline.phrases[at].parent is not some(parent) or @looks[parent] is not :unmarked
  claim @looks[at] is :bright and @outline == old @outline
  claim every other in 0..@looks.size {
    if other != at and @looks[other] != (old @looks)[other] {
      (old @looks)[other] is :hidden and @looks[other] is :bright and @outline.encloses(other, at)
    }
  }

  @brighten(at)
}

// Applies the verb to a phrase, and to the points under it that have been marked so far. `only`
// shows those, and hides the rest.
pub fn Stage.apply(edit self, verb: Verb, head: Size) {
  claim @outline == old @outline
  claim every at in 0..@looks.size {
    (before, after) = ((old @looks)[at], @looks[at])
    is_reached = @outline.is_in_family(at, head) and before is not :unmarked
    match verb {
      :show | :only if is_reached => after is :bright
      :only if before is not :unmarked and not @outline.encloses(at, head) => after is :hidden
      :show | :only =>
        after == before or (before is :hidden and after is :bright and @outline.encloses(at, head))
      :dim => after == if is_reached and before is :bright { :dim } else { before }
      :hide => after == if is_reached { :hidden } else { before }
    }
  }

  end = @outline.family_end(head)
  match verb {
    :show | :only => for at in head..end {
      if @looks[at] is not :unmarked { @brighten(at) }
    }
    :dim => for at in head..end {
      if @looks[at] is :bright { @looks[at] = :dim }
    }
    :hide => for at in reverse head..end {
      if @looks[at] is not :unmarked { @looks[at] = :hidden }
    }
  }

  if verb is :only { @hide_others(head) }
}

// Hides all but a phrase's family and its ancestors, since a point can't be seen without those.
fn Stage.hide_others(edit self, head: Size) {
  claim @outline == old @outline
  claim every at in 0..@looks.size {
    before = (old @looks)[at]
    is_kept = @outline.is_in_family(at, head) or @outline.encloses(at, head)
    @looks[at] == if is_kept or before is :unmarked { before } else { :hidden }
  }

  (path, end) = (@outline.path_to(head), @outline.family_end(head))
  for at in reverse 0..@looks.size {
    if @looks[at].is_visible() and not (head <= at < end or path.has(at)) { @looks[at] = :hidden }
  }
}

// A hidden parent comes back with its point, and a dim one stays dim.
fn Stage.brighten(edit self, at: Size) {
  proved require @outline.phrases[at].parent is not some(parent) or @looks[parent] is not :unmarked
  claim @looks[at] is :bright and @outline == old @outline
  claim every other in 0..@looks.size {
    if other != at and @looks[other] != (old @looks)[other] {
      (old @looks)[other] is :hidden and @looks[other] is :bright and @outline.encloses(other, at)
    }
  }

  if @outline.phrases[at].parent is some(parent) and @looks[parent] is :hidden { @brighten(parent) }
  @looks[at] = :bright
}
