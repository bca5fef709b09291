// The phrases of one slide, from top to bottom, and how they nest.

// `dashes` is 0 for a line of its own, 1 for a list item, and more for a nested point.
pub data Phrase { line: Int, dashes: Size, text: Text, parent: Size? }

pub type Outline { pub readonly phrases: List<Phrase> = [] }
  // Only a nested point has a parent, which is the nearest item above it with one dash fewer.
  claim every at, phrase in @phrases {
    if phrase.parent is some(parent) {
      parent < at
        and phrase.dashes >= 2
        and @phrases[parent].dashes == phrase.dashes - 1
        and every between in parent + 1..at { @phrases[between].dashes >= phrase.dashes }
    } else {
      phrase.dashes <= 1
    }
  }

pub fn Outline.new() -> Outline { Outline {} }

// Adds a phrase at the foot of the slide, and returns its position.
pub fn Outline.add(edit self, line: Int, dashes: Size, text: Str) -> Size {
  proved require dashes <= (@phrases.last()?.dashes else 0) + 1
  claim result == old @phrases.size
    and @phrases.size == result + 1
    and @phrases[..result] == old @phrases
    and @phrases[result].text == text
    and @phrases[result].dashes == dashes
  claim every head in 0..result {
    @is_in_family(result, head)
      == (@is_in_family(result - 1, head) and 1 <= @phrases[head].dashes < dashes)
  }

  var parent: Size? = none
  if dashes >= 2 {
    var above: Size = @phrases.size - 1
    while @phrases[above].dashes >= dashes {
      invariant every between in above + 1..@phrases.size { @phrases[between].dashes >= dashes }

      above = @phrases[above].parent else panic("a nested point has a parent")
    }

    parent = above
  }

  @phrases.push(Phrase { line, dashes, text, parent })
  @phrases.size - 1
}

// Whether `outer` is a list item that's `inner` itself, or has `inner` nested somewhere under it.
pub spec fn Outline.encloses(self, outer: Int, inner: Int) -> Bool {
  0 <= outer <= inner < @phrases.size
    and @phrases[outer].dashes >= 1
    and every between in outer + 1..inner + 1 { @phrases[between].dashes > @phrases[outer].dashes }
}

// A phrase's family is itself and all that's nested under it.
pub spec fn Outline.is_in_family(self, member: Int, head: Int) -> Bool {
  member == head or @encloses(head, member)
}

// Whether the parent of every nested point in `group` is in it too.
pub spec fn Outline.has_parents(self, group: [Size]) -> Bool {
  every at in group {
    at < @phrases.size and if @phrases[at].parent is some(parent) { group.has(parent) }
  }
}

// Whether each phrase in `group` is below the one before it, so that none is there twice.
pub spec fn is_in_order(group: [Size]) -> Bool {
  every later in 0..group.size {
    every earlier in 0..later { group[earlier] < group[later] }
  }
}

// Returns a phrase's ancestors, from the top level down, and then the phrase itself.
pub fn Outline.path_to(self, at: Size) -> List<Size> {
  claim result.has(at) and @has_parents(result)
  claim is_in_order(result) and every each in result { each <= at }
  claim every outer in 0..at { @encloses(outer, at) == result.has(outer) }

  var path = if @phrases[at].parent is some(parent) { @path_to(parent) } else { List<Size>() }
  path.push(at)
  path
}

// Returns the position after a phrase's family.
pub fn Outline.family_end(self, at: Size) -> Size {
  require at < @phrases.size
  claim at < result <= @phrases.size
  claim every each in 0..@phrases.size { @is_in_family(each, at) == (at <= each < result) }
  claim every later in result..@phrases.size {
    if @phrases[later].parent is some(parent) { not (at <= parent < result) }
  }

  var end: Size = at + 1
  while end < @phrases.size and @phrases[end].parent is some(parent) and parent >= at { end += 1 }
  end
}
