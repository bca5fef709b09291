// The phrases of one slide, in the order that they were written, and how they nest.
import unicode
import ./mistake { Mistake }
import ./tokens { without_invisibles }

// `dashes` is 0 for a line of its own, 1 for a list item, and more for a nested point.
pub data Phrase { line: Int, dashes: Size, text: Text, name: Name, parent: Size? }

// Texts that look the same have the same `spelling`, however they were typed. `key` ignores case
// too.
pub type Name { spelling: Text, key: Text }

fn Name.new(text: Str) -> Name {
  spelling = unicode.nfc(unicode.words(without_invisibles(text)).join(" "))
  Name { spelling, key: unicode.name_key(spelling) }
}

pub type Outline { pub readonly phrases: List<Phrase> = [] }
  // Only a nested point has a parent, which is the nearest item above it with one dash fewer.
  claim every at, phrase in @phrases {
    if phrase.parent is some(parent) {
      parent < at
        and phrase.dashes >= 2
        and @phrases[parent].dashes == phrase.dashes - 1
        and every between in parent + 1..at { @phrases[between].dashes >= phrase.dashes }
    } else {
      phrase.dashes <= 1
    }
  }

pub fn Outline.new() -> Outline { Outline {} }

// Returns the new phrase's position.
pub fn Outline.add(edit self, line: Int, dashes: Size, text: Str) -> Size {
  claim if succeeds {
    result == old @phrases.size
      and @phrases.size == result + 1
      and @phrases[..result] == old @phrases
      and @phrases[result].text == text
      and @phrases[result].dashes == dashes
  }

  claim if fails { @phrases == old @phrases }

  var parent: Size? = none
  if dashes >= 2 {
    var above = Size.of(@phrases.size - 1) else fail Mistake { line, problem: :no_parent }
    while @phrases[above].dashes >= dashes {
      invariant every between in above + 1..@phrases.size { @phrases[between].dashes >= dashes }

      above = @phrases[above].parent else panic("a nested point has a parent")
    }

    if @phrases[above].dashes != dashes - 1 { fail Mistake { line, problem: :no_parent } }
    parent = above
  }

  @phrases.push(Phrase { line, dashes, text, name: Name(text), parent })
  @phrases.size - 1
}

// Whether `outer` is a list item that's `inner` itself, or has `inner` nested somewhere under it.
pub spec fn Outline.encloses(self, outer: Int, inner: Int) -> Bool {
  0 <= outer <= inner < @phrases.size
    and @phrases[outer].dashes >= 1
    and every between in outer + 1..inner + 1 { @phrases[between].dashes > @phrases[outer].dashes }
}

// A phrase's family is itself and all that's nested under it.
pub spec fn Outline.is_in_family(self, member: Int, head: Int) -> Bool {
  member == head or @encloses(head, member)
}

// Whether the parent of every nested point in `group` is in it too.
pub spec fn Outline.has_parents(self, group: [Size]) -> Bool {
  every at in group {
    at < @phrases.size and if @phrases[at].parent is some(parent) { group.has(parent) }
  }
}

// Whether each phrase in `group` was written after the one before it, so that none is there twice.
pub spec fn is_in_order(group: [Size]) -> Bool {
  every later in 0..group.size {
    every earlier in 0..later { group[earlier] < group[later] }
  }
}

// Returns a phrase's ancestors, from the top level down, and then the phrase itself.
pub fn Outline.path_to(self, at: Size) -> List<Size> {
  claim result.has(at) and @has_parents(result)
  claim is_in_order(result) and every each in result { each <= at }
  claim every outer in 0..at {
    if @encloses(outer, at) { result.has(outer) }
  }

  var path = if @phrases[at].parent is some(parent) { @path_to(parent) } else { List<Size>() }
  path.push(at)
  path
}

// Returns the position after a phrase's family.
pub fn Outline.family_end(self, at: Size) -> Size {
  require at < @phrases.size
  claim at < result <= @phrases.size
  claim every each in 0..@phrases.size { @is_in_family(each, at) == (at <= each < result) }
  claim every later in result..@phrases.size {
    if @phrases[later].parent is some(parent) { not (at <= parent < result) }
  }

  var end: Size = at + 1
  while end < @phrases.size and @phrases[end].parent is some(parent) and parent >= at { end += 1 }
  end
}

// Finds the latest phrase that's exactly `words`, or else the latest that differs only in case, or
// else the only one that contains them.
pub fn Outline.find(self, line: Int, words: Str) -> Size {
  claim if succeeds { result < @phrases.size }

  wanted = Name(words)
  whole = @phrases.find_last_where(phrase => phrase.name.spelling == wanted.spelling)
    else @phrases.find_last_where(phrase => phrase.name.key == wanted.key)
  if whole is some(at) { return at }

  var found: Size? = none
  for at, phrase in @phrases {
    if not phrase.name.key.contains(wanted.key) { continue }
    if found is not none { fail Mistake { line, problem: :ambiguous_phrase } }
    found = at
  }

  found else fail Mistake { line, problem: :unknown_phrase }
}
