// The phrases of one slide that have been marked so far, in the order of the script.
import unicode
import ./mistake { Mistake }
import ./outline { Outline }
import ./tokens { without_invisibles }

// `path` has the numbers of the entry's ancestors, from the top level down, and then its own.
pub data Entry { line: Int, dashes: Size, text: Text, name: Name, path: List<Size> }

// Texts that look the same have the same `spelling`, however they were typed. `key` ignores case
// too.
pub type Name { spelling: Text, key: Text }

fn Name.new(text: Str) -> Name {
  spelling = unicode.nfc(unicode.words(without_invisibles(text)).join(" "))
  Name { spelling, key: unicode.name_key(spelling) }
}

// An `under:` that's still waiting for its point.
type Return { line: Int, item: Size }

pub type Sketch { pub readonly entries: List<Entry> = [], pending: Return? = none }

// `positions` says where each entry is in the outline.
pub data Arrangement { outline: Outline, positions: List<Size> }

pub fn Sketch.new() -> Sketch { Sketch {} }

// Returns the new entry's number.
pub fn Sketch.add(edit self, line: Int, dashes: Size, text: Str) -> Size {
  claim if succeeds {
    result == old @entries.size
      and @entries.size == result + 1
      and @entries[..result] == old @entries
      and @entries[result].text == text
      and @entries[result].dashes == dashes
  }

  claim if fails { @entries == old @entries }

  var path = List<Size>()
  if @pending.take() is some(back) {
    item = @entries[back.item]
    if dashes != item.dashes + 1 {
      fail Mistake { line: back.line, problem: :under_without_point }
    }

    path.extend(item.path)
  } else if dashes >= 2 {
    before = @entries.last() else fail Mistake { line, problem: :no_parent }
    if before.dashes < dashes - 1 { fail Mistake { line, problem: :no_parent } }
    path.extend(before.path[..dashes - 1])
  }

  path.push(@entries.size)
  @entries.push(Entry { line, dashes, text, name: Name(text), path })
  @entries.size - 1
}

// Goes back to the item that `words` names, so that the next entry is a point of it.
pub fn Sketch.return_to(edit self, line: Int, words: Str) {
  claim @entries == old @entries

  @refuse_pending_return()
  item = @find(line, words)
  if @entries[item].dashes == 0 { fail Mistake { line, problem: :under_plain_line } }
  @pending = Return { line, item }
}

pub fn Sketch.refuse_pending_return(self) {
  if @pending is some(back) {
    fail Mistake { line: back.line, problem: :under_without_point }
  }
}

// Whether any entry from number `start` on is `head` itself, or is nested somewhere under it.
pub fn Sketch.has_family_from(self, head: Size, start: Size) -> Bool {
  @entries[start..].any(entry => entry.path.has(head))
}

// Finds the latest phrase that's exactly `words`, or else the latest that differs only in case, or
// else the only one that contains them.
pub fn Sketch.find(self, line: Int, words: Str) -> Size {
  claim if succeeds { result < @entries.size }

  wanted = Name(words)
  whole = @entries.find_last_where(entry => entry.name.spelling == wanted.spelling)
    else @entries.find_last_where(entry => entry.name.key == wanted.key)
  if whole is some(at) { return at }

  var found: Size? = none
  for at, entry in @entries {
    if not entry.name.key.contains(wanted.key) { continue }
    if found is not none { fail Mistake { line, problem: :ambiguous_phrase } }
    found = at
  }

  found else fail Mistake { line, problem: :unknown_phrase }
}

// Puts the phrases in their order on the slide. Sorting by path puts each point below its parent,
// and below all that was marked under that parent before it.
pub fn Sketch.arrange(self) -> Arrangement {
  var order = List.filled_by(@entries.size, number => number)
  order.sort_by(number => @entries[number].path[..])

  var outline = Outline(), positions = List.filled(@entries.size, Size(0))
  for number in order {
    entry = @entries[number]
    positions[number] = outline.add(entry.line, entry.dashes, entry.text)
  }

  Arrangement { outline, positions }
}
