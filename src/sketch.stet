// The phrases of one slide that have been marked so far, in the order of the script.
import ./mistake { Mistake }
import ./naming { Name }
import ./outline { Outline }
import ./verb { Loss, Verb }

// `path` has the numbers of the entry's ancestors, from the top level down, and then its own.
pub data Entry { line: Int, dashes: Size, text: Text, name: Name, path: List<Size> }

// An `under:` that's still waiting for its point.
type Return { line: Int, item: Size }

pub type Sketch { pub readonly entries: List<Entry> = [], pending: Return? = none }
  // Each item on an entry's path was marked no later, and has that much of the path as its own.
  claim every number, entry in @entries {
    entry.path.size == max(entry.dashes, 1)
      and entry.path[entry.path.size - 1] == number
      and every depth, above in entry.path {
        above <= number
          and @entries[above].path == entry.path[..depth + 1]
          and @entries[above].dashes == min(depth + 1, entry.dashes)
      }
  }
  claim if @pending is some(back) {
    back.item < @entries.size and @entries[back.item].dashes >= 1
  }

// `positions` says where each entry is in the outline.
pub data Arrangement { outline: Outline, positions: List<Size> }

pub fn Sketch.new() -> Sketch { Sketch {} }

// Returns the new entry's number.
pub fn Sketch.add(edit self, line: Int, dashes: Size, text: Str) -> Size {
  claim if succeeds {
    result == old @entries.size
      and @entries.size == result + 1
      and @entries[..result] == old @entries
      and @entries[result].text == text
      and @entries[result].dashes == dashes
  }

  claim if fails { @entries == old @entries }

  var path = List<Size>()
  if @pending.take() is some(back) {
    item = @entries[back.item]
    if dashes != item.dashes + 1 {
      fail Mistake { line: back.line, problem: :under_without_point }
    }

    path.extend(item.path)
  } else if dashes >= 2 {
    before = @entries.last() else fail Mistake { line, problem: :no_parent }
    if before.dashes < dashes - 1 { fail Mistake { line, problem: :no_parent } }
    path.extend(before.path[..dashes - 1])
  }

  path.push(@entries.size)
  @entries.push(Entry { line, dashes, text, name: Name(text), path })
  @entries.size - 1
}

// Goes back to the item that `words` names, so that the next entry is a point of it.
pub fn Sketch.return_to(edit self, line: Int, words: Str) {
  claim @entries == old @entries

  @refuse_pending_return()
  item = @find(line, words)
  if @entries[item].dashes == 0 { fail Mistake { line, problem: :under_plain_line } }
  @pending = Return { line, item }
}

pub fn Sketch.refuse_pending_return(self) {
  if @pending is some(back) {
    fail Mistake { line: back.line, problem: :under_without_point }
  }
}

// What the entry with this number loses, when the verb names the entry `named`.
pub fn Sketch.loss_for(self, number: Size, verb: Verb, named: Size) -> Loss {
  // This doesn't go by the table of verbs, so it would catch a slip there.
  claim (result is :hidden) == match verb {
    :hide => @entries[number].path.has(named)
    :only => not @entries[number].path.has(named) and not @entries[named].path.has(number)
    :show | :dim => false
  }

  if @entries[number].path.has(named) { return verb.for_family }
  if verb.for_others is :nothing or @entries[named].path.has(number) { return :nothing }
  verb.for_others
}

// Finds the latest phrase that's exactly `words`, or else the latest that differs only in case if
// all of those are spelled alike, or else the only one that contains them.
pub fn Sketch.find(self, line: Int, words: Str) -> Size {
  claim if succeeds { result < @entries.size }

  wanted = Name(words)
  exact = @entries.find_last_where(entry => entry.name.spelling == wanted.spelling)
  if exact is some(at) { return at }

  if @entries.find_last_where(entry => entry.name.equals_no_case(wanted)) is some(at) {
    spelling = @entries[at].name.spelling
    has_rival = @entries[..at].any(
      entry => entry.name.spelling != spelling and entry.name.equals_no_case(wanted)
    )

    if has_rival { fail Mistake { line, problem: :ambiguous_case } }
    return at
  }

  var found: Size? = none
  for at, entry in @entries {
    if not entry.name.contains_no_case(wanted) { continue }
    if found is not none { fail Mistake { line, problem: :ambiguous_phrase } }
    found = at
  }

  found else fail Mistake { line, problem: :unknown_phrase }
}

// Whether the entry is nested under nothing but `before` and its ancestors.
spec fn Entry.can_follow(self, before: Entry) -> Bool {
  @dashes <= 1
    or (@dashes - 1 <= min(before.dashes, min(before.path.size, @path.size))
      and @path[..@dashes - 1] == before.path[..@dashes - 1])
}

// Returns the entries' numbers in their order on the slide. Sorting by path puts each point below
// its parent, and below all that was marked under that parent before it.
fn Sketch.from_top(self) -> List<Size> {
  claim result.size == @entries.size and every number in 0..@entries.size { result.has(number) }
  claim every at, number in result {
    number < @entries.size
      and every above in result[..at] { @entries[above].path < @entries[number].path }
  }

  var order: List<Size> = List.filled_by(@entries.size, number => number)
  order.sort_by(number => @entries[number].path[..])
  order
}

// Whether every entry has a position of its own in the outline, where it has its words and its
// level, and is nested under just the items that it was marked under.
pub spec fn Sketch.is_arranged_as(self, outline: Outline, positions: [Size]) -> Bool {
  positions.size == @entries.size
    and outline.phrases.size == @entries.size
    and (every at in 0..@entries.size { positions.has(at) })
    and every number, at in positions {
      at < @entries.size
        and outline.phrases[at].text == @entries[number].text
        and outline.phrases[at].dashes == @entries[number].dashes
        and every head, head_at in positions {
          outline.is_in_family(at, head_at) == @entries[number].path.has(head)
        }
    }
}

pub fn Sketch.arrange(self) -> Arrangement {
  claim @is_arranged_as(result.outline, result.positions)

  // Of the points under one parent, and of the phrases at the top level, a later one is lower.
  claim every later, entry in @entries {
    every earlier, other in @entries[..later] {
      if other.path[..other.path.size - 1] == entry.path[..entry.path.size - 1] {
        result.positions[earlier] < result.positions[later]
      }
    }
  }

  order = @from_top()
  var outline = Outline(), positions = List.filled(@entries.size, Size(0))
  for at, number in order {
    invariant outline.phrases.size == at and every done in 0..at {
      positions[order[done]] == done
        and outline.phrases[done].text == @entries[order[done]].text
        and outline.phrases[done].dashes == @entries[order[done]].dashes
    }

    invariant every done in 0..at {
      every head in 0..order.size {
        outline.is_in_family(done, head) == @entries[order[done]].path.has(order[head])
      }
    }

    entry = @entries[number]
    proof follows_its_parent(self, order, at)
    positions[number] = outline.add(entry.line, entry.dashes, entry.text)
  }

  Arrangement { outline, positions }
}

// Whatever sorts between a parent's path and its point's begins with the parent's.
proof fn follows_its_parent(sketch: Sketch, order: [Size], at: Size) {
  require at < order.size and every number in 0..sketch.entries.size { order.has(number) }
  require every each, number in order {
    number < sketch.entries.size
      and every above in order[..each] { sketch.entries[above].path < sketch.entries[number].path }
  }

  claim sketch.entries[order[at]].dashes <= 1
    or (at > 0 and sketch.entries[order[at]].can_follow(sketch.entries[order[at - 1]]))

  entry = sketch.entries[order[at]]
  if entry.dashes >= 2 {
    parent = entry.path[entry.dashes - 2]
    stem = sketch.entries[parent].path
    prove entry.path == stem + [order[at]]
    prove stem < entry.path
    prove order[..at].has(parent)
    before = sketch.entries[order[at - 1]].path
    prove stem <= before and before < stem + [order[at]]
    prove before.size >= stem.size and before[..stem.size] == stem
  }
}
