// Gives every phrase of a slide its place. This knows nothing of the steps, so none can move one,
// and it isn't given the speech, so none of that can reach the screen.
import unicode
import ./division
import ./mistake { Mistake }
import ./outline { Outline, Phrase, is_in_order }
import ./slide_size { SlideSize }
import ./wrapping { ink, ink_of_all, wrap }

pub type Role = heading | spacing | phrase(Size)
pub data Row { text: Text, role: Role }

// A page is a whole slide, or one part of a divided one, with everything on it showing.
pub data Page { rows: List<Row> }

// `homes` has the page that each phrase first appears on.
pub data Layout { pages: List<Page>, homes: List<Size> }

const bullets = ["•", "–", "·"]
const indent_per_level = 2

pub fn Page.holds(self, phrase: Size) -> Bool { @rows.any(row => row.role == :phrase(phrase)) }

// Whether every nested point on the page has its parent there too.
pub spec fn Page.has_parents(self, outline: Outline) -> Bool {
  every row in @rows {
    if row.role is :phrase(at) {
      at < outline.phrases.size
        and if outline.phrases[at].parent is some(parent) {
          any other in @rows { other.role == :phrase(parent) }
        }
    }
  }
}

// Whether every phrase is on the page that `homes` gives for it.
pub spec fn Layout.has_homes(self, outline: Outline) -> Bool {
  @homes.size == outline.phrases.size and every at, home in @homes {
    home < @pages.size and any row in @pages[home].rows { row.role == :phrase(at) }
  }
}

// What the rows with this role say, from top to bottom.
pub spec fn ink_for(role: Role, rows: [Row]) -> [u8] {
  rows.flat_map(row => if row.role == role { ink(row.text) } else { [] })
}

// All that's shown of a phrase: its bullet, if it's a list item, and its words.
pub spec fn ink_of_phrase(phrase: Phrase) -> [u8] { bullet_of(phrase) + ink(phrase.text) }

pub spec fn bullet_of(phrase: Phrase) -> [u8] {
  if phrase.dashes == 0 { [] } else { ink(bullets[(phrase.dashes - 1) % bullets.size]) }
}

// Whether a row is blank, or is the rule under a heading, with the number of the part.
pub spec fn is_decoration(text: [u8]) -> Bool {
  every byte in text { byte is ' ' | '/' | '0'..='9' or "─".bytes.has(byte) }
}

// Whether the rows have the whole heading, whole phrases, and no other words.
pub spec fn is_made_of(rows: [Row], heading: [u8], outline: Outline) -> Bool {
  ink_for(:heading, rows) == ink(heading) and every row in rows {
    match row.role {
      :heading => true
      :spacing => is_decoration(row.text)
      :phrase(at) =>
        at < outline.phrases.size and ink_for(row.role, rows) == ink_of_phrase(outline.phrases[at])
    }
  }
}

// `line` is the heading's line in the script.
pub fn lay_out(line: Int, heading: Str, outline: Outline, size: SlideSize) -> Layout {
  // Every phrase is on a page.
  claim if succeeds { result.has_homes(outline) }

  claim if succeeds {
    every page in result.pages { page.has_parents(outline) and page.rows.size <= size.rows }
  }

  claim if succeeds {
    every page in result.pages { is_made_of(page.rows, heading, outline) }
  }

  title = wrap(heading, size.columns)
  if title.size > size.rows or title.any(text => unicode.display_width(text) > size.columns) {
    fail Mistake { line, problem: :heading_too_big }
  }

  if outline.phrases.is_empty() {
    return Layout { pages: [title_page(title, size)], homes: [] }
  }

  header_rows = if title.is_empty() { 0 } else { title.size + 1 }
  room = Size.of(size.rows - header_rows) else fail Mistake { line, problem: :heading_too_big }
  blocks = List.filled_by(outline.phrases.size, at => block(outline.phrases[at], at, size.columns))
  divided = division.divide(outline, blocks.map(rows => rows.size), room)

  var pages = List<Page>()
  for index, part in divided.parts {
    invariant every page in pages { page.has_parents(outline) and page.rows.size <= size.rows }

    pages.push(page_of(header(title, size.columns, index + 1, divided.parts.size), blocks, part))
  }

  Layout { pages, homes: divided.homes }
}

spec fn is_block_of(rows: [Row], at: Int) -> Bool {
  rows.size > 0 and rows[rows.size - 1].role is :phrase(last) and last == at and every row in rows {
    match row.role {
      :heading => false
      :spacing => row.text == ""
      :phrase(owner) => owner == at
    }
  }
}

spec fn is_header(rows: [Row]) -> Bool {
  every row in rows {
    row.role is :heading or (row.role is :spacing and is_decoration(row.text))
  }
}

fn page_of(header_rows: [Row], blocks: [List<Row>], part: [Size]) -> Page {
  proved require every at, rows in blocks { is_block_of(rows, at) }
  proved require is_header(header_rows) and is_in_order(part)
  proved require every at in part { at < blocks.size }

  // The page has rows of each phrase in the part, and of no other.
  claim every at in part {
    any row in result.rows { row.role == :phrase(at) }
  }

  claim every row in result.rows {
    if row.role is :phrase(at) { part.has(at) }
  }

  claim result.rows.size == header_rows.size + part.sum(at => blocks[at].size)

  // Each of those has all of its rows, once.
  claim every at in part {
    ink_for(:phrase(at), result.rows) == ink_for(:phrase(at), blocks[at])
  }

  claim ink_for(:heading, result.rows) == ink_for(:heading, header_rows)
  claim every row in result.rows {
    if row.role is :spacing { is_decoration(row.text) }
  }

  var rows = copy header_rows
  for index, at in part {
    invariant every row in rows {
      if row.role is :phrase(owner) { part[..index].has(owner) }
    }

    invariant every done in part[..index] {
      ink_for(:phrase(done), rows) == ink_for(:phrase(done), blocks[done])
    }

    proof has_no_ink(:phrase(at), rows)
    rows.extend(blocks[at])
  }

  Page { rows }
}

proof fn has_no_ink(role: Role, rows: [Row]) {
  require every row in rows { row.role != role }
  claim ink_for(role, rows).size == 0
}

// A heading with nothing under it goes in the middle of the slide.
fn title_page(title: [Text], size: SlideSize) -> Page {
  claim is_header(result.rows) and ink_for(:heading, result.rows) == ink_of_all(title)
  claim if title.size <= size.rows { result.rows.size <= size.rows }

  var rows = List.filled((size.rows - title.size) / 2, Row { text: "", role: :spacing })
  for text in title {
    rows.push(Row { text: centered(text, size.columns), role: :heading })
  }

  Page { rows }
}

fn centered(text: Str, columns: Int) -> Text {
  claim ink(result) == ink(text)

  padded = unicode.center(text, columns)
  prove ink(padded) == ink(text)
  padded.trim_end()
}

// The part's number goes in the rule, where it can't change how the heading wraps.
fn header(title: [Text], columns: Int, part: Size, part_count: Size) -> List<Row> {
  claim is_header(result) and ink_for(:heading, result) == ink_of_all(title)
  claim result.size == if title.is_empty() { 0 } else { title.size + 1 }

  if title.is_empty() { return [] }

  var rows = title.map(text => Row { text, role: :heading })
  rows.push(Row { text: rule(columns, part, part_count), role: :spacing })
  rows
}

fn rule(columns: Int, part: Size, part_count: Size) -> Text {
  claim is_decoration(result)

  label = if part_count > 1 { " {part}/{part_count}" } else { "" }
  "─".repeat(columns - label.size) + label
}

// Returns a phrase's rows. One at the top level has a blank row above it.
fn block(phrase: Phrase, at: Size, columns: Int) -> List<Row> {
  claim if succeeds { is_block_of(result, at) }
  claim if succeeds { ink_for(:phrase(at), result) == ink_of_phrase(phrase) }

  indent = phrase.dashes * indent_per_level
  if indent >= columns { fail Mistake { line: phrase.line, problem: :too_deep } }

  var rows = List<Row>()
  if phrase.parent is none { rows.push(Row { text: "", role: :spacing }) }
  wrapped = wrap(phrase.text, columns - indent)
  if wrapped.is_empty() { panic("a phrase has words") }
  for index, words in wrapped {
    invariant ink_for(:phrase(at), rows)
      == if index == 0 { [] } else { bullet_of(phrase) + ink_of_all(wrapped[..index]) }

    text = margin_of(phrase, index == 0) + words

    // Wrapping splits a long word, but not a single character that's wider than the room.
    if unicode.display_width(text) > columns {
      fail Mistake { line: phrase.line, problem: :too_deep }
    }

    rows.push(Row { text, role: :phrase(at) })
  }

  rows
}

// What goes before a phrase's words, in one of its rows.
fn margin_of(phrase: Phrase, is_first_row: Bool) -> Text {
  claim ink(result) == if is_first_row { bullet_of(phrase) } else { [] }

  has_bullet = is_first_row and phrase.dashes > 0
  bullet = if has_bullet { "{bullets[(phrase.dashes - 1) % bullets.size]} " } else { "" }
  unicode.pad_start(bullet, phrase.dashes * indent_per_level)
}
