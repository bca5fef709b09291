// Gives every phrase of a slide its place. This knows nothing of the steps, so none can move one,
// and it isn't given the speech, so none of that can reach the screen.
import unicode
import ./division
import ./mistake { Mistake }
import ./outline { Outline, Phrase }
import ./tokens { SlideSize }
import ./wrapping { wrap }

pub type Role = heading | spacing | phrase(Size)
pub data Row { text: Text, role: Role }

// A page is a whole slide, or one part of a divided one, with everything on it showing.
pub data Page { rows: List<Row> }

// `homes` has the page that each phrase first appears on.
pub data Layout { pages: List<Page>, homes: List<Size> }

const bullets = ["•", "–", "·"]
const indent_per_level = 2

pub fn Page.holds(self, phrase: Size) -> Bool { @rows.any(row => row.role == :phrase(phrase)) }

// Whether every nested point on the page has its parent there too.
pub spec fn Page.has_parents(self, outline: Outline) -> Bool {
  every row in @rows {
    if row.role is :phrase(at) {
      at < outline.phrases.size
        and if outline.phrases[at].parent is some(parent) {
          any other in @rows { other.role == :phrase(parent) }
        }
    }
  }
}

// `line` is the heading's line in the script.
pub fn lay_out(line: Int, heading: Str, outline: Outline, size: SlideSize) -> Layout {
  // Every phrase is on a page.
  claim if succeeds {
    result.homes.size == outline.phrases.size and every at, home in result.homes {
      home < result.pages.size and any row in result.pages[home].rows { row.role == :phrase(at) }
    }
  }

  claim if succeeds {
    every page in result.pages { page.has_parents(outline) and page.rows.size <= size.rows }
  }

  title = wrap(heading, size.columns)
  if title.size > size.rows or title.any(text => unicode.display_width(text) > size.columns) {
    fail Mistake { line, problem: :heading_too_big }
  }

  if outline.phrases.is_empty() {
    return Layout { pages: [title_page(title, size)], homes: [] }
  }

  header_rows = if title.is_empty() { 0 } else { title.size + 1 }
  room = Size.of(size.rows - header_rows) else fail Mistake { line, problem: :heading_too_big }
  blocks = List.filled_by(outline.phrases.size, at => block(outline.phrases[at], at, size.columns))
  divided = division.divide(outline, blocks.map(rows => rows.size), room)

  var pages = List<Page>()
  for index, part in divided.parts {
    invariant every page in pages { page.has_parents(outline) and page.rows.size <= size.rows }

    pages.push(page_of(header(title, size.columns, index + 1, divided.parts.size), blocks, part))
  }

  Layout { pages, homes: divided.homes }
}

spec fn is_block_of(rows: [Row], at: Int) -> Bool {
  rows.size > 0 and rows[rows.size - 1].role is :phrase(last) and last == at and every row in rows {
    if row.role is :phrase(owner) { owner == at }
  }
}

fn page_of(header_rows: [Row], blocks: [List<Row>], part: [Size]) -> Page {
  proved require every at, rows in blocks { is_block_of(rows, at) }
  proved require every row in header_rows { row.role is not :phrase(_) }

  // The page has rows of each phrase in the part, and of no other.
  claim every at in part {
    any row in result.rows { row.role == :phrase(at) }
  }

  claim every row in result.rows {
    if row.role is :phrase(at) { part.has(at) }
  }

  claim result.rows.size == header_rows.size + part.sum(at => blocks[at].size)

  var rows = copy header_rows
  for at in part { rows.extend(blocks[at]) }

  Page { rows }
}

// A heading with nothing under it goes in the middle of the slide.
fn title_page(title: [Text], size: SlideSize) -> Page {
  var rows = List.filled((size.rows - title.size) / 2, Row { text: "", role: :spacing })
  for text in title {
    rows.push(Row { text: unicode.center(text, size.columns).trim_end(), role: :heading })
  }

  Page { rows }
}

// The part's number goes in the rule, where it can't change how the heading wraps.
fn header(title: [Text], columns: Int, part: Int, part_count: Int) -> List<Row> {
  if title.is_empty() { return [] }

  var rows = title.map(text => Row { text, role: :heading })
  label = if part_count > 1 { " {part}/{part_count}" } else { "" }
  rows.push(Row { text: unicode.pad_start(label, columns, '─'), role: :spacing })
  rows
}

// Returns a phrase's rows. One at the top level has a blank row above it.
fn block(phrase: Phrase, at: Size, columns: Int) -> List<Row> {
  claim if succeeds { is_block_of(result, at) }

  indent = phrase.dashes * indent_per_level
  if indent >= columns { fail Mistake { line: phrase.line, problem: :too_deep } }

  var rows = List<Row>()
  if phrase.parent is none { rows.push(Row { text: "", role: :spacing }) }
  wrapped = wrap(phrase.text, columns - indent)
  if wrapped.is_empty() { panic("a phrase has words") }
  for index, words in wrapped {
    has_bullet = index == 0 and phrase.dashes > 0
    bullet = if has_bullet { "{bullets[(phrase.dashes - 1) % bullets.size]} " } else { "" }
    text = unicode.pad_start(bullet, indent) + words

    // Wrapping splits a long word, but not a single character that's wider than the room.
    if unicode.display_width(text) > columns {
      fail Mistake { line: phrase.line, problem: :too_deep }
    }

    rows.push(Row { text, role: :phrase(at) })
  }

  rows
}
