// Splits a script into headings, marks and the prose between them.
import scan
import unicode
import ./markup { Instruction }
import ./mistake { Mistake }
import ./slide_size { SlideSize }
import ./unseen { split_gap }

pub type Content =
  | size(SlideSize)
  | heading(Text)
  | mark(is_joined: Bool, Instruction)
  | prose(Text)
  | paragraph_end

pub data Token { line: Int, content: Content }

// A mark may run over several lines, so its text is collected until it closes.
type OpenMark { line: Int, raw: Text = "" }

type Lexer { tokens: List<Token> = [], open_mark: OpenMark? = none }

const special = ascii_set(`\[]`)

pub fn split(source: [u8]) -> List<Token> {
  var lexer = Lexer {}, line = 0
  for bytes in (source.strip_prefix("\u{feff}") else source).split('\n') {
    line += 1
    text = bytes.utf8() else fail Mistake { line, problem: :not_utf8 }
    lexer.add_line(line, text.trim_suffix("\r"))
  }

  lexer.end_paragraph(line)
  lexer.tokens
}

fn Lexer.add_line(edit self, line: Int, text: Str) {
  if text.chars.any(is_control) { fail Mistake { line, problem: :control_character } }

  // An indented # could be a heading or a line of quoted code, so neither is guessed. Inside a mark
  // it's just more of the phrase.
  (indent, _) = split_gap(text)
  if markup.heading_in(text) is some(raw) and (indent.is_empty() or @open_mark is none) {
    @end_paragraph(line)
    if not indent.is_empty() { fail Mistake { line, problem: :indented_heading } }
    if has_brackets(raw) { fail Mistake { line, problem: :mark_in_heading } }
    @tokens.push(Token { line, content: :heading(markup.tidy(raw)) })
  } else if indent.is_empty() and @open_mark is none and markup.resembles_heading(text) {
    fail Mistake { line, problem: :mistyped_heading }
  } else if unicode.trim(text).is_empty() {
    @end_paragraph(line)
  } else {
    @add_prose_line(line, "{text} ")
  }
}

// A mark can't outlast its paragraph, or a forgotten ]] would put pages of prose on the screen.
fn Lexer.end_paragraph(edit self, line: Int) {
  if @open_mark is some(open) { fail Mistake { line: open.line, problem: :unclosed_mark } }
  if @tokens.last() is some(last) and last.content is :prose(_) {
    @tokens.push(Token { line, content: :paragraph_end })
  }
}

fn Lexer.add_prose_line(edit self, line: Int, text: Str) {
  var scanner = scan.new(text)
  while not scanner.is_at_end() {
    raw = eat_until_brackets(edit scanner)
    if edit @open_mark is some(open) {
      open.raw.add(raw)
      if scanner.eat("[[") { fail Mistake { line: open.line, problem: :unclosed_mark } }
      if scanner.eat("]]") {
        // The last two brackets of a run close the mark, so that it can end with one, as in a[0].
        closing = scanner.eat_while("]")
        if has_loose_bracket(open.raw, closing.size) {
          fail Mistake { line: open.line, problem: :loose_bracket }
        }

        @add_mark(open.line, open.raw + closing)
        @open_mark = none
      }
    } else {
      if not raw.is_empty() {
        @tokens.push(Token { line, content: :prose(markup.unescape(raw)) })
      }

      if scanner.eat("]]") { fail Mistake { line, problem: :unopened_mark } }
      if scanner.eat("[[") { @open_mark = OpenMark { line } }
    }
  }
}

fn Lexer.add_mark(edit self, line: Int, raw: Str) {
  content: Content = match take markup.read_mark(line, raw) {
    :size(size) => :size(size)
    :instruction(is_joined, instruction) => :mark(is_joined, instruction)
  }

  @tokens.push(Token { line, content })
}

// Stops before the next [[ or ]] that isn't escaped, or at the end.
fn eat_until_brackets(edit scanner: scan.Scanner) -> Text {
  start = scanner.offset()
  loop {
    _ = scanner.eat_until_one_of(special)
    var ahead = copy scanner
    if ahead.is_at_end() or ahead.eat("[[") or ahead.eat("]]") { return scanner.text_since(start) }
    if scanner.next() == '\\' { _ = scanner.next() }
  }
}

fn has_brackets(text: Str) -> Bool {
  var scanner = scan.new(text)
  eat_until_brackets(edit scanner).size < text.size
}

// Whether a bracket that touches a mark's [[ or ]] lacks a partner further inside, so that it could
// as well belong to the prose. The mark has `raw` in it, and then `closing_count` more brackets.
fn has_loose_bracket(raw: Str, closing_count: Size) -> Bool {
  var scanner = scan.new(raw), unpaired = List<Size>()
  while not scanner.is_at_end() {
    at = scanner.offset()
    match scanner.next() {
      some('[') => unpaired.push(at)
      some(']') => _ = unpaired.pop()
      some('\\') => _ = scanner.next()
      else => {}
    }
  }

  unpaired.has(0) or closing_count > unpaired.size
}

// Marks that set the direction of text are allowed, since some languages need them.
fn is_control(c: Char) -> Bool {
  c.is_unsafe_to_print() and c != '\t' and not unicode.is_default_ignorable(c)
}
