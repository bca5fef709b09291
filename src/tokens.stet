// Splits a script into headings, marks and the prose between them.
import scan
import unicode
import ./mistake { Mistake }
import ./punctuation
import ./slide_size { Columns, Rows, SlideSize }
import ./unseen { from_first_visible, is_unseen, split_gap, without_invisibles }
import ./verb { Verb }

pub type Instruction =
  | phrase(dashes: Size, text: Text)  // A list item has a dash for each level, and a line has none.
  | put(dashes: Size, text: Text)     // a phrase that's shown without being said
  | change(verb: Verb, words: Text)
  | under(words: Text)

pub type Content =
  | size(SlideSize)
  | heading(Text)
  | mark(is_joined: Bool, Instruction)
  | prose(Text)
  | paragraph_end

pub data Token { line: Int, content: Content }

// A mark may run over several lines, so its text is collected until it closes.
type OpenMark { line: Int, raw: Text = "" }

// What was said last. A padded phrase has a space before its ]].
type Said = prose | phrase | padded_phrase

// `after_padding` has the position of each piece of prose that's said right after a padded phrase.
type Lexer {
  tokens: List<Token> = [],
  open_mark: OpenMark? = none,
  said: Said = :prose,
  after_padding: List<Size> = [],
}

const special = ascii_set(`\[]`)

pub fn split(source: [u8]) -> List<Token> {
  var lexer = Lexer {}, line = 0
  for bytes in (source.strip_prefix("\u{feff}") else source).split('\n') {
    line += 1
    text = bytes.utf8() else fail Mistake { line, problem: :not_utf8 }
    lexer.add_line(line, text.trim_suffix("\r"))
  }

  lexer.end_paragraph(line)
  lexer.restore_spaces()
  lexer.tokens
}

fn Lexer.add_line(edit self, line: Int, text: Str) {
  if text.chars.any(is_control) { fail Mistake { line, problem: :control_character } }

  // An indented # could be a heading or a line of quoted code, so neither is guessed. Inside a mark
  // it's just more of the phrase.
  (indent, _) = split_gap(text)
  if heading_in(text) is some(raw) and (indent.is_empty() or @open_mark is none) {
    @end_paragraph(line)
    if not indent.is_empty() { fail Mistake { line, problem: :indented_heading } }
    if has_brackets(raw) { fail Mistake { line, problem: :mark_in_heading } }
    @tokens.push(Token { line, content: :heading(tidy(raw)) })
  } else if indent.is_empty() and @open_mark is none and resembles_heading(text) {
    fail Mistake { line, problem: :mistyped_heading }
  } else if unicode.trim(text).is_empty() {
    @end_paragraph(line)
  } else {
    @add_prose_line(line, "{text} ")
  }
}

// A mark can't outlast its paragraph, or a forgotten ]] would put pages of prose on the screen.
fn Lexer.end_paragraph(edit self, line: Int) {
  if @open_mark is some(open) { fail Mistake { line: open.line, problem: :unclosed_mark } }
  if @tokens.last() is some(last) and last.content is :prose(_) {
    @tokens.push(Token { line, content: :paragraph_end })
  }
}

fn Lexer.add_prose_line(edit self, line: Int, text: Str) {
  var scanner = scan.new(text)
  while not scanner.is_at_end() {
    raw = eat_until_brackets(edit scanner)
    if edit @open_mark is some(open) {
      open.raw.add(raw)
      if scanner.eat("[[") { fail Mistake { line: open.line, problem: :unclosed_mark } }
      if scanner.eat("]]") {
        // The last two brackets of a run close the mark, so that it can end with one, as in a[0].
        closing = scanner.eat_while("]")
        if has_loose_bracket(open.raw, closing.size) {
          fail Mistake { line: open.line, problem: :loose_bracket }
        }

        @add_mark(open.line, open.raw + closing)
        @open_mark = none
      }
    } else {
      if not raw.is_empty() { @add_prose(line, unescape(raw)) }
      if scanner.eat("]]") { fail Mistake { line, problem: :unopened_mark } }
      if scanner.eat("[[") { @open_mark = OpenMark { line } }
    }
  }
}

// Two phrases are never one word, even if nothing is written between them.
fn Lexer.add_mark(edit self, line: Int, raw: Str) {
  content = read_mark(line, raw)
  if content is :mark(_, :phrase(_, _)) {
    if @said is not :prose { @add_prose(line, " ") }
    is_padded = not unicode.split_suffix_where(raw, c => c.is_space()).1.is_empty()
    @said = if is_padded { :padded_phrase } else { :phrase }
  }

  @tokens.push(Token { line, content })
}

fn Lexer.add_prose(edit self, line: Int, text: Str) {
  if @said is :padded_phrase { @after_padding.push(@tokens.size) }
  @tokens.push(Token { line, content: :prose(text) })
  @said = :prose
}

// The space in `[[flour ]]and` parts two words, but the one in `[[ flour ]],` is only padding. This
// is done last, since the word that touches a piece of punctuation may be in a later token.
fn Lexer.restore_spaces(edit self) {
  for at in @after_padding {
    is_needed = punctuation.needs_space_before(without_invisibles(prose_at_start(@tokens[at..])))
    if is_needed and edit @tokens[at].content is :prose(text) { text.insert(0, " ") }
  }
}

// Returns what's said until the next spoken phrase, or the end of the paragraph.
fn prose_at_start(ahead: [Token]) -> Text {
  var said = ""
  for token in ahead {
    match token.content {
      :prose(text) => said.add(text)
      :mark(_, :put(_, _) | :change(_, _) | :under(_)) => {}
      :mark(_, :phrase(_, _)) | :size(_) | :heading(_) | :paragraph_end => break
    }
  }

  said
}

// Stops before the next [[ or ]] that isn't escaped, or at the end.
fn eat_until_brackets(edit scanner: scan.Scanner) -> Text {
  start = scanner.offset()
  loop {
    _ = scanner.eat_until_one_of(special)
    var ahead = copy scanner
    if ahead.is_at_end() or ahead.eat("[[") or ahead.eat("]]") { return scanner.text_since(start) }
    if scanner.next() == '\\' { _ = scanner.next() }
  }
}

fn has_brackets(text: Str) -> Bool {
  var scanner = scan.new(text)
  eat_until_brackets(edit scanner).size < text.size
}

// Whether a bracket that touches a mark's [[ or ]] lacks a partner further inside, so that it could
// as well belong to the prose. The mark has `raw` in it, and then `closing_count` more brackets.
fn has_loose_bracket(raw: Str, closing_count: Size) -> Bool {
  var scanner = scan.new(raw), unpaired = List<Size>()
  while not scanner.is_at_end() {
    at = scanner.offset()
    match scanner.next() {
      some('[') => unpaired.push(at)
      some(']') => _ = unpaired.pop()
      some('\\') => _ = scanner.next()
      else => {}
    }
  }

  unpaired.has(0) or closing_count > unpaired.size
}

// Marks that set the direction of text are allowed, since some languages need them.
fn is_control(c: Char) -> Bool {
  c.is_unsafe_to_print() and c != '\t' and not unicode.is_default_ignorable(c)
}

fn heading_in(line: Str) -> Str? {
  (hashes, rest) = leading_sign(line, '#')
  if hashes > 0 { rest } else { none }
}

// Whether the line begins as #Baking does, which could as well be a hashtag, and not as #1 does.
fn resembles_heading(line: Str) -> Bool {
  (hashes, after) = split_signs(line, c => c == '#')
  hashes > 0 and after.chars.first() is some(next) and unicode.is_letter(next)
}

// Counts the copies of `sign` that make up the first word, and returns the text after them. The
// count is 0 if the word has anything else in it, as #1 and -5 do.
fn leading_sign(text: Str, sign: Char) -> (Size, Str) {
  (count, after) = split_signs(text, c => c == sign)
  (gap, rest) = split_gap(after)
  is_word = count > 0 and (not gap.is_empty() or rest.is_empty())
  if is_word { (count, rest) } else { (0, text) }
}

// Counts the signs that the text begins with, and returns it from the next character that has a
// width.
fn split_signs(text: Str, is_sign: fn(Char) -> Bool) -> (Size, Str) {
  (run, after) = unicode.split_prefix_where(
    from_first_visible(text),
    c => is_sign(c) or unicode.is_default_ignorable(c),
  )

  (without_invisibles(run).char_count(), after)
}

fn read_mark(line: Int, raw: Str) -> Content {
  if after_verb(raw, "size") is some(size) {
    return :size(read_size(size) else fail Mistake { line, problem: :bad_size })
  }

  (pluses, after_plus) = leading_sign(raw, '+')
  is_joined = pluses == 1
  :mark(is_joined, read_instruction(line, if is_joined { after_plus } else { raw }))
}

fn read_instruction(line: Int, body: Str) -> Instruction {
  for verb in Verb.all {
    if after_verb(body, verb.name) is some(words) { return :change(verb, read_name(line, words)) }
  }

  if after_verb(body, "under") is some(words) { return :under(read_name(line, words)) }
  if after_verb(body, "put") is some(words) { return read_put(line, words) }

  (dashes, text) = read_phrase(line, body)
  :phrase(dashes, text)
}

fn read_put(line: Int, words: Str) -> Instruction {
  if words.chars.all(is_unseen) { fail Mistake { line, problem: :empty_put } }
  if resembles_instruction(words) or leading_sign(words, '+').0 == 1 {
    fail Mistake { line, problem: :markup_after_put }
  }

  (dashes, text) = read_phrase(line, split_gap(words).1)
  :put(dashes, text)
}

// Returns what follows the colon, if the text begins with exactly this verb and a colon.
fn after_verb(text: Str, verb: Str) -> Str? {
  (name, some(rest)) = from_first_visible(text).cut(':') else return none
  if without_invisibles(name) == verb { rest } else { none }
}

fn read_name(line: Int, words: Str) -> Text {
  if words.chars.all(is_unseen) { fail Mistake { line, problem: :empty_instruction } }
  tidy(split_gap(words).1)
}

// Returns the number of dashes, and the words.
fn read_phrase(line: Int, body: Str) -> (Size, Text) {
  (dashes, text) = leading_sign(body, '-')
  if dashes == 0 {
    // These could be slips or plain words, so neither is guessed.
    if resembles_instruction(body) { fail Mistake { line, problem: :mistyped_instruction } }
    if resembles_signs(body) { fail Mistake { line, problem: :mistyped_signs } }
  } else if after_verb(text, "put") is not none {
    fail Mistake { line, problem: :put_after_dashes }
  }

  (dashes, words_of_mark(line, text))
}

// Whether the text begins as `Dim:`, `size :` and `hide：` do.
fn resembles_instruction(text: Str) -> Bool {
  (before, from_colon) = unicode.split_prefix_where(text, c => c is not ':' | '：')
  if from_colon.is_empty() { return false }
  name = unicode.trim(without_invisibles(before)).lower_ascii()
  name is "size" | "put" | "under" or Verb.from_name(name) is not none
}

// Whether the text begins as `-water`, `+- water` and `– white` do, and not as `-5` or a lone dash.
fn resembles_signs(text: Str) -> Bool {
  (count, after) = split_signs(text, c => c is '+' | '-' | '–' | '—')
  count > 0
    and not after.chars.all(is_unseen)
    and after.chars.first() is some(next)
    and (next.is_space() or unicode.is_letter(next))
}

fn read_size(text: Str) -> SlideSize? {
  (columns, some(rows)) = unicode.trim_where(text, is_unseen).cut('x') else return none
  SlideSize { columns: try Columns.of(try columns.to_int()), rows: try Rows.of(try rows.to_int()) }
}

fn words_of_mark(line: Int, raw: Str) -> Text {
  words = tidy(raw)
  if words.is_empty() { fail Mistake { line, problem: :empty_mark } }
  words
}

// Returns the words with one space between them, or nothing if none of them can be seen.
fn tidy(raw: Str) -> Text {
  if raw.chars.all(is_unseen) { return "" }
  unescape(unicode.trim(raw)).words().list().join(" ")
}

// As in Markdown, a backslash makes punctuation plain, and before anything else it's kept.
fn unescape(raw: Str) -> Text {
  var scanner = scan.new(raw), text = ""
  loop {
    text.add(scanner.eat_until('\\'))
    if not scanner.eat(`\`) { return text }
    if scanner.peek() is some(next) and is_escapable(next) {
      text.push_char(next)
      _ = scanner.next()
    } else {
      text.push('\\')
    }
  }
}

// ASCII's punctuation, and the dashes and colon that can be typed in place of the markup's own.
fn is_escapable(c: Char) -> Bool {
  c is '!'..='/' | ':'..='@' | '['..='`' | '{'..='~' | '–' | '—' | '：'
}
