// Reads what a mark or a heading says, and refuses one that looks mistyped.
import scan
import unicode
import ./mistake { Mistake }
import ./slide_size { Columns, Rows, SlideSize }
import ./unseen { from_first_visible, is_unseen, split_gap, without_invisibles }
import ./verb { Verb }

pub type Meaning = size(SlideSize) | instruction(is_joined: Bool, Instruction)

// A list item has a dash for each level, and a line has none. A padded phrase has a space before
// its closing brackets, which isn't in its `text`.
pub type Instruction =
  | phrase(dashes: Size, text: Text, is_padded: Bool)
  | put(dashes: Size, text: Text)  // a phrase that's shown without being said
  | change(verb: Verb, words: Text)
  | under(words: Text)

// What can stand before the colon of an instruction.
type Keyword = size | put | under | change(Verb)

// Reading a mark and checking it for slips both go by this, so no instruction can miss that check.
table keyword_named(name: Str) -> Keyword? {
  "size"  => Keyword.size
  "put"   => Keyword.put
  "under" => Keyword.under
  else    => Verb.from_name(name).map(verb => Keyword.change(verb))
}

// `raw` is all that's between the mark's brackets.
pub fn read_mark(line: Int, raw: Str) -> Meaning {
  if split_keyword(raw) is some((:size, size)) {
    return :size(read_size(size) else fail Mistake { line, problem: :bad_size })
  }

  (pluses, after_plus) = leading_sign(raw, '+')
  is_joined = pluses == 1
  :instruction(is_joined, read_instruction(line, if is_joined { after_plus } else { raw }))
}

fn read_instruction(line: Int, body: Str) -> Instruction {
  (keyword, words) = split_keyword(body) else {
    (dashes, text) = read_phrase(line, body)
    return :phrase(dashes, text, ends_with_space(body))
  }

  match keyword {
    :change(verb) => :change(verb, read_name(line, words))
    :under => :under(read_name(line, words))
    :put => read_put(line, words)
    :size => fail Mistake { line, problem: :mistyped_instruction }  // A size can't be joined.
  }
}

fn ends_with_space(text: Str) -> Bool {
  not unicode.split_suffix_where(text, c => c.is_space()).1.is_empty()
}

fn read_put(line: Int, words: Str) -> Instruction {
  if words.chars.all(is_unseen) { fail Mistake { line, problem: :empty_put } }
  if resembles_instruction(words) or leading_sign(words, '+').0 == 1 {
    fail Mistake { line, problem: :markup_after_put }
  }

  (dashes, text) = read_phrase(line, split_gap(words).1)
  :put(dashes, text)
}

// If the text begins with exactly a keyword and a colon, returns that keyword and what follows.
fn split_keyword(text: Str) -> (Keyword, Str)? {
  (name, some(rest)) = from_first_visible(text).cut(':') else return none
  (try keyword_named(without_invisibles(name)), rest)
}

fn read_name(line: Int, words: Str) -> Text {
  if words.chars.all(is_unseen) { fail Mistake { line, problem: :empty_instruction } }
  tidy(split_gap(words).1)
}

// Returns the number of dashes, and the words.
fn read_phrase(line: Int, body: Str) -> (Size, Text) {
  (dashes, text) = leading_sign(body, '-')
  if dashes == 0 {
    // These could be slips or plain words, so neither is guessed.
    if resembles_instruction(body) { fail Mistake { line, problem: :mistyped_instruction } }
    if resembles_signs(body) { fail Mistake { line, problem: :mistyped_signs } }
  } else if split_keyword(text) is some((:put, _)) {
    fail Mistake { line, problem: :put_after_dashes }
  }

  (dashes, words_of_mark(line, text))
}

// Whether the text begins as `Dim:`, `size :` and `hide：` do.
fn resembles_instruction(text: Str) -> Bool {
  (before, from_colon) = unicode.split_prefix_where(text, c => c is not ':' | '：')
  if from_colon.is_empty() { return false }
  keyword_named(unicode.trim(without_invisibles(before)).lower_ascii()) is not none
}

// Whether the text begins as `-water`, `+- water` and `– white` do, and not as `-5` or a lone dash.
fn resembles_signs(text: Str) -> Bool {
  (count, after) = split_signs(text, c => c is '+' | '-' | '–' | '—')
  count > 0
    and not after.chars.all(is_unseen)
    and after.chars.first() is some(next)
    and (next.is_space() or unicode.is_letter(next))
}

fn read_size(text: Str) -> SlideSize? {
  (columns, some(rows)) = unicode.trim_where(text, is_unseen).cut('x') else return none
  SlideSize { columns: try Columns.of(try columns.to_int()), rows: try Rows.of(try rows.to_int()) }
}

fn words_of_mark(line: Int, raw: Str) -> Text {
  words = tidy(raw)
  if words.is_empty() { fail Mistake { line, problem: :empty_mark } }
  words
}

pub fn heading_in(line: Str) -> Str? {
  (hashes, rest) = leading_sign(line, '#')
  if hashes > 0 { rest } else { none }
}

// Whether the line begins as #Baking does, which could as well be a hashtag, and not as #1 does.
pub fn resembles_heading(line: Str) -> Bool {
  (hashes, after) = split_signs(line, c => c == '#')
  hashes > 0 and after.chars.first() is some(next) and unicode.is_letter(next)
}

// Counts the copies of `sign` that make up the first word, and returns the text after them. The
// count is 0 if the word has anything else in it, as #1 and -5 do.
fn leading_sign(text: Str, sign: Char) -> (Size, Str) {
  (count, after) = split_signs(text, c => c == sign)
  (gap, rest) = split_gap(after)
  is_word = count > 0 and (not gap.is_empty() or rest.is_empty())
  if is_word { (count, rest) } else { (0, text) }
}

// Counts the signs that the text begins with, and returns it from the next character that has a
// width.
fn split_signs(text: Str, is_sign: fn(Char) -> Bool) -> (Size, Str) {
  (run, after) = unicode.split_prefix_where(
    from_first_visible(text),
    c => is_sign(c) or unicode.is_default_ignorable(c),
  )

  (without_invisibles(run).char_count(), after)
}

// Returns the words with one space between them, or nothing if none of them can be seen.
pub fn tidy(raw: Str) -> Text {
  if raw.chars.all(is_unseen) { return "" }
  unescape(unicode.trim(raw)).words().list().join(" ")
}

// As in Markdown, a backslash makes punctuation plain, and before anything else it's kept.
pub fn unescape(raw: Str) -> Text {
  var scanner = scan.new(raw), text = ""
  loop {
    text.add(scanner.eat_until('\\'))
    if not scanner.eat(`\`) { return text }
    if scanner.peek() is some(next) and is_escapable(next) {
      text.push_char(next)
      _ = scanner.next()
    } else {
      text.push('\\')
    }
  }
}

// ASCII's punctuation, and the dashes and colon that can be typed in place of the markup's own.
fn is_escapable(c: Char) -> Bool {
  c is '!'..='/' | ':'..='@' | '['..='`' | '{'..='~' | '–' | '—' | '：'
}
