// Tries every short run of signs, spaces and words, and checks what's refused as mistyped against
// the rule in README.md.
import unicode
import ./mistake { Mistake }
import ./tokens { Content }

// How each kind of piece is typed.
table Typing  | name: Str    | space: Str | invisible: Str | letter: Str | other: Str {
  dim         | "dim"        | " "        | "\u{200b}"     | "a"         | "5"
  hide        | "hide"       | "\t"       | "\u{ad}"       | "Z"         | "$"
  show        | "show"       | "\u{a0}"   | "\u{200f}"     | "é"         | ">"
  size        | "size"       | "\u{202f}" | "\u{2060}"     | "Ж"         | "“"
  put         | "put"        | " "        | "\u{200d}"     | "ß"         | "."
  put_capital | "Put"        | "\u{2009}" | "\u{200c}"     | "λ"         | "("
  under       | "under"      | " "        | "\u{200e}"     | "ñ"         | "#"
  under_mixed | "UnDer"      | "\u{205f}" | "\u{202b}"     | "ع"         | "/"
  only        | "only"       | "\u{2002}" | "\u{2066}"     | "ø"         | "3"
  only_mixed  | "OnLy"       | "\u{200a}" | "\u{202c}"     | "あ"        | "%"
  capital     | "Dim"        | "\u{3000}" | "\u{feff}"     | "水"        | "５"
  shouted     | "HIDE"       | "\u{2003}" | "\u{3164}"     | "ש"         | "−"
  mixed       | "sHoW"       | "  "       | "\u{fe0f}"     | "क"         | "\u{20e3}"
  split       | "Si\u{ad}zE" | "\u{1680}" | "\u{2067}"     | "한"        | "🙂"
}

// Returns every text of up to `length` pieces.
fn texts_of(pieces: [Str], length: Int) -> List<Text> {
  if length == 0 { return [""] }
  var texts: List<Text> = [""]
  for rest in texts_of(pieces, length - 1) {
    for piece in pieces { texts.push(piece + rest) }
  }

  texts
}

// What the speaker sees of a text, with every space as a plain one.
fn look_of(text: Str) -> Text {
  visible = text.chars.filter(c => not unicode.is_default_ignorable(c))
  visible.map(c => if c.is_space() { " " } else { "{c}" }).join("")
}

fn words_of(text: Str) -> Text { look_of(text).words().list().join(" ") }

// Returns the script's tokens, or none if it's refused, which has to be at its second line.
fn read(source: Str) -> List<Content>? {
  found = tokens.split(source) catch Mistake(mistake) {
    expect mistake.line == 2
    return none
  }

  found.map(token => token.content)
}

// Whether one backslash, put somewhere in the text, makes `is_kept` true of it.
fn can_be_escaped(text: Str, is_kept: fn(Str) -> Bool) -> Bool {
  unicode.char_indices(text).any(((at, _)) => is_kept(text[..at] + `\` + text[at..]))
}

// Returns the words of a mark that's a plain line, which is joined or not as `join` says.
fn line_in(join: Str, body: Str) -> Text? {
  [_, :mark(is_joined, :phrase(0, text, _)), ..] = try read("x\n[[{join}{body}]]") else return none
  if is_joined == not join.is_empty() { words_of(text) } else { none }
}

type Reading = markup | mistyped | words

// `body` is the look of a mark, without its outer spaces or its joining plus.
fn reading_of(body: Str) -> Reading {
  if ["dim:", "hide:", "show:", "only:", "under:"].any(verb => body.starts_with(verb)) {
    return :markup
  }

  if body.strip_prefix("put:") is some(rest) {
    return if reading_after_put(rest.trim()) is :mistyped { :mistyped } else { :markup }
  }

  reading_of_phrase(body)
}

fn reading_after_put(text: Str) -> Reading {
  if text == "+" { :mistyped } else { reading_of_phrase(text) }
}

fn reading_of_phrase(body: Str) -> Reading {
  (first_word, item) = body.cut(' ')
  if first_word.chars.all(c => c == '-') {
    return if item is some(words) and words.starts_with("put:") { :mistyped } else { :markup }
  }

  for name in ["dim", "hide", "show", "only", "size", "put", "under"] {
    if body.lower_ascii().strip_prefix(name) is some(rest)
        and rest.trim().chars.first() is some(':' | '：') {
      return :mistyped
    }
  }

  chars = body.char_list()
  signs = chars.find_where(c => c is not '+' | '-' | '–' | '—') else return :words
  if signs > 0 and (chars[signs] == ' ' or unicode.is_letter(chars[signs])) { return :mistyped }
  :words
}

fn has_words(markup: Str) -> Bool {
  if markup.strip_prefix("put:") is some(rest) { return not rest.trim().chars.all(c => c == '-') }
  markup.contains(" ") or (markup.cut(':').1 is some(words) and words != "")
}

fn Typing.pieces(self) -> List<Str> {
  ["+", "-", "–", "—", ":", "："] + [@name, @space, @invisible, @letter, @other]
}

test "a mark is refused just when it's mistyped, and then a backslash keeps its words" {
  (typing, is_joined) = (each(Typing.all), each(false, true))
  join = if is_joined { "+{typing.space}" } else { "" }
  for body in texts_of(typing.pieces(), 4) {
    look = words_of(body)
    if not is_joined and look.cut(' ').0 == "+" { continue }  // This is tried as a joined mark.

    match reading_of(look) {
      :words => expect line_in(join, body) == look
      :markup => {
        // Markup is only refused for having no words.
        expect line_in(join, body) is none
        expect (read("x\n[[{join}{body}]]") is not none) == has_words(look)
      }
      :mistyped => {
        expect read("x\n[[{join}{body}]]") is none
        expect can_be_escaped(body, escaped => line_in(join, escaped) == look)
      }
    }
  }
}

// Returns what a put: shows of this text, with a list item's dashes.
fn put_by(text: Str) -> Text? {
  [_, :mark(false, :put(dashes, words)), ..] = try read("x\n[[put:{text}]]") else return none
  words_of("{"-".repeat(dashes)} {words}")
}

test "the text after put: is refused just when it's mistyped, and then a backslash keeps it" {
  for text in texts_of(each(Typing.all).pieces(), 4) {
    look = words_of(text)
    match reading_after_put(look) {
      :words => expect put_by(text) == look
      :markup => expect put_by(text) == if has_words(look) { some(look) } else { none }
      :mistyped => {
        expect read("x\n[[put:{text}]]") is none
        expect can_be_escaped(text, escaped => put_by(escaped) == look)
      }
    }
  }
}

// Returns the words of a line that's nothing but prose.
fn prose_in(line: Str) -> Text? {
  [_, :prose(text), :paragraph_end] = try read("x\n{line}") else return none
  words_of(text)
}

test "a line is refused just when its heading is mistyped, and then a backslash keeps its words" {
  typing = each(Typing.all)
  for line in texts_of(["#", typing.space, typing.invisible, typing.letter, typing.other], 5) {
    (look, words) = (look_of(line), words_of(line))
    if words == "" { continue }

    after_hashes = look.chars.first_where(c => c != '#')
    is_heading = words.cut(' ').0.chars.all(c => c == '#')
    is_mistake = (is_heading and look.starts_with(" "))
      or (look.starts_with("#") and after_hashes is some(next) and unicode.is_letter(next))

    if is_mistake {
      expect read("x\n{line}") is none
      expect can_be_escaped(line, escaped => prose_in(escaped) == words)
    } else if is_heading {
      expect read("x\n{line}") is some([_, :paragraph_end, :heading(_)])
    } else {
      expect prose_in(line) == words
    }

    // Inside a mark, only a well-formed heading is more than words.
    if not is_heading { expect line_in("", "a\n{line}") == "a {words}" }
  }
}
