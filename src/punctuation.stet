// Finds the punctuation that belongs to a word, so that a cue needn't come between them.
import unicode

// A quote may open or close, since languages differ: “this”, „this“, «this» and »this«.
type Kind = opener | closer | left_quote | right_quote | straight_quote | dash | space | other

const stops = ".,;:!?…。．，、；：！？،؛؟।॥"

fn kind_of(c: Char) -> Kind {
  match unicode.category(c) {
    :open_punctuation => :opener
    :close_punctuation => :closer
    :initial_punctuation => :left_quote
    :final_punctuation => :right_quote
    :dash_punctuation => :dash
    _ if c is '¿' | '¡' => :opener
    _ if c is '"' | '\'' => :straight_quote
    _ if c.is_space() => :space
    _ if stops.chars.any(stop => stop == c) => :closer
    else => :other
  }
}

fn is_quote(c: Char) -> Bool { kind_of(c) is :left_quote | :right_quote | :straight_quote }
fn can_open(c: Char) -> Bool { is_quote(c) or kind_of(c) is :opener }
fn can_close(c: Char) -> Bool { is_quote(c) or kind_of(c) is :closer }

// Whether the text begins with a word, which may have quotes or brackets in front of it.
pub fn starts_word(text: Str) -> Bool {
  unicode.split_prefix_where(text, can_open).1.chars.first() is some(c) and kind_of(c) is :other
}

// Returns the quotes and brackets that open at the end of `text`.
pub fn opening_at_end(text: Str, is_before_word: Bool) -> Str {
  (before, run) = unicode.split_suffix_where(text, can_open)

  // Finding the last character walks all of the text, and none has more than 4 bytes.
  previous = before.last_bytes(4).chars.last() else ' '
  is_apart = previous.is_space()
    or (is_before_word and (kind_of(previous) is :dash or previous is ':' | '：'))

  // Where it's less clear, leave out what may end something, as in l'eau and in « French ».
  match (is_apart, is_before_word) {
    (true, true) => run
    (true, false) => unicode.split_prefix_where(run, c => kind_of(c) is :right_quote).1
    (false, true) =>
      unicode.split_prefix_where(run, c => kind_of(c) is :right_quote | :straight_quote).1
    (false, false) => ""
  }
}

// Returns the run of punctuation at the start of `text` that could close, which may be empty, or
// none if a word touches it. `is_before_word` says what comes after the text.
fn untouched_closers(text: Str, is_before_word: Bool) -> Str? {
  (run, rest) = unicode.split_prefix_where(text, can_close)
  is_touched = if rest.chars.first() is some(next) { not next.is_space() } else { is_before_word }
  if is_touched { none } else { run }
}

// A quote can open with no word touching it, as in « oui » and “… shall not perish”. The next two
// functions each guess whether it does, and their guesses differ:
//
//                            « oui    «. Dann   “… shall
//   closing_at_start         opens    opens     closes
//   needs_space_before       opens    closes    opens
//
// The second guess is the better one, and a wrong one there would lose a space that she typed. The
// first goes by one character, and decides which side of a cue the quote is on. Its two misses are
// among the limits in README.md, which are to stay as they are, so the two can't share a guess.

// Returns the punctuation at the start of `text` that goes back past a silent mark, to end the word
// before it.
pub fn closing_at_start(text: Str, is_before_word: Bool) -> Str {
  run = untouched_closers(text, is_before_word) else return ""
  if run.chars.first() is some('«' | '‹') { "" } else { run }
}

// Whether a phrase's last space has to be kept before `text`. It doesn't if the text has its own,
// or begins with closing punctuation. Unless the text ends with a space, a word comes right after
// it.
pub fn needs_space_before(text: Str) -> Bool {
  run = untouched_closers(text, is_before_word: true) else return true
  (quotes, after) = unicode.split_prefix_where(run, c => kind_of(c) is :left_quote)
  is_elided = not quotes.is_empty() and (after.starts_with("…") or after.starts_with("..."))
  is_elided or run is "«" | "‹"
}
