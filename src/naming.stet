// Compares a name with a phrase, apart from case and what can't be seen.
import unicode
import ./unseen { without_invisibles }

// Texts that look the same have the same `spelling`, however they were typed. `letters` is that in
// lower case, but for I and S, which can each stand for two letters. `key` blurs those letters too,
// so it can rule a phrase out quickly, but can't say that one matches.
pub type Name { pub readonly spelling: Text, letters: Text, key: Text }

pub fn Name.new(text: Str) -> Name {
  spelling = unicode.nfc(unicode.words(as_seen(text)).join(" "))
  letters = letters_of(spelling)
  Name { spelling, letters, key: unicode.fold_full(letters).replace("ı", "i") }
}

pub fn Name.equals_no_case(self, other: Name) -> Bool {
  @key == other.key and starts_with_no_case(@letters, other.letters)
}

pub fn Name.contains_no_case(self, part: Name) -> Bool {
  // These two settle most parts, without trying one at every letter of a long phrase.
  if not @key.contains(part.key) { return false }
  if @letters.contains(part.letters) { return true }

  for (at, _) in unicode.char_indices(@letters) {
    if starts_with_no_case(@letters[at..], part.letters) { return true }
  }

  false
}

// A flag keeps the invisible tags that say which one it is. It goes between control characters,
// which no script has, so that it isn't found inside a longer flag or across two others.
fn as_seen(text: Str) -> Text {
  if not text.chars.any(is_in_flag) { return without_invisibles(text) }

  var seen = ""
  for character in unicode.graphemes(text) {
    if character.chars.any(is_in_flag) {
      seen.add("\u{2}")
      for c in character.chars {
        if is_tag(c) or not unicode.is_default_ignorable(c) { seen.push_char(c) }
      }

      seen.add("\u{3}")
    } else {
      seen.add(without_invisibles(character))
    }
  }

  seen
}

// A flag is a white or a black one with whatever is joined to it, or the two letters of a country.
fn is_in_flag(c: Char) -> Bool { c is '🏳' | '🏴' | '\u{1f1e6}'..='\u{1f1ff}' }
fn is_tag(c: Char) -> Bool { c is '\u{e0020}'..='\u{e007f}' }

fn letters_of(spelling: Str) -> Text {
  var letters = "", rest = spelling
  loop {
    (run, after) = unicode.split_prefix_where(rest, c => c is not 'I' | 'S' | 'ß' | 'ẞ')

    // Unicode folds İ to an i with a second dot.
    letters.add(unicode.nfc(unicode.fold_full(unicode.nfd(run)).replace("i\u{307}", "i")))
    kept = after.chars.first() else return letters
    letters.push_char(if kept == 'ẞ' { 'ß' } else { kept })
    rest = after[kept.utf8_size()..]
  }
}

// The capitals that `letters_of` keeps, each with a letter that it can stand for.
const capitals = [("I", "i"), ("I", "ı"), ("S", "s"), ("SS", "ß")]

fn starts_with_no_case(letters: Str, prefix: Str) -> Bool {
  var rest = letters, wanted = prefix
  while not wanted.is_empty() {
    (rest, wanted) = after_same_letter(rest, wanted) else return false
  }

  true
}

// Returns the rest of each text, if they begin with the same letter in either case.
fn after_same_letter(a: Str, b: Str) -> (Str, Str)? {
  first = try a.chars.first()
  if b.chars.first() == first { return (a[first.utf8_size()..], b[first.utf8_size()..]) }

  for (capital, small) in capitals {
    if a.starts_with(capital) and b.starts_with(small) {
      return (a[capital.size..], b[small.size..])
    }

    if a.starts_with(small) and b.starts_with(capital) {
      return (a[small.size..], b[capital.size..])
    }
  }

  none
}
