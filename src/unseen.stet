// Deals with what a speaker can't see in her script. Word processors and keyboards put in other
// kinds of space, and characters that have no width.
import unicode

pub fn is_unseen(c: Char) -> Bool { c.is_space() or unicode.is_default_ignorable(c) }

pub fn from_first_visible(text: Str) -> Str { unicode.split_prefix_where(text, is_unseen).1 }

pub fn without_invisibles(text: Str) -> Text {
  var visible = ""
  for c in text.chars {
    if not unicode.is_default_ignorable(c) { visible.push_char(c) }
  }

  visible
}

// Splits after the last space that comes before anything visible. So a mark that sets the direction
// of the first word stays with that word.
pub fn split_gap(text: Str) -> (Str, Str) {
  (blank, _) = unicode.split_prefix_where(text, is_unseen)
  (gap, _) = unicode.split_suffix_where(blank, c => not c.is_space())
  (gap, text[gap.size..])
}
