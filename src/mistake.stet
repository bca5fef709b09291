// What can be wrong with a script, in the words that the speaker is told.

pub data Mistake { line: Int, problem: Problem }

pub table Problem      | message: Str {
  not_utf8             | "this line isn't UTF-8 text"
  control_character    | "this line has a control character in it"
  unclosed_mark        | `this [[ has no ]] before the next mark or the end of its paragraph`
  unopened_mark        | `this ]] has no [[ before it. To keep it as text, write \]\]`
  loose_bracket        | `a third bracket could be inside this mark or outside it. Write it as \[ or \]`
  indented_heading     | `a heading's # has to begin its line. To keep this one as text, write \#`
  mistyped_heading     | `a heading needs a space after its #, as in # Heading. To keep this one as text, write \#`
  mark_in_heading      | "a heading is shown whole, so it can't have a mark in it"
  empty_mark           | "this mark has no words in it"
  empty_instruction    | `this mark has no words in it. Name a phrase, as in [[dim: words]]. To keep it as text, write \:`
  empty_put            | `this mark has no words in it. Give a line or a list item, as in [[put: words]]. To keep it as text, write \:`
  mistyped_instruction | `an instruction is in lower case with a plain colon right after it, as in [[dim: words]] or [[size: 60x16]], and a size can't be joined. To keep this as text, put a backslash before its colon: \: or \：`
  mistyped_signs       | `a list item begins with plain hyphens and a space, and a joined mark with one + and a space, as in [[- words]], [[-- words]], [[+ - words]] or [[+ dim: words]]. To keep this as text, put a backslash before the sign that begins the words: \+, \-, \– or \—`
  markup_after_put     | `put: takes a line or a list item, and no other instruction. A joining + goes before it, as in [[+ put: - words]]. To keep this as text, put a backslash before its colon or its +: \:, \： or \+`
  put_after_dashes     | `put: goes before a list item's dashes, as in [[put: - words]]. To keep this one as text, write \:`
  no_parent            | "this point has no list item one level above it"
  under_plain_line     | "this names a plain line, and points can only go under a list item"
  under_without_point  | "the next phrase needs one dash more than the item that this under: names, and has to come before any other under: or heading"
  unknown_phrase       | "no earlier phrase on this slide has these words"
  ambiguous_phrase     | "several phrases on this slide have these words, so quote more of the one you mean"
  ambiguous_case       | "several phrases on this slide differ from this name only in case, so spell it exactly as the one you mean"
  never_seen           | "this hides a phrase in the step that reveals it, so nobody would see it"
  undone_only          | "this dims or hides the phrase that an earlier only: of the same step names. To keep a second phrase up, write [[+ show: …]]"
  empty_script         | "the script is empty"
  too_tall             | "this phrase doesn't fit on a slide under its heading and parents. Shorten them, or set a larger size"
  too_deep             | "this point is nested too deeply for the slide's width"
  heading_too_big      | "this heading doesn't fit on a slide. Shorten it, or set a larger size"
  bad_size             | `a size is columns by rows, from 16x4 to 1000x1000, as in [[size: 60x16]]. To keep this as text, write \:`
  late_size            | "the size has to be the first thing in the script"
}
