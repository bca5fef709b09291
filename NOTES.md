# Notes

## Open questions
- Do `I` and `İ` differ only in case? Both are capitals of `i`, so they're taken to. Then
  `[[only: IHRACAT]]` leaves "İhracat", and not "Net ihracat".

## Rules that must always hold
1. My reading copy has exactly one cue for every advance, numbered in order, at the place where I
   marked it.
2. Revealing a phrase never moves text that's already on the slide. Nor does dimming or hiding one.
3. A nested point is never on the screen without its parent, however the slide was divided.
4. Prose that I didn't mark never reaches the screen.
5. Every phrase that I marked is shown whole, inside the slide. If it can't be, I'm told so.
6. My reading copy has all of my words, in order.
7. A mark or heading that's mistyped in one of the ways that README.md lists is never taken silently
   as words.
8. Any words that are refused in that way can still be shown or said, by adding a backslash that
   appears nowhere in the output.
9. No phrase reaches the screen before the place where I marked it, or the step that I joined it to.
10. My copy never has me say the words of a `put:`. Taking out the notes leaves exactly the plain
    copy.
11. Going back changes only when things appear: each phrase has the same part and rows as if I had
    written the slide from top to bottom.
12. On the screen that an `only:` brings up, the phrase that I named is bright, whatever is joined
    to it.
13. An `only:` never changes how a slide is divided, or which rows a phrase has.
14. The phrase that a name acts on has that name's words in it, apart from case and what can't be
    seen.
15. A number that fits on a row is never split across rows.

## Other rules
- A step is marked at the place in the prose where it happens, and never by a number.
- A joined mark's place is that of the step it joins, even across `under:`.
- The talk opens on its first slide, which has no cue. Anything before the first heading goes on a
  slide without one, so opening remarks are made to a blank screen.
- `##` and longer runs start a slide just as `#` does. A heading with no phrases is centered.
- An indented `# ` is a mistake, since it could be a heading or quoted code. `\#` keeps it as prose.
- Any kind of space will do after `#`, `+`, `-` or a verb's colon. Invisible characters don't count
  there, or inside a verb or a run of signs.
- A backslash before any ASCII punctuation is dropped, as in Markdown, and so is one before `–`, `—`
  or `：`. `\\` gives a backslash.
- `[[put: +]]` is a mistake, as `[[+]]` is. `[[put: \+]]` shows the sign.
- A third bracket at either end of a mark is a mistake, unless its partner is further inside, as in
  `[[a[0]]]`. Written as `\[` or `\]`, it can go on either side.
- A phrase keeps its rows while it's hidden, so hiding one doesn't make room for another.
- A divided slide's parts are numbered under its heading. A new phrase turns to the first part that
  has it, even backward, and even if it's repeated on this one. Phrases there, repeated parents too,
  are as dim, bright or hidden as I left them.
- Each part counts as a slide of its own, even with no heading to number it. So a parent that's
  repeated at the top of the next part hasn't moved.
- Joined marks that show phrases take another advance, and another cue, each time they change part.
  `[[dim: a]] [[+ - b]]` is one advance even if b is on another part, since nothing was shown on the
  part that it leaves. Each note goes with the advance in which its mark is carried out.
- `show:` and `only:` turn to the first part that has their phrase, unless the phrase is repeated on
  this one. `dim:`, `hide:` and `under:` never turn.
- `only:` does what `show:` does, and hides the slide's other phrases on every part, apart from the
  named phrase's parents. A dim one of those stays dim.
- `under:` is no advance and has no cue, note or warning, with or without `+`. A joined mark after it
  joins the step before it.
- An `under:` whose point never comes, because the script ends, is a mistake too.
- Names, `dim:`, `hide:`, `show:` and `only:` reach only the phrases marked so far.
- A point that appears brings back a hidden parent, and leaves a dim one dim. `dim:` doesn't bring
  back what's hidden.
- Any step that leaves the screen as it was gets no cue, and a warning. The exit code is still 0.
  What it dimmed or hid on another part stays so, if `show:` turns back there. A new slide or part
  always gets a cue, even if it looks like the last.
- A cue goes before an opening quote or bracket that touches its mark. Closing punctuation right
  after a `put:`, `under:`, `dim:`, `hide:`, `show:` or `only:` goes back to the word before, if the
  paragraph has one and no other word touches it. So in `[[dim: a]].NET`, in `done [[dim: a]].[[b]]`
  or in the middle of a Chinese paragraph, the period stays after the cue.
- The reading copy has a space between two phrases that touch.
- After a space at the end of a phrase, a quote with no word touching it is taken to close, so the
  space goes. It's taken to open if it's a lone `«` or `‹`, or a left-hand quote before an ellipsis,
  as in `[[said ]]“… shall`.
- Hiding a phrase in the step that first reveals it, by `hide:` or `only:`, is a mistake. Joined marks
  count as one step for this, even if they take several advances. A mark that also undoes an `only:`
  is reported as that.
- Of two identical phrases, a name means the later in the script, wherever it is on the slide. A part
  of them is still refused, since two phrases have it.
- Part of a name needn't be whole words, which Chinese relies on. So `[[hide: art]]` hides "start" if
  nothing else on the slide has those letters. But it can't have half of a flag, or of a `ß`.
- A point can only nest under a list item, and not under a plain line.
- A phrase is never divided between parts. One that doesn't fit under its heading and parents is a
  mistake.
- An invisible character doesn't end a number. A cue that I mark inside one still starts a new row of
  my copy, as rule 1 requires.
- A size is from 16x4 to 1000x1000. `present` asks for a larger terminal if the slide doesn't fit,
  and keys still advance while it asks.
- A script is UTF-8, with no control characters but tabs and line endings. Only one mistake is
  reported. One in how the markup is typed comes before one in what it means, such as an unknown name.
