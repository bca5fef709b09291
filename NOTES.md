# Notes

## Rules that must always hold
1. My reading copy has exactly one cue for every advance, numbered in order, at the place in the
   prose where I marked it. A joined mark's place is that of the step that it joins.
2. Revealing a phrase never moves text that's already on the slide. Nor does dimming or hiding one.
3. A nested point is never on the screen without its parent, however the slide was divided.
4. Prose that I didn't mark never reaches the screen.
5. Every phrase that I marked is shown whole, inside the slide. If it can't be, I'm told so.
6. My reading copy has all of my words, in order, and never has me say those of a `put:`. Taking out
   the notes leaves exactly the plain copy.
7. A mark or heading that's mistyped in one of the ways that README.md lists is never taken silently
   as words. Its words can still be shown or said, by adding a backslash that appears nowhere in the
   output.
8. No phrase reaches the screen before the place where I marked it, or the step that I joined it to.
9. Each phrase has the same part and rows as if I had written the slide from top to bottom, and
   changed nothing on it. Going back, `hide:` and `only:` decide just when it's seen.
10. On the screen that an `only:` brings up, the phrase that I named is bright, whatever is joined
    to it.
11. The phrase that a name acts on has that name's words in it, apart from case and what can't be
    seen. `I` and `İ` differ only in case.
12. A number that fits on a row is never split across rows.

## Other rules
### Typing a script
- A script is UTF-8, with no control characters but tabs and line endings.
- Only one mistake is reported. One in how the markup is typed comes before one in what it means, such
  as an unknown name. A mark that both undoes an `only:` and hides a phrase that's new in its step is
  reported for the `only:`.
- `##` and longer runs start a slide just as `#` does.
- An indented `# ` is a mistake, since it could be a heading or quoted code. `\#` keeps it as prose.
- Any kind of space will do after `#`, `+`, `-` or a verb's colon. Invisible characters don't count
  there, or inside a verb or a run of signs.
- A backslash before any ASCII punctuation is dropped, as in Markdown, and so is one before `–`, `—`
  or `：`. `\\` gives a backslash.
- `[[+]]` and `[[put: +]]` are mistakes. `[[put: \+]]` shows the sign.
- A third bracket at either end of a mark is a mistake, unless its partner is further inside, as in
  `[[a[0]]]`. Written as `\[` or `\]`, it can go on either side.
- Part of a name needn't be whole words, which Chinese relies on. So `[[hide: art]]` hides "start" if
  nothing else on the slide has those letters. But it can't have half of a flag, or of a `ß`.

### Slides
- A size is from 16x4 to 1000x1000. `present` asks for a larger terminal if the slide doesn't fit,
  and keys advance even while it asks.
- Anything before the first heading goes on a slide without one, so opening remarks are made to a
  blank screen.
- A heading with no phrases is centered.
- A point can only nest under a list item, and not under a plain line.
- A point that appears brings back a hidden parent, and leaves a dim one dim. `dim:` doesn't bring
  back what's hidden.
- An invisible character doesn't end a number.

### Divided slides
- A phrase is never divided between parts. One that doesn't fit under its heading and parents is a
  mistake.
- The parts are numbered under the heading. Each counts as a slide of its own, even with no heading to
  number it, so a parent that's repeated at the top of the next part hasn't moved.
- A new phrase turns to the first part that has it, even backward, and even if it's repeated on this
  one. `show:` and `only:` turn there too, unless their phrase is repeated on this one. `dim:`, `hide:`
  and `under:` never turn.
- On the part that comes up, phrases are as dim, bright or hidden as I left them, even repeated
  parents, and even if the step that changed them had no cue.
- Joined marks that show phrases take another advance, and another cue, each time they change part.
  `[[dim: a]] [[+ - b]]` is one advance even if b is on another part, since nothing was shown on the
  part that it leaves. Each note goes with the advance in which its mark is carried out.

### Cues and spaces in my copy
- Any step that leaves the screen as it was gets a warning in place of a cue, and the exit code is 0.
  A new slide or part always gets a cue, even if it looks like the last.
- A joined mark after an `under:` joins the step before it. The `under:` gets no warning, and a `+` on
  it makes no difference.
- A cue goes before an opening quote or bracket that touches its mark. Closing punctuation right
  after a `put:`, `under:`, `dim:`, `hide:`, `show:` or `only:` goes back to the word before, if the
  paragraph has one and no other word touches it. So in `[[dim: a]].NET`, in `done [[dim: a]].[[b]]`
  or in the middle of a Chinese paragraph, the period stays after the cue.
- The reading copy has a space between two phrases that touch.
- After a space at the end of a phrase, a quote with no word touching it is taken to close, so the
  space goes. It's taken to open if it's a lone `«` or `‹`, or a left-hand quote before an ellipsis,
  as in `[[said ]]“… shall`.
