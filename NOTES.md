# Notes

## Open questions
- SPEC.md gives no markup. Here a step is marked at the place in the prose where it happens, and
  not by a number, so that its cue has a place and nothing has to be renumbered after an edit.
- Should a step turn back to dim or hide a phrase on an earlier part of a divided slide? Here it
  doesn't. The step changes nothing on the screen, so it gets no advance and no cue, and a warning
  names its line.
- Does a parent "move" when it's repeated at the top of a divided slide's next part? Here each part
  counts as a slide of its own, so it doesn't.

## Rules that must always hold
1. My reading copy has exactly one cue for every advance, numbered in order, at the place where I
   marked it.
2. Revealing a phrase never moves text that's already on the slide. Nor does dimming or hiding one.
3. A nested point is never on the screen without its parent, however the slide was divided.
4. Prose that I didn't mark never reaches the screen.
5. Every phrase that I marked is shown whole, inside the slide. If it can't be, I'm told so.
6. My reading copy has all of my words, in order.
