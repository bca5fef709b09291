# Reviews

## 2027-01-07, after `only:` was added
I found three small bugs, each seen in the built program.

### What I tried
- About 50 scripts by hand: `only:` with nesting, `under:`, joins and divided slides; names that
  look alike; punctuation beside marks; mistyped markup; CR LF, invisible characters and quoted code;
  an empty, binary or cut-short script; the reading copy piped back in.
- 3,000 random talks against a model of my own, for what's bright, dim and hidden at each cue, for
  parents, and for rows that stay put. They all agreed.
- `present` on a pseudo-terminal, with several keys at once, a piped script, other kinds of terminal,
  emoji and invisible characters.
- Large talks: 200,000 marks on one line, 10,000 `only:`s on one slide, 20,000 warnings, and points
  499 deep. None took 2 s.

### Bugs, worst first
**1. A name that quotes a whole phrase exactly can act on another, if they differ only in the flag
of England, Scotland or Wales.** This prints `[[- E wins]] or [[- S wins]]. [[only: E wins]] Yes.`,
with England's flag for E and Scotland's for S:

    python3 -c 'f = lambda c: "\U0001F3F4" + "".join(chr(0xE0000 + ord(x)) for x in c + "\x7f")
    e, s = f("gbeng"), f("gbsct")
    print(f"[[- {e} wins]] or [[- {s} wins]]. [[only: {e} wins]] Yes.")' | slides read --notes -

- Right: cue 3 leaves England's phrase. Rule 12 says that the phrase named is on the screen and
  bright. Names ignore only "what can't be seen", and the two flags look nothing alike.
- Seen: cue 3 hides England's phrase and leaves Scotland's, and the note names Scotland's. There's
  no warning, and it exits with 0. Likewise `[[only: E]]` finds `[[- S Scotland]]` on a slide that
  has no English flag.

**2. A name with ß can act on a different word that has ss.**

    # Wein
    Man trinkt ihn [[- In Maßen]] oder [[- In Massen]]. [[only: in Maßen]] Ich rate dazu.

- Right: cue 3 leaves "In Maßen" (in moderation), by rule 12. The name differs from it in one
  capital, and from "In Massen" (in bulk) in its spelling.
- Seen: cue 3 hides "In Maßen" and leaves "In Massen", with no warning. Quoted with its capital, the
  name finds the right one.

**3. The reading copy runs two words together if a phrase ends with a space and the next word begins
with a sign or a quote.**

    It [[- costs ]]$5, and [[- she said ]]"no" to [[- rye ]](dark) and [[- white ]]bread.

- Right: `costs $5`, `she said "no"` and `rye (dark)`. She typed those spaces, and NOTES.md says
  that the copy has one in `[[flour ]]and`.
- Seen: `costs$5`, `she said"no"` and `rye(dark)`, though `white bread` is right, and so is
  `[[- costs ]]5`. The slides aren't affected.

### For the owner to decide
These look deliberate, and all but the last are in README.md or NOTES.md. Each could catch a speaker
out, and only the fourth gives a warning.
- `[[only: a]] [[+ hide: a]]` leaves just the heading, `[[only: a]] [[+ dim: a]]` leaves a dim, and
  `[[only: a]] [[+ only: b]]` leaves b. The ticket says that a must be on the screen and bright.
- `only:` on a nested point leaves its parents up, so the audience sees more than one phrase.
- A name can mean a phrase that she didn't intend. `[[only: art]]` leaves "start here". If Plan A
  and Plan B each have a point "cost", `[[dim: cost]]` dims Plan B's, even after
  `[[under: Plan A]]`, and Plan A's can't be named.
- A `hide:` of a phrase on another part is said to change nothing on the screen, and has no cue or
  note. But the phrase is gone when a later `show:` turns back there.
- `[[onyl: a]]`, `[[only a]]` and `[[- only: a]]` are shown to the audience as typed, and hide
  nothing.
- README.md says that `present` has the latest cue in the corner. It has none if the terminal has
  just as many rows as the slide, as with `[[size: 80x24]]` on a terminal of that size.
