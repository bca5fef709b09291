# Reviews

## 2027-01-07, after `only:` was added
I found three small bugs, each seen in the built program.

### What I tried
- About 50 scripts by hand: `only:` with nesting, `under:`, joins and divided slides; names that
  look alike; punctuation beside marks; mistyped markup; CR LF, invisible characters and quoted code;
  an empty, binary or cut-short script; the reading copy piped back in.
- 3,000 random talks against a model of my own, for what's bright, dim and hidden at each cue, for
  parents, and for rows that stay put. They all agreed.
- `present` on a pseudo-terminal, with several keys at once, a piped script, other kinds of terminal,
  emoji and invisible characters.
- Large talks: 200,000 marks on one line, 10,000 `only:`s on one slide, 20,000 warnings, and points
  499 deep. None took 2 s.

### Bugs, worst first
**1. A name that quotes a whole phrase exactly can act on another, if they differ only in the flag
of England, Scotland or Wales.** This prints `[[- E wins]] or [[- S wins]]. [[only: E wins]] Yes.`,
with England's flag for E and Scotland's for S:

    python3 -c 'f = lambda c: "\U0001F3F4" + "".join(chr(0xE0000 + ord(x)) for x in c + "\x7f")
    e, s = f("gbeng"), f("gbsct")
    print(f"[[- {e} wins]] or [[- {s} wins]]. [[only: {e} wins]] Yes.")' | slides read --notes -

- Right: cue 3 leaves England's phrase. Rule 12 says that the phrase named is on the screen and
  bright. Names ignore only "what can't be seen", and the two flags look nothing alike.
- Seen: cue 3 hides England's phrase and leaves Scotland's, and the note names Scotland's. There's
  no warning, and it exits with 0. Likewise `[[only: E]]` finds `[[- S Scotland]]` on a slide that
  has no English flag.

**2. A name with ß can act on a different word that has ss.**

    # Wein
    Man trinkt ihn [[- In Maßen]] oder [[- In Massen]]. [[only: in Maßen]] Ich rate dazu.

- Right: cue 3 leaves "In Maßen" (in moderation), by rule 12. The name differs from it in one
  capital, and from "In Massen" (in bulk) in its spelling.
- Seen: cue 3 hides "In Maßen" and leaves "In Massen", with no warning. Quoted with its capital, the
  name finds the right one.

**3. The reading copy runs two words together if a phrase ends with a space and the next word begins
with a sign or a quote.**

    It [[- costs ]]$5, and [[- she said ]]"no" to [[- rye ]](dark) and [[- white ]]bread.

- Right: `costs $5`, `she said "no"` and `rye (dark)`. She typed those spaces, and NOTES.md says
  that the copy has one in `[[flour ]]and`.
- Seen: `costs$5`, `she said"no"` and `rye(dark)`, though `white bread` is right, and so is
  `[[- costs ]]5`. The slides aren't affected.

### For the owner to decide
These look deliberate, and all but the last are in README.md or NOTES.md. Each could catch a speaker
out, and only the fourth gives a warning.
- `[[only: a]] [[+ hide: a]]` leaves just the heading, `[[only: a]] [[+ dim: a]]` leaves a dim, and
  `[[only: a]] [[+ only: b]]` leaves b. The ticket says that a must be on the screen and bright.
- `only:` on a nested point leaves its parents up, so the audience sees more than one phrase.
- A name can mean a phrase that she didn't intend. `[[only: art]]` leaves "start here". If Plan A
  and Plan B each have a point "cost", `[[dim: cost]]` dims Plan B's, even after
  `[[under: Plan A]]`, and Plan A's can't be named.
- A `hide:` of a phrase on another part is said to change nothing on the screen, and has no cue or
  note. But the phrase is gone when a later `show:` turns back there.
- `[[onyl: a]]`, `[[only a]]` and `[[- only: a]]` are shown to the audience as typed, and hide
  nothing.
- README.md says that `present` has the latest cue in the corner. It has none if the terminal has
  just as many rows as the slide, as with `[[size: 80x24]]` on a terminal of that size.

## 2027-01-07, a second look at the same code
I found four more small bugs, each seen in the built program. None loses a word or a cue. The three
above are still open.

### What I tried
- `present` under tmux: 33 keys and ways of sending them, Ctrl-Z and `fg`, signals, resizing,
  `NO_COLOR`, redirected input, a script emptied during the talk, a 1000x1000 slide, and 3,000 quick
  advances. I compared what it draws with `deck` for 22 awkward pieces of Unicode.
- Scripts reached through links, pipes and odd file names, closed or full streams, and wrong options.
- About 80 scripts by hand: Turkish, Greek, German, French and Chinese, direction marks, quotations,
  prose that looks like markup, and joined steps that change part.
- 12,000 random talks dense with punctuation and combining characters. None panicked or was refused,
  and each copy had all of its words and the deck's cues.
- Long runs of touching marks, quotes, flags and unspaced text. None took 2 s.

### Bugs, worst first
**1. A Turkish name that differs from its phrase only in case can act on another phrase.**

    # Ticaret
    [[- İhracat]] ve [[- Net ihracat]]. [[only: ihracat]] Evet.

- Right: cue 3 leaves "İhracat". NOTES.md says that names ignore case, and İ is the capital of i. The
  same script in English, with `Exports`, `Net exports` and `[[only: exports]]`, leaves "Exports".
- Seen: cue 3 hides "İhracat" and leaves "Net ihracat", with no warning, which breaks rule 12.
  Likewise `[[- Işık]] [[- Mavi ışık]] [[dim: ışık]]` dims "Mavi ışık". With no longer phrase on the
  slide, the name is refused: "no earlier phrase on this slide has these words".

**2. A cue can come between a quote and the words that it encloses.**

    As he put it, [[put: Lincoln]]“… shall not perish.”

- Right: the row ends `As he put it,` and cue 1 has `“… shall not perish.”`, as it does if there's no
  space after the dots. NOTES.md sends only closing punctuation back to the word before, and this
  quote opens.
- Seen: the row ends `As he put it,“…`, without the space that she typed, and cue 1 has
  `shall not perish.”`. The same happens with `"... shall`.
- In `他说"[[- 你好]]"。` and `He said,"[[- go]]"`, the opening quote is left at the end of the row
  above the cue. NOTES.md says that a cue goes before one that touches its mark. Curly quotes work.
- In `[[- a]] Er sagte »gut [[dim: a]]«. Dann`, cue 2 has `«. Dann`. That punctuation closes, so it
  should go back to `gut`, as it does with `„gut [[dim: a]]“.`

**3. Backspace does nothing in `present` on a terminal where that key sends Ctrl-H.** Run
`stty erase ^H; TERM=vt100 slides present examples/bread.txt`, press Space twice, and send byte 8.

- Right: it goes back to cue 1. README.md says that Backspace goes back, and both settings say that
  this byte is Backspace.
- Seen: it stays at cue 2. Byte 127 goes back, and so she still has Left, Up and Page Up.

**4. A direction mark, which can't be seen, counts as prose at the top of a script or on a blank
line.** A Hebrew or Arabic script can have these, and the program allows them.

    printf '\342\200\217[[size: 40x10]]\n# H\n' | slides read -
    printf '\342\200\217\n# H\nhi [[a]]\n' | slides read -

- Right: the first is accepted, and the second opens on H with `a` at cue 1. She can see nothing
  before the size or the heading, and that's what happens with a zero-width space in the same place.
- Seen: the first exits with 1, and "the size has to be the first thing in the script". The second
  opens on a blank screen, and takes an extra cue to reach H. Between two paragraphs, a line with only
  that mark joins them into one.

### For the owner to decide
- Chinese is split at any character, even inside a number. At the default size,
  `[[- 我们去年在全国各地的门店一共卖出了面包和蛋糕等产品约1250000件]]` has one row that ends `125000`
  and another that is `0件`, so the audience can misread the figure. The reading copy splits numbers
  too. NOTES.md allows this only if the whole sentence counts as one word.
- `present` leaves out direction marks that `deck` keeps, such as U+200E after `C++` in Hebrew.
  A terminal that lays out right-to-left text may then show `++C`. I saw only that the mark isn't
  sent. The Arabic number sign, U+0600, is left out too.
- Dividing a slide can move a step's only cue. In
  `[[- a]] [[- b]] one [[show: b]] two [[+ - c]] three`, under a heading, c comes up before "two". At
  `[[size: 20x6]]`, where c is on the next part, it comes up after "two". The `show:` then has no
  note, and a warning says that the step has no cue.
- Prose can be markup by accident, and reach the screen with no warning. `[[1,2],[3,4]]` is shown and
  said as `1,2],[3,4`. A paragraph that wraps so that a line begins `# of people who came` starts a
  slide with that line as its heading.
- The slips of a Chinese keyboard, `＃ 标题`, `[[－ a]]` and `[[＋ - a]]`, are taken as plain words,
  though `：` after a verb is refused.
