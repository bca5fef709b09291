# slides

Write your talk out in full, and mark the phrases that the audience should see. `slides` makes text
slides from them, and a reading copy with a numbered cue wherever you should advance.

    stet build -o slides

    ./slides read examples/bread.txt           # print the reading copy
    ./slides read --notes examples/bread.txt   # the same, with what each cue does
    ./slides present examples/bread.txt        # show the slides on this terminal
    ./slides deck examples/bread.txt           # print every screen as plain text

In `present`, Space, Enter, Right, Down or Page Down advances, and Backspace, Left, Up or Page Up
goes back. Home and End go to the ends of the talk, and q quits. The latest cue is in the corner.
In `deck`, a dim line has a `~` in the margin. A script named `-` is read from standard input.

## Marking a talk
This script:

    # What goes in

    The list is short. There's [[- flour]], and I keep two kinds: [[-- white]]
    and [[+ -- rye]]. After that [[dim: flour]] [[+ - water]] is all you need.

is read like this:

            What goes in
            ════════════

            The list is short. There's
    ▶ 1     flour, and I keep two kinds:
    ▶ 2     white and rye. After that
    ▶ 3     water is all you need.

| Write | To |
|-|-|
| `# Heading`, on its own line and not indented | start a slide. `#` alone starts one without a heading |
| `[[words]]` | say these words, and show them as a line |
| `[[- words]]` | say them, and show them as a list item |
| `[[-- words]]`, `[[--- words]]` | nest a point under the latest item with one dash fewer |
| `[[put: words]]`, `[[put: - words]]` | show a line or a list item without saying it |
| `[[under: words]]` | go back to an earlier list item of this slide, to add points to it |
| `[[dim: words]]` | dim an earlier phrase of this slide, with its points |
| `[[hide: words]]` | make it vanish, with its points |
| `[[show: words]]` | make it bright again, with its points |
| `[[only: words]]` | do as `show:` does, and hide the slide's other phrases |
| `[[+ …]]` | do any of those in the same advance as the mark or heading before |
| `[[size: 60x16]]`, first in the script | set the slides' columns and rows. This is the default |
| `\[\[`, `\]\]`, `\#`, `[[dim\: words]]` | keep punctuation as plain text |

Each mark but `under:` is one advance unless it begins with `+`. A mark may run over several lines of
a paragraph.

A space at the end of a spoken phrase stays in your copy, so `[[- costs ]]$5` reads `costs $5`. The
exception is before closing punctuation that no other word touches: `[[- flour ]], and` reads
`flour, and`.

A crowded slide is divided between its items. An item stays with its points if they fit on one part,
and otherwise it's repeated above them.

A word that's wider than a row is split, and so is a sentence without spaces, on the slides and in
your copy. A number that would be cut goes whole to the next row, unless it's wider than a row itself.
A number is a run of digits, of any script, with any `.` or `,` that stands between two of them, as in
`1,250,000.50`.

A mistake in the script is reported with its line, and exits with 1. A wrong command line or an
unreadable file exits with 2, and lost output or a missing terminal with 3.

## Naming a phrase
To name an earlier phrase, quote all of it, or a part that no other phrase on the slide has. A name
means the first of these that there is:
1. A whole phrase with exactly that spelling.
2. A whole phrase that differs from it only in case. If there are several, and they aren't all spelled
   alike, the name is a mistake, as `IN MASSEN` is after "In Maßen" and "In Massen".
3. The one phrase that has it as a part, in any case.

Of identical whole phrases, it means the later in the script, wherever it is on the slide.

`İ` counts as a capital of `i`, `I` as a capital of both `i` and `ı`, and `SS` as a capital of `ß`. So
`I` and `İ` differ only in case. But `ß` isn't `ss`, and `ı` isn't `i`. Names ignore what can't be seen,
such as the kind of space, and one flag is never another.

## Words that you don't say, and going back
This script lists two choices, and then returns to each:

    # Choices
    We could [[put: - Close Mondays]] lock up one day a week, or [[- share a van]].
    Take the first [[under: Mondays]]. It [[put: -- saves $61,000]] saves a lot.
    [[dim: Mondays]] [[under: van]] [[+ put: -- saves $55,000]] The van saves less,
    but [[-- hurts nobody]].

It ends with these phrases on the slide, the first two of them dim:

    • Close Mondays
      – saves $61,000

    • share a van
      – saves $55,000
      – hurts nobody

A phrase that's put is like any other on the slide, and can be named. In your copy it leaves only
its cue.

After `under:`, the next phrase must have one dash more than the item, and come before any other
`under:`, any heading and the end of the script. Otherwise, or if it names a plain line, the `under:` is a mistake. Points then
nest as though that item had just been written, and each goes below everything already under its
parent. A one-dash item or a plain line still goes at the foot of the slide.

The slide is laid out and divided as though written in its final order, so later points have their
rows waiting.

## Leaving just one thing on the slide
In this script, the last advance leaves the heading, and "share a van" with its point, both bright:

    # Choices
    We could [[- close Mondays]], [[- share a van]], which [[-- saves most]],
    or [[- buy less]]. [[dim: van]] Now think again. [[only: van]] This is the one.

`only:` hides the other phrases that you've marked so far, on every part of the slide, and nothing
moves. If it names a nested point, that point's parents stay too, and a dim one stays dim. Later
phrases appear as usual, and `show:` brings back one that was hidden. As with `hide:`, it's a mistake
to hide a phrase in the step that first reveals it, as `[[- a]] [[- b]] [[+ only: a]]` would.

To leave two phrases up, write `[[only: van]] [[+ show: buy less]]`. It's a mistake for a later `dim:`,
`hide:` or `only:` of the same step to dim or hide the phrase that an `only:` names, even through its
parent. Joined marks are one step, even if they take several advances. They can still dim or hide
that phrase's points.

## Notes in your copy
`read --notes` has a note above a cue for each `put:`, `dim:`, `hide:`, `show:` and `only:` of that
advance, with the whole phrase that's put or named. For the script that goes back, it prints:

            Choices
            ═══════

            We could
      put   Close Mondays
    ▶ 1     lock up one day a week, or
    ▶ 2     share a van. Take the first. It
      put   saves $61,000
    ▶ 3     saves a lot.
      dim   Close Mondays
      put   saves $55,000
    ▶ 4     The van saves less, but
    ▶ 5     hurts nobody.

A long note wraps, with `…` for the verb on further rows. Marks that are joined to the opening screen
have their notes at the very top. A step that gets a warning in place of a cue has none.

## Mistyped markup
Some slips could as well be plain words, so they're refused as mistakes, and nothing is guessed.

Take a mark's text, without the spaces at its ends or one joining `+` and its space. Unless it's a
well-formed instruction or list item, it's a mistake if it begins with either of these:
- `put`, `under`, `dim`, `hide`, `show`, `only` or `size` in any mix of capitals, then any spaces or
  none, then `:` or `：`, as in `[[Dim: flour]]`. A size can't be joined, so `[[+ size: 40x10]]` is
  one too.
- a run of one or more of `+`, `-`, `–` and `—`, and then a letter or a space, as in `[[-water]]`,
  `[[+dim: flour]]` and `[[– white]]`

The text after `put:` is checked in the same way, and can't begin with another instruction or a
joining `+`. A list item whose words begin with exactly `put:`, as in `[[- put: a]]`, is a mistake
too. So is an instruction with no words.

An unindented line outside a mark is a mistake if it begins with one or more `#` and then a letter,
as in `#Baking`.

A letter is one of any alphabet, Chinese included. Any kind of space counts as a space, and invisible
characters don't count.

To keep such words as text, put a backslash before the colon or the first sign. It appears nowhere in
the output: `[[Show\: Hamlet]]`, `[[\--verbose]]`, `[[+ \— Mark Twain]]`, `\#baking`.

`[[-5 degrees]]`, `[[+1]]`, `[[-$61,000]]`, `[[Showtime: 8]]`, `[[Only 3 left]]` and a line that
begins `#1` are plain words. So is anything but `put:` after a list item's dashes and space, as in
`[[- Show: Hamlet]]`. Other slips, such as `[[dimm: flour]]`, are still shown as typed.

## What's proved
These hold for every script that's accepted:
- Every heading and phrase that you marked comes up on some screen, and the slides come in order.
- A screen has no words but its slide's heading and some of that slide's phrases, so your prose
  stays off it.
- A heading or a phrase is never shown in part. Apart from spaces, it has just the characters that
  you marked, in order.
- A nested point is never on a screen without the whole of its parent.
- An advance that stays on the same part of a slide changes something, and moves nothing. Every line
  keeps its row and its words, unless its whole phrase vanishes.
- No phrase is shown before the step that has its mark. A step is a mark or a heading, with the marks
  that are joined to it.
- On the screen that an `only:` brings up, its phrase is bright, whatever is joined to it. If nothing
  is joined after it, the only other phrases on the screen are that one's points and parents.
- Even when you go back with `under:`, each point comes after its parent, and after that parent's
  earlier points.
- No screen has more rows than the size allows.
- The reading copy has one cue for each screen after the first, numbered in order from 1.
- The words that are gathered for your copy are all of your prose and the phrases that you say, in
  order, with nothing from a `put:`. That they all then reach the copy, each after the right cue, is
  only tested.

That no heading or phrase is too wide is checked on every run.

Those rules rely on some things that are only tested:
- Reading the script: what counts as marked or as mistyped, and that a good script is accepted.
- Taking your marks as you meant them: that each `+`, `dim:`, `hide:`, `show:`, `only:` and `size:`
  is obeyed, which phrase a name means, and which item becomes a point's parent.
- Laying out a slide: where it's divided, its part numbers, and which row a phrase gets.
- The output: which cue a step gets, the notes, and all printing and drawing.

## What's only tested
Generated talks are compared with a plain model (src/model.tests). They have divided and undivided
slides, every kind of mark and heading, and punctuation next to the marks. They check:
- every row of every screen that `deck` prints, so where slides are divided and what's dim or hidden
- that each cue stands at its mark or heading, and that the reading copy has all of your words
- that no phrase comes up until you've said all that's before its step, and that you never say a
  `put:`
- that each phrase has the same part and rows as when its slide is written from top to bottom, with
  no `only:` or other change
- that an `only:` has left its phrase bright, with no others but its points and parents, as you say
  the next word
- every note, and that taking the notes out leaves exactly the plain copy
- which steps get a warning in place of a cue
- that a talk is refused just when something is too tall, or a step hides what it reveals or undoes
  its `only:`
- that `present` shows the deck's screen for each cue, after any keys and changes of terminal size

Other generated tests check:
- splitting a script, with jumbles of markup, awkward Unicode, every kind of space, and brackets
  that touch a mark
- that a mark or a line is refused just when it's mistyped, and that one backslash then keeps its
  words, for every short run of signs, verbs, spaces and letters of several alphabets
- that quoting all of a phrase finds it, among others that look much like it
- which phrase a name means, whole or in part, against a plain version of the rule
  (src/naming.tests), with Turkish, German and Greek letters and with flags
- that a number which fits on a row is never cut, in a heading, a phrase, your copy or a note
- that the reading copy keeps words apart, and keeps each with its quotes and punctuation
- that a space at the end of a phrase stays, except before closing punctuation that no word touches

The mistakes with `under:`, the other mistakes and the exit codes are tested on examples.
