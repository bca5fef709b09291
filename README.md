# slides

`slides` is for a speaker who writes out a whole talk first, and makes the slides afterward. You mark
the headings and phrases that the audience should see. From that one script, it makes text slides
that reveal those phrases step by step, and a copy for you to read, with a numbered cue wherever you
should advance. The rest of your prose stays off the screen.

## A first talk
This script is in examples/first.txt:

```
[[size: 30x9]]

# What goes in

The list is short. There's [[- flour]], and I keep two kinds: [[-- white]]
and [[+ -- rye]]. After that [[dim: flour]] [[+ - water]] is all you need.
```

The first line makes the slides 30 columns wide and 9 rows tall, and `#` starts a slide. Each pair of
double brackets is a mark. Most of these have a phrase that you both say and show: one dash makes it
a list item, and two make it a point under that item. `dim:` fades an earlier phrase, and `+` makes
a mark happen along with the one before it.

Run these commands in the project's folder. They build the program, print your copy, and print the
slides:

```
stet build -o slides
./slides read examples/first.txt
./slides deck examples/first.txt
```

`read` prints this copy. The talk opens on its first slide, and you advance at each `▶`.

```
        What goes in
        ════════════

        The list is short. There's
▶ 1     flour, and I keep two kinds:
▶ 2     white and rye. After that
▶ 3     water is all you need.
```

`deck` prints each of the four screens in turn. This is the last, which the audience sees after cue 3.
A `~` stands beside each line that's dim.

```
┌─ ▶ 3 ────────────────────────────┐
│  What goes in                    │
│  ──────────────────────────────  │
│                                  │
│~ • flour                         │
│~   – white                       │
│~   – rye                         │
│                                  │
│  • water                         │
│                                  │
└──────────────────────────────────┘
```

To give the talk, run `./slides present examples/first.txt`, which shows those screens on your
terminal, with the latest cue in the corner. Space, Enter, Right, Down or Page Down advances, and
Backspace, Left, Up or Page Up goes back. Home and End go to the ends of the talk, and q quits.

There's a longer script to try in examples/bread.txt.

## Writing your own
Write the talk as plain text, with a blank line between paragraphs, and then add marks.

| Write | To |
|-|-|
| `[[size: 60x16]]`, first in the script | set the slides' columns and rows. This is the default |
| `# Heading`, on its own line and not indented | start a slide. `#` alone starts one without a heading |
| `[[words]]` | say these words, and show them as a line |
| `[[- words]]` | say them, and show them as a list item |
| `[[-- words]]`, `[[--- words]]` | nest a point under the latest item with one dash fewer |
| `[[put: words]]`, `[[put: - words]]` | show a line or a list item without saying it |
| `[[under: words]]` | go back to an earlier list item of this slide, to add points to it |
| `[[dim: words]]` | dim an earlier phrase of this slide, with its points |
| `[[hide: words]]` | make it vanish, with its points |
| `[[show: words]]` | make it bright again, with its points |
| `[[only: words]]` | do as `show:` does, and hide the slide's other phrases |
| `[[+ …]]` | join a mark to the mark or heading before it, so that they share an advance |
| `\[\[`, `\]\]`, `\#`, `[[dim\: words]]` | keep punctuation as plain text |

A heading or a mark, with any marks that are joined to it, is a step, and you advance once for each
step. `under:` isn't a step. A mark may run over several lines of a paragraph.

You needn't count how much fits on a slide. A crowded one is divided into parts, between its items. An
item stays with its points if they fit on one part, and otherwise it's repeated above them.

Run `deck` as you write, to see what you have. If the script has a mistake, any command tells you its
line and what's wrong, and exits with 1. A wrong command line or an unreadable file exits with 2, and
lost output or a missing terminal exits with 3. A script named `-` is read from standard input.

## Fine points
### Naming an earlier phrase
`under:`, `dim:`, `hide:`, `show:` and `only:` each name an earlier phrase of their slide. Quote all of
it, or a part that no other phrase on the slide has. A name means the first of these that there is:
1. A whole phrase with exactly that spelling.
2. A whole phrase that differs from it only in case. If there are several, and they aren't all spelled
   alike, the name is a mistake, as `IN MASSEN` is after "In Maßen" and "In Massen".
3. The one phrase that has it as a part, in any case.

Of identical whole phrases, it means the later in the script, wherever it is on the slide.

`İ` counts as a capital of `i`, `I` as a capital of both `i` and `ı`, and `SS` as a capital of `ß`. So
`I` and `İ` differ only in case. But `ß` isn't `ss`, and `ı` isn't `i`. Names ignore what can't be seen,
such as the kind of space, and one flag is never another.

### Adding to a list out of order
This script lists two choices, and then returns to each:

```
# Choices
We could [[put: - Close Mondays]] lock up one day a week, or [[- share a van]].
Take the first [[under: Mondays]]. It [[put: -- saves $61,000]] saves a lot.
[[dim: Mondays]] [[under: van]] [[+ put: -- saves $55,000]] The van saves less,
but [[-- hurts nobody]].
```

It ends with these phrases on the slide, the first two of them dim:

```
• Close Mondays
  – saves $61,000

• share a van
  – saves $55,000
  – hurts nobody
```

After `under:`, the next phrase must have one dash more than the item, and come before any other
`under:`, any heading and the end of the script. Otherwise, or if it names a plain line, the `under:`
is a mistake. Points then nest as though that item had just been written, and each goes below
everything already under its parent. A one-dash item or a plain line still goes at the foot of the
slide. The slide is laid out and divided in its final order, so later points have their rows waiting.

A phrase that's put is like any other on the slide, and can be named. In your copy it leaves only
its cue.

### Hiding phrases
`only:` hides the other phrases that you've marked so far, on every part of the slide, and nothing
moves. If it names a nested point, that point's parents stay too, and a dim one stays dim. Later
phrases appear as usual, and `show:` brings back one that was hidden. To leave two phrases up, write
`[[only: van]] [[+ show: Mondays]]`.

A step can't spoil what it's meant to show, so these two things are mistakes. Joined marks count as
one step here, even if a divided slide makes them take several advances.
- A `hide:` or an `only:` can't hide a phrase in the step that first reveals it, as
  `[[- a]] [[- b]] [[+ only: a]]` would.
- After an `only:`, a `dim:`, `hide:` or `only:` of the same step can't dim or hide the phrase that it
  names, even through its parent. It can dim or hide that phrase's points.

### Notes in your copy
`read --notes` adds a note above a cue for each `put:`, `dim:`, `hide:`, `show:` and `only:` of that
advance, with the whole phrase that's put or named. For the script with two choices, it prints this:

```
        Choices
        ═══════

        We could
  put   Close Mondays
▶ 1     lock up one day a week, or
▶ 2     share a van. Take the first. It
  put   saves $61,000
▶ 3     saves a lot.
  dim   Close Mondays
  put   saves $55,000
▶ 4     The van saves less, but
▶ 5     hurts nobody.
```

A long note wraps, with `…` for the verb on further rows. Marks that are joined to the opening screen
have their notes at the very top. A step that gets a warning in place of a cue has no notes.

### Spaces and long words
A space at the end of a spoken phrase stays in your copy, so `[[- costs ]]$5` reads `costs $5`. The
exception is before closing punctuation that no other word touches, so `[[- flour ]], and` reads
`flour, and`.

A word that's wider than a row is split, and so is a sentence without spaces, on the slides and in
your copy. A number that would be cut goes whole to the next row, unless it's wider than a row itself.
A number is a run of digits, of any script, with any `.` or `,` that stands between two of them, as in
`1,250,000.50`.

### Mistyped markup
Some slips could as well be plain words, so they're refused as mistakes, and nothing is guessed.

Take a mark's text, without the spaces at its ends or one joining `+` and its space. Unless it's a
well-formed instruction or list item, it's a mistake in either of these cases:
- It begins with `put`, `under`, `dim`, `hide`, `show`, `only` or `size` in any mix of capitals, then
  any spaces or none, then `:` or `：`, as in `[[Dim: flour]]`. A size can't be joined, so
  `[[+ size: 40x10]]` is a mistake too.
- It begins with a run of one or more of `+`, `-`, `–` and `—`, and then a letter or a space, as in
  `[[-water]]`, `[[+dim: flour]]` and `[[– white]]`.

The text after `put:` is checked in the same way, and can't begin with another instruction or a
joining `+`. A list item whose words begin with exactly `put:`, as in `[[- put: a]]`, is a mistake
too. So is an instruction with no words. An unindented line outside a mark is a mistake if it begins
with one or more `#` and then a letter, as in `#Baking`.

In these rules, a letter is one of any alphabet, Chinese included. Any kind of space counts as a
space, and invisible characters don't count.

To keep such words as text, put a backslash before the colon or the first sign, as in
`[[Show\: Hamlet]]`, `[[\--verbose]]`, `[[+ \— Mark Twain]]` and `\#baking`. The backslash appears
nowhere in the output.

`[[-5 degrees]]`, `[[+1]]`, `[[-$61,000]]`, `[[Showtime: 8]]`, `[[Only 3 left]]` and a line that
begins `#1` are plain words. So is anything but `put:` after a list item's dashes and space, as in
`[[- Show: Hamlet]]`. Other slips, such as `[[dimm: flour]]`, are shown as typed.

## Limits
- In your copy, an opening quote can be left before its cue, as it is in `it, [[put: x]]“… shall` and
  `said,"[[- go]]"`. A closing `«` can be left after its cue.
- A mark inside a word splits that word in your copy. With `un[[believ]]able`, one row ends with `un`,
  and the cue's row begins with `believable`.
- In `present`, Backspace does nothing on a terminal where that key sends Ctrl-H.
- `present` has no cue in the corner unless the terminal is taller than the slide.
- A direction mark, which is an invisible character that Hebrew or Arabic text can have, counts as
  prose if it's alone on a line or comes before `size:`. So that line isn't blank, and that size is
  refused for not being first.
- `present` leaves direction marks out.

## What's proved
These hold for every script that's accepted. They start from the marks and the prose as the program
has read them, and end with the screens and cues that it's about to print or draw.
- Every heading and phrase that you marked comes up on some screen, and the slides come in order.
- A screen has no words but its slide's heading and some of that slide's phrases, so your prose
  stays off it.
- A heading or a phrase is never shown in part. Apart from spaces, it has just the characters that
  you marked, in order.
- A nested point is never on a screen without the whole of its parent.
- An advance that stays on the same part of a slide changes something, and moves nothing. Every line
  keeps its row and its words, unless its whole phrase vanishes.
- No phrase is shown before the step that has its mark.
- On the screen that an `only:` brings up, its phrase is bright, whatever is joined to it. If nothing
  is joined after it, the only other phrases on the screen are that one's points and parents.
- Even when you go back with `under:`, each point comes after its parent, and after that parent's
  earlier points.
- No screen has more rows than the size allows.
- The reading copy has one cue for each screen after the first, numbered in order from 1.
- Apart from spaces, the words that are gathered for your copy are all of your prose and the phrases
  that you say, in order, with nothing from a `put:`.

That no heading or phrase is too wide is checked on every run.

## What's only tested
Everything else is only tested, and that includes some things which the proved rules rely on. Most of
it is tried on generated scripts, and whole talks are compared with a plain model in src/model.tests.
- **Reading the script.** Tests check what counts as marked, and that a good script is accepted, with
  jumbles of markup, awkward Unicode, every kind of space, and brackets that touch a mark. They check
  that a mark or a line is refused just when it's mistyped, and that one backslash then keeps its words.
- **Obeying your marks.** Tests check that each `+`, `dim:`, `hide:`, `show:`, `only:` and `size:` is
  obeyed, which item becomes a point's parent, and which steps get a warning in place of a cue. They
  check that a well-formed talk is refused just when something is too tall, or a step hides what it
  reveals or undoes its `only:`.
- **Names.** Which phrase a name means is compared with a plain version of the rule, with Turkish,
  German and Greek letters, with flags, and among phrases that look much alike.
- **Laying out a slide.** Tests check every row of every screen that `deck` prints, and so where a
  slide is divided and how its parts are numbered. They check that each phrase has the same part and
  rows as when its slide is written from top to bottom, with nothing dimmed or hidden.
- **Your copy.** Tests check that all of the gathered words reach it, each after the right cue, so
  that no phrase comes up until you've said all that's before its step. They check the spaces between
  words, that each word keeps its quotes and punctuation, and every note. Taking the notes out has to
  leave exactly the plain copy.
- **Numbers.** Tests check that one which fits on a row is never cut, in a heading, a phrase, your copy
  or a note.
- **Presenting.** Tests check that `present` shows the deck's screen for each cue, after any keys and
  changes of terminal size.

The mistakes with `under:`, the other mistakes and the exit codes are tested only on examples.
