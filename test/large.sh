#!/bin/sh
# Runs talks that are far longer than any real one through the built program, $PROGRAM.
set -eu

# Checks that the reading copy's cues are the labels of the screens, and that there are $2 of them.
expect_cues() {
  "$PROGRAM" deck "$1" | awk '$1 == "┌─" && $2 == "▶" { print $3 }' > screens
  "$PROGRAM" read "$1" | awk '/^▶/ { print $2 }' > cues
  seq "$2" > expected
  cmp screens expected
  cmp cues expected
}

seq 2000 | awk '{ print "# Slide " $1 "\nSay [[- one]], [[-- two]] and [[hide: one]] more." }' > many
expect_cues many 7999

{ printf '# One slide\n[[- parent]]\n'; seq 20000 | sed 's/.*/and [[-- point &]]/'; } > crowded
expect_cues crowded 20001

# Each of that slide's 1,667 parts has the parent, so it's on every screen but the first.
test "$("$PROGRAM" deck crowded | grep -c '• parent')" = 20001

# This takes about a second, or many minutes if each mark looks through all the speech before it.
{ echo '# One slide'; seq 200000 | sed 's/.*/and then I say "[[- point &]]"./'; } > wordy
timeout 60 "$PROGRAM" read wordy | grep '^▶ 200000 "point 200000"' > /dev/null

# Each of these points goes in above 100,000 items, and none of them is said.
{
  printf '# One slide\n[[- first]]\n'
  seq 100000 | sed 's/.*/[[- item &]]/'
  echo '[[under: first]]'
  seq 100000 | sed 's/.*/and [[put: -- point &]]/'
} > back
timeout 60 "$PROGRAM" read back > plain
timeout 60 "$PROGRAM" read --notes back > noted
test "$(grep -c '^▶' plain)" = 200001
test "$(grep -c point plain)" = 0
test "$(grep -c '^  put   point' noted)" = 100000
grep -v '^  put ' noted | cmp - plain

{ echo '# One slide'; seq 5000 | sed 's/.*/[[- item &]]/'; } > revisited
seq 5000 | sed 's/.*/[[under: item &]] [[put: -- point &]]/' >> revisited
expect_cues revisited 10000

# Each only: reaches all 1,667 parts of a slide. The last leaves a point and its parent.
{ cat crowded; seq 20000 -20 20 | sed 's/.*/[[only: point &]]/'; } > singled
expect_cues singled 21001
"$PROGRAM" deck singled | tail -n 18 | awk '$2 == "•" || $2 == "–" { print $3, $4 }' > left
printf 'parent │\npoint 20\n' | cmp - left

# One step has 100,000 only:s, and its last mark would undo them.
{ echo '[[- kept]] [[- other]] [[only: kept]]'; seq 100000 | sed 's/.*/[[+ only: KEPT]]/'; } > joined
expect_cues joined 3
code=0
{ cat joined; echo '[[+ dim: kept]]'; } | timeout 60 "$PROGRAM" read - 2> err || code=$?
test "$code" = 1
grep -q '^-:100002: this dims or hides' err

# Each of these names is part of a phrase, in another case.
{ echo '# One slide'; seq 5000 | sed 's/.*/[[- Işık & Straße]]/'; } > cased
seq 5000 | sed 's/.*/[[show: ışık & STRASSE]] [[+ dim: K & STRA]]/' >> cased
test "$(timeout 60 "$PROGRAM" read --notes cased | grep -c '^  dim   Işık')" = 5000

# A sentence without spaces has 200,000 numbers, and then one of a million digits.
{ seq 200000 | sed 's/.*/约1,250,000件/'; seq 100000 | sed 's/.*/7777777777/'; } | tr -d '\n' > figures
timeout 60 "$PROGRAM" read figures > rows
test "$(grep -o '1,250,000' rows | wc -l)" -eq 200000

# Each of these spaces depends on what's said after it.
{ echo '# One slide'; seq 100000 | sed 's/.*/[[- costs ]]$& or [[+ - less ]],/'; } > padded
test "$(timeout 60 "$PROGRAM" read padded | grep -c 'costs \$[0-9]* or')" = 100000

# A cue that fills its margin still has a space after it.
seq 100001 | sed 's/.*/# Slide/' > endless
"$PROGRAM" read endless | grep '^▶ 100000 Slide$' > /dev/null

{ echo '[[a mark of'; seq 200000; echo ']]'; } > long
code=0
"$PROGRAM" read long 2> err || code=$?
test "$code" = 1
grep -q "^long:1: this phrase doesn't fit" err
