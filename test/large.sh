#!/bin/sh
# Runs each command on a family far larger than anyone would write up: 5,000 people who all have the
# same name, in 50 stories, with five births that are a century out.
set -eu

mkdir stories
awk 'BEGIN {
  born[0] = 1600
  print "{Pat Walsh = p0} came first {p0 born 1600}." > "stories/0.txt"
  for (i = 1; i < 5000; i++) {
    parent = int((i - 1) / 3)
    born[i] = born[parent] + 22 + 3 * ((i - 1) % 3)
    told = i % 1000 == 500 ? born[i] - 100 : born[i]
    file = "stories/" (i % 50) ".txt"
    printf "Then came {Pat Walsh = p%d} {p%d child of p%d}, in about %d {p%d born about %d}.\n", \
      i, i, parent, told, i, told > file
    printf "Pat lived to seventy or so {p%d died aged about seventy}.\n\n", i > file
  }
}'

"$PROGRAM" tree stories > tree
test "$(grep -c '^ *[0-9.]* Pat Walsh (p[0-9]*), born' tree)" = 5000

"$PROGRAM" years stories > years
test "$(grep -c '^  born ' years)" = 5000

"$PROGRAM" why p4999 stories > why
grep -q 'Then came Pat Walsh' why

"$PROGRAM" clean stories > clean 2> warnings
test ! -s warnings
test "$(grep -c '^Then came Pat Walsh, in about [0-9]*\.$' clean)" = 4999

# The second run replaces the first one's copies.
for run in 1 2; do
  "$PROGRAM" clean stories --to copies > wrote
  test "$(grep -c '^Wrote copies/[0-9]*\.txt$' wrote)" = 50
done
for story in stories/*; do
  "$PROGRAM" clean "$story" 2> warnings | cmp - "copies/${story#stories/}"
done

# Every conflict is down to one of the five slips, and each of them is found.
code=0
"$PROGRAM" conflicts stories > conflicts || code=$?
test "$code" = 1
slip='{p[0-9]*500 born about'
test "$(grep -c '^Conflict' conflicts)" = "$(grep -c "$slip" conflicts)"
test "$(grep "$slip" conflicts | sort -u | wc -l)" -eq 5
