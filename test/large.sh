#!/bin/sh
# Runs each command on a family far larger than anyone would write up: 5,000 people who all have the
# same name, in 50 stories, with five births that are a century out.
set -eu
. "$(dirname "$0")/helpers.sh"

mkdir stories
awk 'BEGIN {
  born[0] = 1600
  print "{Pat Walsh = p0} came first {p0 born 1600}." > "stories/0.txt"
  for (i = 1; i < 5000; i++) {
    parent = int((i - 1) / 3)
    born[i] = born[parent] + 22 + 3 * ((i - 1) % 3)
    told = i % 1000 == 500 ? born[i] - 100 : born[i]
    file = "stories/" (i % 50) ".txt"
    printf "Then came {Pat Walsh = p%d} {p%d child of p%d}, in about %d {p%d born about %d}.\n", \
      i, i, parent, told, i, told > file
    printf "Pat lived to seventy or so {p%d died aged about seventy}.\n\n", i > file
  }
}'

expect_exit 0 "$PROGRAM" tree stories
expect_lines 5000 '^ *[0-9.]* Pat Walsh (p[0-9]*), born'

expect_exit 0 "$PROGRAM" years stories
expect_lines 5000 '^  born '

expect_exit 0 "$PROGRAM" why p4999 stories
expect_text out 'Then came Pat Walsh'

expect_exit 0 "$PROGRAM" clean stories
test ! -s err
expect_lines 4999 '^Then came Pat Walsh, in about [0-9]*\.$'

# The second run replaces the first one's copies.
for run in 1 2; do
  expect_exit 0 "$PROGRAM" clean stories --to copies
  expect_lines 50 '^Wrote copies/[0-9]*\.txt$'
done
for story in stories/*; do
  expect_exit 0 "$PROGRAM" clean "$story"
  cmp out "copies/${story#stories/}"
done

# Every conflict is down to one of the five slips, and each of them is found.
expect_exit 1 "$PROGRAM" conflicts stories
slip='{p[0-9]*500 born about'
expect_lines "$(grep -c '^Conflict' out)" "$slip"
test "$(grep "$slip" out | sort -u | wc -l)" -eq 5
