#!/bin/sh
# Runs tree and suspects on 3,000 people who are each older than the next, round in a ring, in no helpful
# order. A hundred of them have two ages at their death, and a hundred more a second that's doubted.
set -eu
. "$(dirname "$0")/helpers.sh"

awk 'BEGIN {
  print "The first was born in 1890 {p0 born 1890}."
  for (line = 0; line < 3000; line++) {
    i = line * 1237 % 3000
    printf "\n{Pat Walsh = p%d} was the elder {p%d older than p%d}.\n", i, i, (i + 1) % 3000
    printf "The stone says 70 {p%d died aged 70}.\n", i
    if (i % 30 == 1) printf "A slip {p%d died aged 71}.\n", i
    if (i % 30 == 2) printf "A tale {doubted: p%d died aged 71}.\n", i
  }
}' > story.txt

expect_exit 0 "$PROGRAM" tree story.txt
expect_lines 1 '^Conflict .* in this order'
expect_lines 3000 'was the elder'
expect_lines 100 '^Conflict .* two ages at one event'
expect_lines 100 '^Doubt .* two ages at one event'
expect_lines 1 ', born 1890,'

expect_exit 1 "$PROGRAM" suspects story.txt
expect_lines 101 '^Dispute .* would be settled'
expect_lines 3200 '^    {'
