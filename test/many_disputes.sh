#!/bin/sh
# Runs each command on 3,000 people with 100 disputes and 100 doubts. Most of the disputes are one
# census age against fifteen other dates, and the rest are over a mother.
set -eu
. "$(dirname "$0")/helpers.sh"

awk 'BEGIN {
  born[0] = 1600
  print "{Pat Walsh = p0} came first {p0 born 1600}."
  for (i = 1; i < 3000; i++) {
    mother = int((i - 1) / 3)
    born[i] = born[mother] + 22 + 3 * ((i - 1) % 3)
    printf "\nThen came {Pat Walsh = p%d} {p%d mother of p%d} {p%d born %d}.\n", \
      i, mother, i, i, born[i]
    if (i % 300 == 17) {
      printf "A slip {p%d mother of p%d}.\n", mother + 1, i
    } else if (i % 30 == 17) {
      for (age = 1; age < 15; age++) printf "A census {p%d aged %d in %d}.\n", i, age, born[i] + age
      printf "A slip {p%d aged 39 in %d}.\n", i, born[i] + 43
    }

    if (i % 120 == 5) printf "A tale {doubted: p%d born %d}.\n", i, born[i] + 5
    if (i % 120 == 65) printf "A tale {doubted: p%d mother of p0}.\n", i
    if (i % 60 == 35) printf "A tale {doubted: p%d child of p%d}.\n", i, mother
  }
}' > story.txt

# Each takes under a second, and the limit leaves room for a busy machine.
in_time() { timeout 10 "$PROGRAM" "$@" story.txt; }

expect_doubts() {
  expect_lines 25 '^Doubt .*: the dates are out by at least 5 years'
  expect_lines 25 '^Doubt .*: this would make someone their own ancestor'
  expect_lines 50 '^Doubt .*: nothing undisputed goes against this'
}

expect_exit 0 in_time tree
expect_doubts
expect_exit 0 in_time years
expect_doubts
expect_exit 1 in_time conflicts
expect_doubts

expect_exit 0 in_time why p2975
expect_lines 1 '^Doubt'
expect_lines 1 '^Doubt 100:'

expect_exit 0 in_time clean
expect_lines 100 '^A tale\.$'

expect_exit 1 in_time suspects
expect_lines 100 '^Dispute .* would be settled'
expect_lines 100 '"A slip\."'
expect_lines 110 '^    {'
