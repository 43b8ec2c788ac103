#!/bin/sh
# Tests the output and exit codes of the built program, $PROGRAM. It runs in an empty folder.
set -eu
. "$(dirname "$0")/helpers.sh"

printf '{Mary = mary} was born {mary child of tom}.\n' > story.txt
expect_exit 0 "$PROGRAM" clean story.txt
expect_text out 'Mary was born.'
expect_text err 'story.txt:1: {mary child of tom}: this was left out'

expect_exit 2 "$PROGRAM" clean missing
expect_text err 'no such file or folder'

expect_exit 0 "$PROGRAM" --help
expect_text out usage

# However a story comes to be in a folder, it's read, or else the writer is told what was left out.
# The arguments are a link's name and its target.
expect_read_or_named() {
  rm -rf stories more
  mkdir -p stories/sub stories/.kept more
  echo 'First.' > stories/a.txt
  echo 'Second.' | tee more/b.txt > stories/.kept/b.txt
  ln -s "$2" "stories/$1"
  "$PROGRAM" clean stories > out 2> err || :
  grep -q Second out || expect_text err "stories/$1"
}

for name in linked linked.old linked.txt sub/linked sub/linked.md; do
  for target in more more/b.txt stories/.kept stories/.kept/b.txt; do
    expect_read_or_named "$name" "$PWD/$target"
  done
done

rm -r stories more
mkdir stories more
printf '{Mary = mary} {mary born 1890}\n' > stories/a.txt
printf '{mary born 1899}\n' > more/b.txt
ln -s ../more stories/linked
expect_exit 0 "$PROGRAM" conflicts stories
expect_text err 'stories/linked is a link'

# No link leads a copy onto a story, or onto another copy.
rm -r stories more
mkdir -p stories/sub kept
echo 'First.' > stories/a.txt
echo 'Second.' > stories/sub/a.txt
ln -s stories same
expect_exit 2 "$PROGRAM" clean stories --to same
expect_text err "same/a.txt can't be written: it's one of your stories"

# The arguments are a link's name and its target.
expect_link_refused() {
  rm -rf copies
  mkdir copies
  ln -s "$2" "copies/$1"
  expect_exit 2 "$PROGRAM" clean stories --to copies
  grep -q "copies/$1.* can't be written" err
  test "$(cat stories/a.txt stories/sub/a.txt)" = "$(printf 'First.\nSecond.')"
}

expect_link_refused a.txt ../stories/sub/a.txt
expect_link_refused a.txt sub/a.txt
expect_link_refused sub ../stories
expect_link_refused sub .

ln -s kept elsewhere
expect_exit 0 "$PROGRAM" clean stories --to elsewhere
cmp stories/sub/a.txt kept/sub/a.txt

expect_exit 2 "$PROGRAM" clean stories missing --to new/copies
test ! -e new

# No link leads a copy in among the stories. One that leads out of them is as good as any folder.
for folder in same/new "$PWD/stories/new/" stories/sub/../new; do
  expect_exit 2 "$PROGRAM" clean stories --to "$folder"
  expect_text err 'Choose a folder outside the stories'
  expect_exit 2 "$PROGRAM" clean same --to "$folder"
  expect_text err 'Choose a folder outside the stories'
  test ! -e stories/new
done

expect_exit 0 "$PROGRAM" clean stories --to same/.hidden/copies
test ! -s err
ln -s ../kept stories/away
expect_exit 0 "$PROGRAM" clean stories --to stories/away
