# Family Stories to Family Tree

This command is for someone who is writing up their family's history. You write the stories as plain text,
and mark the people, kinship and dates in curly braces. It works out the earliest and latest year of each
birth, marriage and death, and prints a numbered list of descendants. Where your accounts can't all be true,
it quotes the sentences involved. It also makes clean copies of the stories, without the marks.

## A first story
Save these three lines as walsh.txt:

    My grandmother {Mary Walsh = gran} married {Tom Byrne = tom} in 1920 {gran married tom in 1920}.
    She was about thirty {gran aged about thirty at the wedding}, and he was 35 {tom aged 35 at the wedding}.
    Their daughter {Nora Byrne = nora} came in 1922 {nora daughter of gran and tom} {nora born 1922}.

A mark with an `=` introduces a person, and gives them a short tag that the other marks use. Build the
program, and ask it for the tree:

    stet release -o out/family-tree
    out/family-tree tree walsh.txt

It prints:

    1 Mary Walsh, born 1886 to 1893
      married 1920: Tom Byrne, born 1884 to 1885
      1.1 Nora Byrne, born 1922
          child of Mary Walsh and Tom Byrne

The story doesn't say when Mary or Tom was born. Those years come from their ages at the wedding.

## The commands
Each command takes text files in UTF-8, or a folder of .txt and .md files. The folder `example` has two
stories to try them on.

    out/family-tree tree example               # the numbered list of descendants
    out/family-tree tree example --from john   # only John's
    out/family-tree years example              # every birth, marriage and death, and everyone's tag
    out/family-tree why gran example           # the sentences behind one person's years
    out/family-tree conflicts example          # the sentences that can't all be true
    out/family-tree suspects example           # the marks that would settle a dispute if doubted
    out/family-tree clean example              # the stories without their marks
    out/family-tree clean example --to copies  # the same, each saved as a file of its own

A command exits with 2 if it can't read a file, or finds a mark that needs mending. `conflicts` and
`suspects` exit with 1 if there's a conflict.

## Marks
Introduce each person once, in any of the stories, as `{Mary Walsh = mary}`. The name stays in the
clean copy. The word after the `=` is a *tag* of your choosing, and the other marks use it. Another
Mary Walsh needs another tag. Put each of the other marks in or just after the sentence that it comes
from. Capitals and commas don't matter. For a real brace, write `{{` or `}}`.

Braces are only for marks. `clean` can be given one story alone, so it accepts a tag that none of the
given stories introduces, but it warns on standard error of the first mark to use each such tag. That
catches an aside such as `{he was the son of a farmer}`. An aside that reads as a mark and uses only real
tags, such as `{tom died}`, is taken for one, and left out with no warning.

| To say | Write |
|-|-|
| Parents | `{mary daughter of tom and ann}`, `{ann mother of mary, joe and pat}`. Also son, child, father and parent |
| Other kin | `{joe brother of mary}`. Also sister, sibling, twin, grandmother, grandson, grandchild and the like |
| A birth | `{mary born about 1890}` |
| A marriage | `{mary married sam}`, `{mary married sam in 1920, aged thirty}` |
| A death | `{tom died}`, `{tom died before 1931}`, `{tom died aged over 70}` |
| An age | `{mary aged about thirty at the wedding}`, `{joe aged 8 in 1901}` |
| Being alive | `{ann alive in 1911}` |
| Who was older | `{mary older than joe}`, `{joe three years younger than mary}` |

- **A time** is `1890`, `about 1890`, `before 1890`, `after 1890`, `by 1890`, `between 1890 and 1895`
  or `in the 1890s`. It can also be `at`, `before`, `after`, `two years before`,
  `about ten years after` or `in the same year as` an event.
- **An event** is `tom's birth`, `tom's death`, `mary's wedding`, `the wedding of mary and sam`, or
  just `the wedding` if its marriage is marked in the same paragraph. A calendar time straight after an
  event could date either, so `{ann married sam after tom's death in 1890}` needs mending. Use separate
  marks, or write `{ann married sam in 1895 after tom's death}`.
- **An age** or a number of years is `32`, `thirty-two`, `about thirty`, `25 to 35`, `over 80` or
  `under five`. An age of `over 80` is 80 or more, and one of `under five` is four or less.
- **"About"** allows three years either way. `--about 5` makes that five.

A few things are taken for granted about dates, and quoted wherever they're used. Nobody lives past 120,
or marries or has a child before 12. Where a tie says "mother", she is at most 60 at that birth, and alive.
In any other tie, such as `{mary daughter of ann}`, the parent is at most 90, and may have died the year
before. Twins are born in the same year, brothers and sisters within 50 years, and a grandparent 24 to 180
years before. A grandparent dies at least 11 years after their own birth, and at most 91 before the
grandchild's. These limits go by calendar years and ignore birthdays. But even within one year, nobody's
birth or wedding comes after their death, and no birth comes after the death of someone who is marked as
that child's mother. It's also taken for granted that a parent is a parent by birth, that brothers and
sisters share at least one, and that a couple has one wedding. NOTES.md has the finer points.

## Conflicts
Marks that can't all be true are a *conflict*. The stories in `example` give two years for John's birth, so
`out/family-tree tree example` shows both, and ends by quoting them:

    1 Patrick Walsh, born 1859 to 1860, died 1931
      married 1885: Bridget Kelly, born 1861 to 1868
      1.1 Mary Walsh (gran), born 1886 to 1893
          child of Patrick Walsh and Bridget Kelly
          married 1920: Tom Byrne, born 1831 to 1908
        1.1.1 Nora Byrne, born 1921 to 1923
              child of Mary Walsh (gran) and Tom Byrne
      1.2 John Walsh, born perhaps 1894 or perhaps 1897 [conflict 1]
          child of Patrick Walsh and Bridget Kelly
        1.2.1 Mary Walsh (cousin-mary), born 1885 to 2022
              child of John Walsh

    Conflict 1: the dates are out by at least 3 years.
      example/1-the-farm.txt:10: "Her brother John Walsh came along in 1894, or so the family Bible says."
        {john born 1894}
      example/2-the-wedding.txt:11: "She always said that her father was born in 1897."
        {john born 1897}

Marks can also conflict within one year. If their years alone conflict, they're only listed as above.
- Someone has one age at one birth, wedding or death, so ages for it that have no number in common are a
  conflict: "Ann (ann) is given two ages at one event". Ages a year apart `in 1920`, or
  `in the same year as` an event, can both be true.
- "Older", "younger", and "before" or "after" an event say which came first, with or without a number of
  years. Marks that would put an event before itself, however many it takes, are a conflict: "these can't
  all have happened in this order".
- Ages at two events give no order. So `{ann married tom aged 31}` and `{ann died aged 30}` aren't a
  conflict, and put both events in one year.
- `{ann died at joe's birth}` means only the same year, so it doesn't conflict with "before" or "after" that
  birth. A mother may have died at the birth of an elder twin, and still have had the younger.

The statements in a conflict are *disputed*: all of them are kept, and none is believed over another.
The ranges come from the undisputed statements, and `years` adds what each disputed one would make of
its event. A disputed calendar date, or age at one, is shown as a side, with "perhaps" in the tree, even
if the undisputed statements come to the same years. Any other disputed mark is only shown beside an event
if it would change its years. So is an age whose conflict is only over whether the person was alive. A
mark that's impossible by itself gives no years. Mending one conflict may reveal another, so run it again
until there are none.

## Doubting a mark
To set a mark aside without losing it, begin it with `doubted:`, as in `{doubted: ann aged 39 in 1901}`.
Every range, side and conflict, and the tree, is then as if you'd deleted it. It still has to be understood
and use real tags, and `clean` treats it like any other. An introduction can't be doubted: that
stops every command, `clean` too.

All that the mark says is set aside, but another mark that says the same still counts. So to doubt only a
wedding's year, mark the marriage again:

    Aunt May put the wedding in 1870 {doubted: john married ann in 1870} {john married ann}.

Without the second mark the marriage is doubted too, and only a doubted mark may mention that wedding.

`tree`, `years` and `conflicts` end with a numbered block for each doubted mark, and `why` with those about
the person or their wedding. Each is weighed against the undisputed statements, without the other doubted
marks. If it can't be true along with them, you're shown one such conflict, which puts nothing in dispute.
Otherwise you're told "nothing undisputed goes against this", and you might believe it again.

## Finding the mark to doubt
One wrong mark can cause many conflicts. `suspects` treats conflicts that share a mark, directly or through
other conflicts, as one *dispute*. A mark is a *suspect* if, without it, there'd be no conflict among the
rest of its dispute and all that's undisputed.

    Dispute 1 [conflicts 1, 2, 3] would be settled by doubting any one mark below.
      kay.txt:3: "The 1901 census has her as 39."
        {ann aged 39 in 1901}

If a dispute has no suspect, you're shown the marks that are in the most of its conflicts. Either way, no
account wins until you doubt a mark. Each dispute is weighed without the others, so settling one may reveal
a new conflict.

## Saving the clean copies
`clean --to FOLDER` saves each story's clean copy as a file of its own, and lists them:

    $ out/family-tree clean stories --to copies
    Wrote copies/byrne.md
    Wrote copies/walsh/farm.txt

A story that you name keeps its file name, and one that's found in a folder keeps its path below that
folder. Folders are made as needed. A file that's already there under a copy's name is replaced, so you can
run it again after each edit, and other files are left alone. Keep FOLDER outside your folder of stories:
if a folder that you gave would find a copy as a story, nothing is written or made, and it exits with 2.

It writes nothing, and exits with 2, if a story can't be read, a mark isn't understood, a brace has no
partner, two copies would have the same path, or a copy would replace a story. That's any file that it was
given, any that isn't in UTF-8, and any with a mark, even a lone brace or another mark that needs mending.
What the new copy has too, from doubled braces, doesn't count. **It can't tell a story with no marks from an
old copy,** so see [Known limits](#known-limits) before you save into a folder that has stories in it.

If a copy can't be written, it says which and why, and stops there with 2.

## Known limits
These are the faults and gaps that are known today.

### Clean copies
- A story with no braces, or only doubled ones, passes for an old copy. It's replaced unless it was given,
  as by the slip `clean copies --to stories`.
- An old copy passes for a story if you've changed or removed its doubled braces. Delete it, and run again.
- `clean` only asks that each mark be understood by itself. So it prints and saves despite a tag that's
  introduced twice, or "the wedding" with no marriage, though the other commands stop at those.
- A mark just before an apostrophe can join two words or split one. `said {ann born 1890}’twas` becomes
  "said’twas", and `Tom {tom born 1890}'s` becomes "Tom 's".
- If a folder has both a story and a link to it, only one of the two names gets a copy. An old copy under
  the other name goes out of date, with no warning.

### Reading and quoting
- A story in a folder is passed over in silence unless its name ends in .txt or .md.
- Years that are still to come are accepted, so the slip `{bet born 2890}` gets no warning.
- A quotation can lose part of its sentence, after an unfamiliar abbreviation such as "Maj." or after speech
  such as `"It was 1880!" Tom said`. A table with no full stops is quoted whole, as one sentence.

### Conflicts that aren't reported
- The limits on a mother apply only to a tie that says "mother". With `{ann mother of joe}` and
  `{mary daughter of ann}`, Mary may be born when Ann is 80, or in the year after her death.
- A conflict is followed up among the people in it and their husbands and wives, but not through the whole
  family. So the order of the marks can decide whether a year looks certain, as when a twin's year of birth
  says the same as a disputed age at a wedding.
- A mark that fits no side of two disputes is still believed until you've mended one. Ann, born in 1890 or
  1891, stays the mother of Joe, born in 1895 or 1896. Someone born in 1890 or 1892, who died in 1930 or
  1931, may still have "died aged 70".
- Kinship isn't pieced together. Nothing is said of five grandparents, of different mothers for two people
  who are each marked as Cat's twin, or of a sister born long after both of her brother's parents died.
- Ages at two events give no order, so nothing is said if Ann married at 31 and died at 30.

### The tree
- Someone who only married in can get a number, if their spouse is a brother or sister with no marked parents.
- Children are ordered by their ranges of years alone, so one who is only marked as younger may come first.
- `tree --from` stops at a missing generation. It names a grandchild whose parent isn't marked, but leaves
  out that grandchild's descendants.

### Speed
A single conflict over years that runs through very many marks is slow to find. One through 1,000 marks
takes several seconds.

## What's proved, and what's only tested
Each mark about dates or kinship is turned into limits, such as "this birth was at least 12 years
after that one" or "this came before that". The proofs about years and order go by those limits. Finding the
stories, reading the marks, turning them into limits and wording the reports are only tested. Nothing
here rules out the known limits above.

These things are proved:
- A new tag always makes a new person, whatever the name, and a tag that's taken is refused.
- Every statement in a conflict is disputed, and none is disputed without being in a conflict.
- The undisputed statements fit together: there are years, and an order of events, that obey all their
  limits. So if no years or no order obey all the marks' limits, at least one conflict is reported. Finding
  two ages at one event is only tested, and the limits miss some other things that can't be true, as listed
  above.
- A range rests on no disputed statement. The years for one side of a dispute rest on no disputed
  statement but that side's own.
- The numbered list follows only stated ties from parent to child. No line of them comes back to where
  it began, and nobody is listed under themselves. The numbers, and the "child of" and "grandchild of"
  lines below a name, are only tested.
- A doubted mark is never believed, and no other mark is set aside. Each one that's set aside is in the list
  of doubts. Recognizing `doubted:`, and that no mark is dropped on the way, are only tested.
- Take away any one suspect, and the years and order in the rest of its dispute fit with all that's
  undisputed. That no conflict of kinship or of two ages is left, and that no suspect is missed, are only
  tested.
- Only `clean --to` writes anything, and only after it has checked that the marks are understood, the copies'
  names, where they'd land and the files that they'd replace. That those checks are right about the marks and
  where the stories are, and know a story from an old copy, is only tested, and has the limits given above.
- If `clean --to` succeeds, it has asked for a copy of each story that it read to be saved, each under a
  different name. That each has the right name and text, and reaches the disk, is only tested.

These are checked on every call, by a proved check that stops the program if it fails:
- The limits that are cited for an earliest or latest year are enough to rule out every year beyond it.
  So a range leaves out no year that the undisputed statements' limits allow.
- No years could fit all the statements in a conflict over years, and no order those in a conflict over
  order, given what's taken for granted.

These are only tested, on drawn stories as well as examples:
- Ranges are as narrow as the statements allow, and a conflict over years or order quotes no mark that it
  could show that clash without. Both are compared with a slow, separate model of the rules.
- One person's ages at one event conflict just when they have no number in common. A ring of marks
  conflicts just when each step says which came first, and quotes just the assumptions that it uses.
- True stories of whole families, with their weddings, never conflict, and each range holds the true
  year. Adding one wrong year for an event whose right year is given doesn't push any true year out. Nor
  does a wrong year that's told twice of the same event, once it has caused a conflict.
- Every tie that makes kinship impossible, in one of the ways that NOTES.md lists, is in a conflict, and
  no kinship conflict is a false alarm.
- Each marked death, each range and each side of a dispute reaches `tree`, `years` and `why`. The
  sentences that `why` quotes are enough to give each year, and each mark is cited at its own line.
- A disputed mark that gives calendar years for a birth, marriage or death is shown as a side, even where
  the undisputed statements agree with it, unless it's impossible by itself.
- Everyone appears in the tree, and so does every tie that isn't in a loop.
- Each report is just as if the doubted marks were deleted, and then quotes them. A doubt shows a conflict
  just when its mark can't be true along with the undisputed statements, and that conflict is real.
- Disputes, their suspects and the marks in the most conflicts are those of a plain model. If one wrong
  date, age or tie is added to a true story and causes a conflict, it's a suspect.
- A clean copy loses nothing but the marks and the space around them. Its spacing is tested beside common
  punctuation, and has the fault with apostrophes that is given above.
- `clean` warns of just the marks that are first to use a tag that isn't introduced.
- Each saved copy is just what `clean` prints for that story alone, at the path described above, and no file
  at any other path changes. No file is replaced that isn't UTF-8, or has a mark or a lone brace that the
  new copy lacks. No copy is saved where a given folder would find it.

package.stet only lets the program read what the command line names, and write in the folder after `--to`.

## Finding your way in the code
src/main.stet reads the command line. story_files.stet reads the files, story.stet and phrases.stet read the
marks, and family.stet gathers them into statements. rules.stet says what each statement means for years and
order. conflict_search.stet finds the conflicts, history.stet works out the ranges from what's left, and the
modules that end in `_report` print them. copies.stet makes the clean copies.

A module's tests are beside it, each command's are in src/commands/, and the scripts in test/ run the built
program. Run `stet prove` to check the proofs, and `stet test --scripts` for all of the tests.
