# Reviews

Still open are the first review's bugs 3 to 6, and the second's bug 4. The other bugs are mended. Of the
points for the owner, these are settled as README.md says: a story with no marks, `clean . --to copies`, and
a year after an event.

## 2027-01-07, at 406cf70

### What was tried
- `clean --to` with odd file names and spellings of folders, folders inside each other, links, pipes, things
  in a copy's way, swapped arguments, and three runs at once on 2,000 stories.
- Odd marks, prose and Markdown beside marks, and the gaps that README.md and NOTES.md name.
- 20,000 drawn stories against a separate model of the dates. Ranges, conflicts over dates, doubts and
  suspects all agreed, and nothing panicked.
- Families of up to 3,000 people. The slowest, with 10,868 conflicts, took 8 seconds.

### Bugs, worst first
1. **A story is overwritten if all its marks need mending.**

       mkdir stories; echo 'Mary grew up on the farm.' > stories/farm.txt
       family-tree clean stories --to copies
       echo 'She was born in March 1890 {mary born in March 1890}.' >> stories/farm.txt
       family-tree clean copies --to stories

   It should write nothing and exit with 2. Rule 7 says that stories are never changed, and README.md that
   a file "that has marks in it" isn't replaced. `clean stories` itself says "1 mark needs mending".
   It printed `Wrote stories/farm.txt` and exited with 0, and the new sentence was gone for good.
   (One line of NOTES.md counts only marks that are understood. README.md and the open question don't.)

2. **A grandfather who died aged five is no conflict.**

       {Tom = tom} was the grandfather of {Joe = joe} {tom grandfather of joe}.
       Tom died at five {tom died aged five}.

   Both sentences should be quoted, by rule 4: README.md takes for granted that nobody has a child before
   12. It's the slip of using the tag of a namesake who died young. `conflicts` printed "No conflicts were
   found." and exited with 0. It does find the conflict once Joe's parent is marked too.

3. **A woman who is marked as a mother can have a daughter after her death.**

       {Ann = ann} had {Joe = joe} {ann mother of joe}, and died in 1899 {ann died 1899}.
       Her daughter {Mary = mary} {mary daughter of ann} was born in 1900 {mary born 1900}.

   This should be a conflict, by rule 4. A mother can't also be a father, so Ann is Mary's mother, and a
   mother is "at most 60 at a birth, and alive". It printed "No conflicts were found.", as it did with Ann
   80 at the birth. NOTES.md excuses an inferred clash of kinship, but this one is over dates.

4. **A quotation can lose the part of its sentence that matters.**

       {Ann = ann} was born in 1870 at the home of Maj. Walsh {ann born 1870}.
       "It was 1880!" Tom said {ann born 1880}.

   SPEC.md says that the sentences are quoted. `conflicts` quoted just "Walsh." and "Tom said.".

5. **A clean copy can run two words together.** `{Ann = ann} always said {ann born 1890}’twas 1890.`
   should keep the space after "said", as README.md says that it "runs no words together". `clean`
   printed `Ann always said’twas 1890.`

6. **Someone who only married in can get a number.**

       {Ann = ann} had {Joe = joe} {ann mother of joe}.
       {Tom = tom} married her sister {Bet = bet} {bet sister of ann} {tom married bet}.

   NOTES.md says that Tom is shown beside Bet with no number, as he is if she's introduced first. `tree`
   gave him a branch of his own, `2 Tom`, before `3 Bet`.

### For the owner to decide
Each of these was seen. They look deliberate, but could hurt.
- **A story with no marks yet is overwritten** by the slip `clean copies --to stories`, with exit 0. It
  looks like an old copy. Should a file that's replaced be kept somewhere?
- **A link to a story can leave its copy out of date.** Add a link stories/latest.txt to walsh/farm.txt, and
  `clean stories --to copies` writes only copies/latest.txt, as for a story that's given twice.
  copies/walsh/farm.txt keeps its old text, with no warning.
- **`clean . --to copies` works only once.** The second run calls copies/a.txt "one of your stories". This
  is NOTES.md's second open question, and it's the natural thing to type in the folder of stories.
- **An old copy can be taken for a story.** Save a story with `{{x = y}}` in it, change that to
  `{{x = z}}`, and the next run writes nothing until the old copy is removed.
- **A tie that fits no side of two disputes is believed.** Ann, born 1890 or 1891, stays the mother of Joe,
  born 1895 or 1896. README.md says so, but it happens within one life too: born 1890 or 1892, and died
  1930 or 1931, she keeps an unquoted `{ann died aged 70}`.
- **The order of the marks can decide whether a year looks certain.** Take `{ann married abe in 1920 aged 30}`,
  `{joe born 1895}`, `{bet born 1890}`, `{bet twin of ann}` and `{ann mother of joe}`. In 60 of their 120
  orders, this one included, the tree says "Ann, born 1890" with no "perhaps", though she'd be a mother at five.
- **Some impossible kinship isn't reported:** five grandparents, different mothers for two twins of one
  person, and a sister born 20 years after both of her brother's parents died.
- **A story in a folder is passed over in silence** if its name ends in .text or .markdown, or has no ending.
  It gets no copy, and `conflicts` finds none though it contradicts the others.

## 2027-01-07, at 870e57f
The code hasn't changed since the review above, so its bugs are still open. This one looks elsewhere.

### What was tried
- Pairs of marks that contradict each other within one calendar year, which a model in years can't see.
- 10,000 drawn families with dates to the day, told in most of the wordings that README.md lists. None was
  called a conflict, and each range for a birth or death held the true year. A wrong mark was then added to
  each. In the 6,916 where that made a conflict it was a suspect, and doubting any suspect ended the conflict.
- Marks with two times in them, the order of children, future years, other line endings and encodings.
- The command line's options, a full output, a copy cut short by a limit on file size, and copies that are
  private or hard links. The old copy survived the failed write, and private copies stayed private.
- 3,000 people with a loop, a namesake's tag or 1,000 doubts, or all on one line; 300 guests' ages at one
  wedding; and a paragraph of 10 MB. The slowest took 2 seconds.

### Bugs, worst first
1. **Two ages for one death or wedding are no conflict if they're a year apart, and make a year certain.**

       {Ann = ann} died in 1930 {ann died 1930}.
       Her stone says that she was 70 {ann died aged 70}.
       The certificate says 71 {ann died aged 71}.

   She had one age when she died, so the last two sentences should be quoted (rule 4), and her birth
   shouldn't look certain (rule 5). It's 1859 or 1860 if the stone is right, and 1858 or 1859 if not.
   `conflicts` printed "No conflicts were found." and exited with 0, and `tree` printed
   `1 Ann, born 1859, died 1930`. It's the same for 30 and 31 `at the wedding`, and for `died aged under five`
   with `died aged five`. `{doubted: ann died aged 71}` gets "nothing undisputed goes against this".
   (Ages of 30 and 31 `in 1920` can both be true, since a birthday may come between them.)

2. **Opposite accounts of which came first are no conflict, and make a year certain.**

       {Ann = ann} was born in 1890 {ann born 1890}.
       She was older than {Bet = bet} {ann older than bet}.
       May says that Bet was the elder {bet older than ann}.

   NOTES.md lets "older than" mean the same year, but each can't be older than the other in any year. The
   last two sentences should be quoted (rule 4). `conflicts` found none, and `tree` printed
   `2 Bet, born 1890`, which neither account says. These were no conflict either:
   - `{ann died before tom's death}` and `{ann died after tom's death}`, which gave her Tom's year of death.
   - `{ann a year older than bet}` and `{ann a year younger than bet}`.
   - `{ann married tom in 1920}` and `{tom died before the wedding}`.
   - `{ann mother of joe}` and `{ann died a year before joe's birth}`, though a mother is alive at a birth.

3. **A story that was saved in UTF-16 is overwritten, though its marks are sound.** This is another way
   into the first review's bug 1, so try it when that's mended.

       mkdir stories; echo '{Ann = ann} was born in 1890 {ann born 1890}.' > stories/farm.txt
       family-tree clean stories --to copies
       { cat stories/farm.txt; echo 'She died in 1950 {ann died 1950}.'; } | iconv -t UTF-16 > new
       mv new stories/farm.txt
       family-tree clean copies --to stories

   It should write nothing and exit with 2, by rule 7, and since README.md says that a file that "has marks
   in it" isn't replaced. It printed `Wrote stories/farm.txt` and exited with 0. The marks and the new
   sentence were gone.

4. **A clean copy can split a word.** `It was {Tom = tom} {tom born 1890}'s farm.` should become
   `It was Tom's farm.`, as it does with a curly apostrophe. `clean` printed `It was Tom 's farm.`

### For the owner to decide
Each of these was seen. They may be deliberate, but could hurt.
- **A year after an event dates the mark's subject, not that event.**
  `{ann married sam after tom's death in 1890}` puts the wedding in 1890, and Tom's death in "1890 or
  earlier", with no warning. With `{ann married sam in 1895}` it's a conflict. README.md doesn't say that a
  mark can give two times. Should this one need mending?
- **A younger child can be numbered before an older one.** With `{ann mother of joe and mary}`,
  `{joe three years younger than mary}` and no years, Joe is 1.1 and Mary is 1.2. So they are with
  `{ann born 1860}` and `{mary older than joe}`. NOTES.md orders children only by their ranges.
- **`clean --to` saves copies while other commands say that a mark needs mending,** if the fault is a tag
  that's introduced twice, or "the wedding" with no marriage in its paragraph. The copies are right, but
  README.md says that nothing is written.
- **Years that are still to come are accepted.** The slip `{bet born 2890}` gets no warning, and
  `{ann born 1990} {ann died}` gives "died 1990 to 2110".
- **`tree --from` stops at a missing generation.** With `{ann grandmother of joe} {joe father of mary}`,
  `--from ann` says "grandparent of Joe", and leaves out Mary.
- **A table with no full stops is one sentence.** Each conflict over one of its rows quotes all of it, on one
  line.
