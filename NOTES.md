# Notes

## Rules that must always hold
README.md's known limits say where the program falls short of these today.

1. Two people are never merged just because they share a name.
2. A range of years never leaves out a year that the undisputed statements allow.
3. Every narrowed range of years can be traced to the statements behind it.
4. When accounts can't all be true, I'm shown the sentences involved. That includes two ages at one event,
   and an impossible order. Accounts that can all be true, given what README.md takes for granted, are
   never called a conflict.
5. Conflicting statements are all kept. Only I set a mark aside, and until I do, no account wins, however
   many agree with it. A year that's in dispute, in a conflict of any kind, is never shown to me as certain,
   with one limit: a disputed mark that gives no calendar years is a side only if it changes the years.
6. Nobody is ever listed as their own ancestor.
7. My stories are never changed. One with marks is never replaced, whether or not they're understood.
8. A clean copy loses nothing but the marks. I'm told when it drops one about someone it doesn't know.
9. A saved copy is exactly what `clean` prints for that story alone. When `clean --to` exits with 0, every
   story that it read has a copy of its own.
10. A doubted mark is always still quoted, and otherwise has no more effect than if I'd deleted it.
11. If every mark but one is true and there's a conflict, `suspects` names that one.

## Other rules

### Stories and marks
- A folder's hidden files and folders are passed over. A link in it with a story's name has to stay inside
  the folder. Any other link isn't followed, and gets a warning.
- `clean` prints stories in the order given. The other commands read them in order of name.
- "His" and "her" aren't understood in a mark, since they could mean anyone.
- A space on either side of the colon in `doubted:` makes no difference.
- A mark can only mention a wedding if some mark says that the couple married. If "the wedding" could mean
  no marriage, or more than one, the writer is asked to name the couple.
- "The wedding" and "Tom's wedding" go by the undoubted marks. In a doubted mark they go by the doubted
  ones, if no undoubted mark gives a marriage in that paragraph, or for Tom. So an undoubted "the wedding"
  needs an undoubted marriage in its own paragraph, even if the couple's is marked elsewhere.
- A mark between two sentences is quoted with the one before it. In a paragraph of nothing but marks,
  it's quoted alone.
- A full stop before a number doesn't end a sentence, except in a numbered list. One before a capital
  does, unless it follows an initial or a common title such as "Mrs." or "St.".

### Dates
- Dates are calendar years, written with four digits. "The 1900s" is refused, as it may be a century.
- Someone aged 30 was born 30 or 31 calendar years before, and was alive at the time.
- "Two years after" and "two years older" allow one calendar year more or less. "Over two years" is two
  calendar years or more, and "under two years" is two or fewer.
- "Before 1900" rules out 1900. "Before" an event, and "older than", allow the same year.
- Someone who was alive, or some age, at an event was neither born after it nor dead before it, even within
  that year. If it was before the event, they were born before it, and if after, they died after it.

### Kinship
- Apart from dates, just these are conflicts: an ancestry loop; two mothers, two fathers or three parents; a
  mother who is also a father; siblings of whom one descends from the other, by however many ties, or
  who have four parents between them; and twins with two mothers, two fathers or three parents between
  them. In counting parents, rival mothers are one parent, and so are rival fathers.
- Nothing is inferred from a tie. "Son", "sister" and the like don't record anyone's sex, being one child's
  mother doesn't make a parent another's, and brothers and sisters don't get each other's parents.

### Conflicts and their sides
- No single disputed statement contradicts the undisputed ones' years, unless it's impossible by itself.
  Whichever statement in a conflict over dates is the wrong one, the rest of that conflict fits all that's
  undisputed about its people and their spouses, unless it too is impossible by itself.
- Marks that say several things, such as `{ann died 1930 aged 70}` and `{ann died 1931 aged 71}`, are listed
  once, by their years, and their clashing ages or order are disputed too. If fewer of a conflict's marks
  give two ages or an impossible order by themselves, those are a conflict of their own.
- A disputed statement's side is for the events that it names. Being alive, or some age, is also a side for
  the death, if it conflicts with a mark that names that death.
- An age at a calendar time is a side for the birth. Its conflicts count as only over whether the person
  was alive if the rest of each allows a birth in those years. `{ann alive in 1901}` isn't an age.

### Doubts and suspects
- A doubted mark is weighed whole. If both kinship and dates go against it, its block is the conflict of
  kinship.
- `tree --from` lists every doubt, whoever it's about.
- Conflicts that share a mark are one dispute even if they're over different things that it says.
- A mark that's written twice is two marks, even in one sentence, so neither is a suspect.
- `suspects` doesn't say when doubting a suspect would leave another mark to mend. The next run does.

### The tree
- It leaves out every tie in an ancestry loop, and says so. Other disputed kinship stays in it, with its
  conflict's number, but narrows no years.
- It shows a death only if a mark mentions it, since the person may be alive.
- Children are ordered by the middle of their range of birth years, with the undated ones last.
- Someone who descends by two lines has a number in each, and their children are under the first.
- Someone with no marked parent is shown only beside their spouses, with no number, if those and all their
  children already have numbers, and they have no other kin to show.

### Clean copies
- `clean` warns of a mark once, however many unknown tags it's the first to use. "First" goes by the order
  in which it prints the stories.
- `clean --to` knows a story that it was given by whatever path or link leads to it.
- A lone brace in a file that's to be replaced is the new copy's too if that has the same brace with the
  same word before it or after it, and has at least as many lone braces.
- If a copy can't be written, the ones before it stay, and are listed.
- FOLDER may be a link, but no copy is written to or through a link inside it.
- On a disk that takes `Farm.txt` and `farm.txt` for one name, the second copy can't be written. That's
  only found out once the first is saved.
