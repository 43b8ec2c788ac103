# Notes

## Open questions
- **Should ages at two events say which came first?** `{ann married tom aged 31}` and `{ann died aged 30}`
  can't both be true, but aren't a conflict, and put both events in one year. You named "older", "younger",
  "before" and "after" as what gives an order, so ages don't.
- **Should `{ann died at joe's birth}` mean the very same moment?** It only means the same year, so it
  doesn't conflict with "before" or "after" that birth. Otherwise a mother who died at the birth of an elder
  twin would be a conflict.

## Rules that must always hold
1. Two people are never merged just because they share a name.
2. A range of years never leaves out a year that the undisputed statements allow.
3. Every narrowed range of years can be traced to the statements behind it.
4. When accounts can't all be true, I'm shown the sentences involved. Accounts that can all be true,
   given what README.md takes for granted, are never called a conflict.
5. Conflicting statements are both kept, and neither wins. A year that's in dispute is never shown to me
   as certain, with one limit: a disputed mark that gives no calendar years is a side only if it changes
   the years.
6. Nobody is ever listed as their own ancestor.
7. My stories are never changed, and a clean copy loses nothing but the marks. I'm told when it drops one
   about someone it doesn't know.
8. A doubted mark is always still quoted, and otherwise has no more effect than if I'd deleted it.
9. Only I set a mark aside. Until I do, no account wins, however many agree with it.
10. If every mark but one is true and there's a conflict, `suspects` names that one.
11. A saved copy is exactly what `clean` prints for that story alone.
12. When `clean --to` exits with 0, every story has a copy of its own.
13. A story with marks is never replaced, whether or not they're understood.
14. Two ages at one event, or an impossible order, are shown as a conflict, and never make a year look
    certain.

## Other rules
- Dates are calendar years, written with four digits. "The 1900s" is refused, as it may be a century.
- "About" is three years either way, unless `--about` changes it.
- Someone aged 30 was born 30 or 31 calendar years before, and was alive at the time. An age of
  "over 70" is 70 or more.
- "Two years after" and "two years older" allow one calendar year more or less. "Over two years" is two
  calendar years or more, and "under two years" is two or fewer.
- "Before 1900" rules out 1900. "Before" an event, and "older than", allow the same year.
- Someone who was alive, or some age, at an event was neither born after it nor dead before it, even within
  that year. If it was before the event, they were born before it, and if after, they died after it.
- Apart from dates, these are conflicts: an ancestry loop; two mothers, two fathers or three parents; a
  mother who is also a father; siblings of whom one descends from the other, by however many ties, or
  who have four parents between them; and twins with two mothers, two fathers or three parents between
  them. "Son", "sister" and the like don't record anyone's sex.
- No other kinship is a conflict. Five grandparents aren't, and nor is a clash that has to be inferred:
  different mothers for two triplets who are each only marked as the third's twin, or a second mother
  who is only called a mother of some other child.
- A parent is a parent by birth. Brothers and sisters don't get each other's parents.
- In counting parents, rival mothers are one parent, and so are rival fathers.
- A couple has one wedding. A mark can only mention it if some mark says that they married. If only
  doubted marks say so, only a doubted mark can.
- "The wedding" is the one marriage that's marked in the same paragraph. If there's none, or more than
  one, the writer is asked to name the couple.
- "The wedding" and "Tom's wedding" go by the undoubted marks. In a doubted mark they go by the doubted
  ones, if no undoubted mark gives a marriage in that paragraph, or for Tom. So an undoubted "the wedding"
  needs an undoubted marriage in its own paragraph, even if the couple's is marked elsewhere.
- "His" and "her" aren't understood in a mark, since they could mean anyone.
- A mark between two sentences is quoted with the one before it. In a paragraph of nothing but marks,
  it's quoted alone.
- A full stop before a number doesn't end a sentence, except in a numbered list. One before a capital
  does, unless it follows an initial or a common title such as "Mrs." or "St.".
- A mark that isn't understood stops every command. `clean` doesn't need the stories that introduce
  its tags, and prints stories in the order given. The other commands read them in order of name.
- `clean` warns of a mark once, however many unknown tags it's the first to use, and not of the later
  marks that use them. "First" goes by the order in which it prints the stories.
- A folder stands for the .txt and .md files in it and below it, apart from hidden ones. A link with
  such a name has to stay inside the folder. Any other link isn't followed, and gets a warning.
- `clean --to` knows a story that it was given by whatever path or link leads to it.
- A lone brace in a file that's to be replaced is the new copy's too if that has the same brace with the
  same word before it or after it, and has at least as many lone braces.
- `clean --to` stops at the first copy that can't be written. The ones before it stay, and are listed.
- FOLDER may be a link, but no copy is written to or through a link inside it.
- On a disk that takes `Farm.txt` and `farm.txt` for one name, the second copy can't be written. That's
  only found out once the first is saved.
- Not every combination of statements that conflicts is listed, so mending one conflict may reveal
  another. No single disputed statement contradicts the undisputed ones' years, unless it's impossible
  by itself. Whichever statement in a conflict over dates is the wrong one, the rest of that conflict
  fits all that's undisputed about its people and their spouses, unless it too is impossible by itself.
- Marks that say several things, such as `{ann died 1930 aged 70}` and `{ann died 1931 aged 71}`, are listed
  once, by their years, and their clashing ages or order are disputed too. If fewer of a conflict's marks
  give two ages or an impossible order by themselves, those are a conflict of their own.
- A conflict is chased among its own people and their spouses, and no further, so that one slip doesn't
  put generations in dispute. A tie between two people whose years are each in dispute may go unquoted
  until one of those is mended.
- The tree leaves out every tie in an ancestry loop, and says so. Other disputed kinship stays in it,
  with its conflict's number, but narrows no years.
- A disputed statement gives its own years for the events that it names, unless it's impossible by
  itself. Being alive, or some age, also gives years for the death, if it conflicts with a mark that
  names that death.
- Those years are shown as a side if they differ from the undisputed ones. They're always shown if the
  statement puts a birth, marriage or death in calendar years. So are those of an age at a calendar time,
  for the birth, unless its conflicts are only over whether the person was alive then: that is, unless
  the rest of each conflict allows a birth in those years. `{ann alive in 1901}` isn't an age.
- A space on either side of the colon in `doubted:` makes no difference. A doubted introduction stops
  every command, `clean` too.
- A doubted mark is weighed whole, against the undisputed statements alone. If both kinship and dates go
  against it, its block is the conflict of kinship.
- `why` lists a doubt if the mark names the person, or a wedding of theirs. `tree --from` lists them all.
- Conflicts that share a mark are one dispute, even if they're over different things that it says.
- Doubting a mark takes away only what no other mark says. So a mark that's written twice is two marks,
  even in one sentence, and neither is a suspect.
- `suspects` doesn't say when doubting a suspect would leave another mark to mend. The next run does.
- The tree shows a death only if a mark mentions it, since the person may be alive.
- Children are ordered by the middle of their range of birth years, with the undated ones last.
- Someone who descends by two lines has a number in each, and their children are under the first.
- Someone who only married into the family is shown beside their spouse, with no number.
