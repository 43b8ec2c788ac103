# Notes

## Open questions
- **How wide is "about"?** The spec doesn't say. It's three years either way, and `--about` changes it.
- **Which wedding is "the wedding"?** It's the one marriage that's marked in the same paragraph. If
  there's none, or more than one, the writer is asked to name the couple.
- **Do adoptive parents and step-parents belong in the tree?** A parent here is a parent by birth, so a
  third parent or a second mother is a conflict.
- **Should brothers and sisters get each other's parents?** They don't, since they may share only one.

## Rules that must always hold
1. Two people are never merged just because they share a name.
2. A range of years never leaves out a year that the undisputed statements allow.
3. Every narrowed range of years can be traced to the statements behind it.
4. When accounts can't all be true, I'm shown the sentences involved, and only then.
5. Conflicting statements are both kept, and neither wins.
6. Nobody is ever listed as their own ancestor.
7. My stories are never changed, and a clean copy loses nothing but the marks.
