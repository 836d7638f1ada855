# Notes

## Open questions
- **What do the two servers really send?** SPEC.md gives no API and no notation for rows, so both
  are made up here. README.md describes them.
- **Is an edition guild-wide?** It's taken to be, like a printing of the guild's book. A motif has
  one text in each edition, so its corrections hold for every pattern that links to it.
- **Do corrections to different parts of one row conflict?** Here they do. They may be two cures
  for the same miscount, and applying both would make a row that nobody approved.
- **How far should repeats be expanded in print?** Every row that's worked is printed, with the
  number of times that its repeat fits. Only `--expand` writes out the repeats inside a row.

## Rules that must always hold
1. My row is changed only by an approved correction for my edition that quotes stitches which the
   row really has, and only those stitches change.
2. No correction that fits my row is lost: it's applied, or I'm shown it in a conflict.
3. When corrections disagree, I see them together and none is chosen for me, not even to count the
   rows that follow.
4. A row with no flag uses exactly the stitches that the row before it left, and a row that adds up
   isn't flagged as a miscount.
5. A row's counts are those of its stitches with every repeat written out, by the guild's table.
6. If a server fails, I get no pattern, and never one that silently lacks its corrections.
7. The designers of the pattern and of each motif are always credited.
