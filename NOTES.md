# Notes

## Open questions
- **What do the two servers really send?** SPEC.md gives no API and no notation for rows, so both
  are made up here. README.md describes them.
- **Is an edition guild-wide?** It's taken to be, like a printing of the guild's book. A motif has
  one text in each edition, so its corrections hold for every pattern that links to it.
- **Do corrections to different parts of one row conflict?** Here they do. They may be two cures
  for the same miscount, and applying both would make a row that nobody approved.
- **Should an approved correction that doesn't fit flag its row?** Here it's only mentioned, so the
  run can end with "Every row adds up." and exit code 0. That includes one that quotes the result
  of an earlier correction. Applying those would need the server to say which follows which.
- **Should a damaged correction stop the run if it's pending, or for another edition?** Here it
  does, so one bad submission or a new status blocks every pattern with that motif. Skipping it
  would mean trusting the status and edition of a damaged record.
- **Is a section that casts on or picks up checked against the one before?** Here it isn't. It's
  taken for a new piece, so stitches that are still on the needles raise no flag.
- **What's left by a row with no star that uses too few stitches?** Here it's just what the row
  creates, so of two `k5` rows on 6 stitches only the first is flagged. Keeping the spare stitch, as
  a starred row does, would flag both.
- **Should a quote that's in a row many times show every version?** Here it does, so the cost grows
  with the square of the row: quoting `k` in a row of 1,000 takes 150 MB, and of 4,000, 2.3 GB.
  It could be reported in one line as too vague.
- **How far should repeats be expanded in print?** Every row that's worked is printed, with the
  number of times that its repeat fits. Only `--expand` writes out the repeats inside a row.

## Rules that must always hold
1. My row is changed only by an approved correction for my edition that quotes stitches which the
   row really has, and only those stitches change.
2. No correction that fits my row is lost: it's applied, or I'm shown it in a conflict.
3. When corrections disagree, I see them together and none is chosen for me, not even to count the
   rows that follow.
4. A row with no flag uses exactly the stitches that the row before it left, and a row that adds up
   isn't flagged as a miscount.
5. A row's counts are those of its stitches with every repeat written out, by the guild's table.
6. If a server fails, I get no pattern, and never one that silently lacks its corrections.
7. The designers of the pattern and of each motif are always credited.

## Other rules
- Symbols, editions and quotes are compared as they look: `K3` isn't `k3`, nor is `k, k, k` or
  `k 3`. Any run of spaces, even no-break ones, counts as one. Invisible characters are dropped, and
  `õ` is the same whether it's one character or two. A table that has a symbol twice fails the run.
- A size, and a name or an edition in an address, are used exactly as they're given.
- A correction is compared with the published row, never with what another correction made of it.
- In a row with two stars, the first opens the repeat and the second closes it, however they're
  spaced. A quote is still matched by what each star touches in the published text.
- An empty quote fits nothing. An empty replacement deletes the quoted stitches.
- Corrections that aren't approved, or are for another edition, aren't mentioned at all.
- A row is flagged, and counted in the last line, once for each pass.
- Brackets nested about 100 deep, or 2^56 stitches, make a row one that can't be counted.
- A call is tried up to three times, for 10 seconds each. It follows no redirect, and a response
  can be at most 16 MiB, which is the HTTP library's limit.
- Control characters in a server's text are printed as U+FFFD, except those in a row or a quote that
  count as spaces or as invisible.
- If the output can't be written, the exit code is 101, or 141 for a closed pipe.
