# Lace Pattern With Errata

`lace` assembles a shawl from the guild's center, border and edging motifs, applies the approved
corrections for your edition, and checks every row's stitch count. It flags with `!!` whatever
still doesn't add up, and shows conflicting corrections together without choosing.

    lace [--expand] PATTERN EDITION SIZE

`LACE_PATTERNS_URL` and `LACE_ERRATA_URL` name the two servers, and it reaches nothing else.
`--expand` writes out the repeats inside each row, in place of saying how often they're worked.

It exits with 0 if no row is flagged, and with 1 if any is. It prints no pattern and exits with 2
for a wrong name, edition, size or setting, or with 3 if a server fails or sends something damaged.

## Try it
sample/ holds a made-up pattern, laid out so that a file server can play both parts.

    stet build
    timeout 60 python3 -m http.server 8765 --bind 127.0.0.1 --directory sample 2> /dev/null &
    sleep 1
    export LACE_PATTERNS_URL=http://127.0.0.1:8765/guild
    export LACE_ERRATA_URL=http://127.0.0.1:8765/errata
    tmp/main lily 1998 swatch

```text
Lily Shawl
Designed by Aino Kask
Edition 1998, size swatch
Each row ends with [stitches used → stitches created].

Center: Nupp Buds, designed by Leili Tamm
Correction E1 by Mari Rebane is applied to row 5: "sk2p, k3" becomes "sk2p, yo, k3".
Cast on 29 stitches.
  Row 1: k3, *yo, ssk, k3, k2tog, yo, k* x3, k2  [29 → 29]
  Row 2: k2, *p* x25, k2  [29 → 29]
  Row 3: k3, *k, yo, ssk, nupp, k2tog, yo, k2* x3, k2  [29 → 47]
  Row 4: k2, *p4, p7tog, p3* x3, p, k2  [47 → 29]
  Row 5, corrected: k3, *k2, yo, sk2p, yo, k3* x3, k2  [29 → 29]
  Row 6: k2, *p* x25, k2  [29 → 29]

Border: Eyelet Ridge, designed by Salme Saar
Correction E3 by Kadri Kuusk isn't applied: see the conflict at row 1.
Correction E4 by Tiiu Ilves isn't applied: see the conflict at row 1.
Carry on with the stitches on the needles.
  Row 1, as published: k, *yo, k*
    !! Conflict: it can be corrected in different ways, and none is chosen.
       With E3 by Kadri Kuusk: k, *yo, k2tog* x14  [29 → 29]
       With E4 by Tiiu Ilves: k, *ssk, yo* x14  [29 → 29]
  Row 2: *k* x29  [29 → 29]

Edging: Haapsalu Peaks, designed by Linda Mets
Cast on 31 stitches.
  Row 1: k, *yo, k3, sk2p, k3, yo, k* x3  [31 → 31]
  Row 2: k, *(p4, k) x2* x3  [31 → 31]

Check the 1 row flagged with !! before you knit.
```

## How rows are written
| Written | Meaning |
|-|-|
| `yo, k2tog` | Symbols from the guild's table, separated by commas |
| `k3` | `k` three times, unless the table has a symbol `k3` |
| `(yo, k2tog) x3` | A fixed repeat. These can be nested |
| `*yo, k2tog*` | Repeat as often as it fits, and at least once. A row can have one, outside any brackets |

A row leaves the stitches that it creates, and any that its starred repeat had left over. The count
is unknown after a row that can't be read, or a conflict whose versions leave different counts.
Rows are then flagged as not checked, until a row with no starred repeat, or a new start, gives one.

## How corrections are chosen
A correction fits if it's approved, names your edition and the row, and quotes whole instructions
that are in the published row. It's applied if all the corrections that fit make the same row.
Otherwise they conflict, and so does one whose quote could mean either of two places. An approved
correction for your edition that doesn't fit is mentioned above its section.

The spacing between instructions doesn't matter, except that a star belongs to the stitch that it
touches. So `*k` quotes the start of a repeat and `k*` its end, while `k * p` could be either.

## What the servers send
Each answers GET with JSON. sample/ has an example of every file.

| Server | Path | Holds |
|-|-|-|
| Patterns | `/symbols.json` | For each symbol, the stitches that it `uses` and `creates` |
| Patterns | `/patterns/NAME/EDITION.json` | `title`, `designer`, the names of its three `motifs`, and `sizes` |
| Patterns | `/motifs/NAME/EDITION.json` | `name`, `designer` and `rows`, which are numbered from 1 |
| Errata | `/corrections/MOTIF.json` | A list of `id`, `author`, `status`, `edition`, `row`, `original` and `replacement` |

For each section, a size gives the number of `passes` through the motif's rows, and a `start`:
`{"cast_on": 29}`, `{"pick_up": 29}`, or `"carry_on"` from the section before. A `status` is
`approved`, `pending`, `rejected` or `withdrawn`. A motif with no corrections needs an empty list,
since a 404 counts as a failure.

## What's proved and what's tested
The proofs cover every input, for runs that don't panic or run out of memory.

Proved of one row, once it has been split into instructions and repeats:
- It's changed only by an approved correction for that edition and row whose quote is in it, and
  only the quoted stitches change. Every correction that fits is applied or is in a conflict. When
  they make different rows, the published row is kept. A star that's known to open a repeat never
  matches one that's known to close it. (src/errata.stet, src/notation.stet)
- A word that's accepted has the table's counts for it, or those of a symbol times the number after
  it. The row's counts are the sum over its instructions, with every repeat written out. Adding
  them up fails only beyond 2^56 stitches, or if the starred repeat uses none. (src/stitches.stet)
- It passes only if it uses exactly the stitches on the needles, and one that can do so passes, up
  to 2^56 stitches. It leaves what it creates, and any that its starred repeat had left over. After
  a conflict, the count goes on only if every version leaves the same number. (src/needles.stet)

Proved of the whole shawl, as far as the calls that write its lines (src/report.stet):
- Every row of every pass and section is written, in order, with its own motif's corrections.
- A row with no flag uses exactly the stitches that the row before it left, even in another pass or
  section, or those that its section casts on or picks up. A row that does so, and has no
  conflict, isn't flagged, up to the same 2^56 stitches.
- A conflict is always flagged. Each of its versions is handed to the printing code with its own
  correction, stitches and verdict.
- Every flagged row is counted. The last line is "Every row adds up." exactly when none is flagged.
- The designers of the pattern and of each motif are credited.

Proved of the command (src/main.stet):
- No pattern is printed until all of it has arrived. It's then made from the symbols, pattern,
  motifs and corrections that were fetched for the command line's name, edition and size, with none
  dropped or changed after their JSON was read.
- The exit code is never 0 if a row is flagged. A run that prints the whole pattern exits with 1 if
  any is, and with 0 if none is. A run that fails exits with neither.

Only tested:
- Which spellings of an edition or a symbol count as the same, despite their spaces and accents.
- Splitting a row or a quote, telling each star's side, and that a star with no clear side matches
  either. So is reading a row's brackets and stars, that none of its words is skipped, and that a
  word such as `k3` is accepted.
- The text of each line: a row's stitches and counts, with or without `--expand`, the names in a
  conflict, the wording of flags, the number in the last line, and the notes on what became of each
  correction. So is replacing control characters, and passing the lines on to standard output.
- The calls themselves: their addresses, reading their JSON, retries, time limits, and which
  failure gets which exit code. These are tried against fake servers, with simulated faults.

src/model.tests is a plain model of the command that shares no code with it. On random shawls and
errata, the two have to agree on every line and on the exit code. test/run.py runs the built
program on the sample and on a shawl of 100,000 rows.

Checked as it runs: each server's JSON has to fit its type, so a blank designer, a motif with no
rows, a negative count or a center that carries on fails the run.
