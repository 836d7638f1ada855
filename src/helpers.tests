import ./stitches { Symbols, Tally }

pub fn symbols() -> Symbols {
  Map.of_pairs([
    ("k", Tally { uses: 1, creates: 1 }),
    ("p", Tally { uses: 1, creates: 1 }),
    ("yo", Tally { uses: 0, creates: 1 }),
    ("m1", Tally { uses: 0, creates: 1 }),
    ("m", Tally { uses: 5, creates: 5 }),
    ("k2tog", Tally { uses: 2, creates: 1 }),
    ("ssk", Tally { uses: 2, creates: 1 }),
    ("k1 tbl", Tally { uses: 1, creates: 1 }),
    ("nupp", Tally { uses: 1, creates: 7 }),
  ])
}
