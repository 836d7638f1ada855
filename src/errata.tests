fn fix(original: Str, replacement: Str) -> Correction {
  Correction {
    id: "E1",
    author: "Mari",
    status: :approved,
    edition: "1998",
    row: 3,
    original: Phrase { tokens: notation.split(original) },
    replacement: Phrase { tokens: notation.split(replacement) },
  }
}

fn ruling_on(row: Str, corrections: [Correction]) -> Ruling {
  rule_on(Published { edition: "1998", number: 3, tokens: notation.split(row) }, corrections)
}

fn ruled(row: Str, corrections: [Correction]) -> Text {
  ruling = ruling_on(row, corrections)
  "{ruling.outcome.name}: {notation.join(ruling.tokens)}"
}

test "a correction replaces the stitches that it quotes, however they're spaced" {
  expect ruled("k2, *yo, k2tog*", [fix("yo,k2tog", "ssk, yo")]) == "corrected: k2, *ssk, yo*"
  expect ruled("k2, yo", [fix(" k2 , yo ", "p3")]) == "corrected: p3"
  expect ruled("k2, yo, k", [fix("yo", "")]) == "corrected: k2, k"
}

test "a row can be quoted in its own words, however its stars are spaced" {
  open = each(", *", " * ", "*", "*, ", ",*")
  close = each("*, ", " * ", "*", ",* ", ", *")
  row = "k3{open}yo, k2tog{close}p3"
  expect ruled(row, [fix("k3{open}yo", "k2{open}yo")]) == "corrected: k2, *yo, k2tog*, p3"
  expect ruled(row, [fix("k3{open}", "k2{open}")]) == "corrected: k2, *yo, k2tog*, p3"

  // Corrections that differ only in the spacing of a star agree.
  corrections: List<Correction> = [fix("{close}p3", " * p2"), fix("p3", "p2")]
  expect ruled(row, corrections) == "corrected: k3, *yo, k2tog*, p2"
}

test "a row that can't be read can be corrected" {
  expect ruled("(k, yo x2", [fix("yo x2", "yo) x2")]) == "corrected: (k, yo) x2"
}

test "only an approved correction for this edition and row applies" {
  good = fix("yo", "m1")
  other = each(
    Correction { ..good, status: :pending },
    Correction { ..good, status: :rejected },
    Correction { ..good, status: :withdrawn },
    Correction { ..good, edition: "1998b" },
    Correction { ..good, row: 4 },
  )
  expect ruled("k, yo", [other]) == "as_published: k, yo"
  expect ruled("k, yo", [other, fix("yo", "p")]) == "corrected: k, p"
}

test "a quote has to match whole instructions, in order" {
  quote = each("k2", "tbl", "K2tog", "k1 tbl, k2tog", "", "k2tog, k1 tbl, yo")
  expect ruled("k2tog, k1 tbl", [fix(quote, "p")]) == "as_published: k2tog, k1 tbl"
}

test "corrections that make the same row agree" {
  expect ruled("k, yo", [fix("yo", "m1"), fix("k, yo", "k, m1")]) == "corrected: k, m1"
}

test "corrections that make different rows conflict, even two against one" {
  rival = each(fix("yo", "p"), fix("k", "p"), fix("yo", "yo"))
  var corrections: List<Correction> = [fix("yo", "m1"), fix("yo", "m1")]
  corrections.insert(each(0..3), rival)
  expect ruled("k, yo", corrections) == "conflict: k, yo"
  expect ruling_on("k, yo", corrections).proposals.size == 3
}

test "a quote that's in the row twice is a conflict, unless the place makes no difference" {
  expect ruled("yo, k, yo", [fix("yo", "m1")]) == "conflict: yo, k, yo"
  expect ruled("k, yo, yo", [fix("yo", "")]) == "corrected: k, yo"
}

test "a correction is compared with the published row, and not with another's result" {
  expect ruled("k, yo", [fix("yo", "m1"), fix("m1", "p")]) == "corrected: k, m1"
}

// Every run of this many one-letter stitches, each with or without a star at either end.
fn starred_runs(size: Int) -> List<Text> {
  items: List<Text> = ["k", "*k", "k*", "*k*", "p", "*p", "p*", "*p*"]
  if size == 1 { return items }
  starred_runs(size - 1).flat_map(run => items.map(item => "{run}, {item}"))
}

// The expected answer comes from the text alone, so it can't share a mistake with the tokens.
test "a quote fits just where a reader finds it in the row, and both are printed as written" {
  // A row has a whole repeat or none, or has lost one of its stars.
  rows = starred_runs(3).filter(row => {
    marked = row.replace("*k", "<").replace("*p", "<").replace("*", ">")
    stars = marked.bytes.filter(byte => byte is '<' | '>').utf8_lossy()
    ["", "<>", "<", ">"].any(allowed => stars == allowed)
  })

  for quote in starred_runs(1) + starred_runs(2) {
    replacement = quote.replace("k", "m").replace("p", "m")
    correction = fix(quote, replacement)
    expect "{correction.original}" == quote

    for row in rows {
      var expected = List<Text>()
      for at in 0..row.size {
        if row[at..].strip_prefix(quote) is some(rest) {
          expected.push("{row[..at]}{replacement}{rest}")
        }
      }

      proposals = ruling_on(row, [correction]).proposals
      expect proposals.map(proposal => notation.join(proposal.tokens)) == expected
    }
  }
}
