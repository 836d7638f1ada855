import ./helpers
import ./notation

fn reading(text: Str) -> Reading {
  :readable(stitches.read(notation.split(text), helpers.symbols()).shape() catch e {
    return :unreadable(e)
  })
}

// Works the rows in turn, and returns a word for each. A bar separates a row's versions.
fn knit(cast_on: Size, rows: [Str]) -> Text {
  var needles = Needles(cast_on), words = List<Text>()
  for row in rows {
    verdicts = needles.work_row(row.split('|').map(version => reading(version)))
    words.push(verdicts.map(verdict => word_for(verdict)).join("|"))
  }

  words.join(" ")
}

fn word_for(verdict: Verdict) -> Text {
  match verdict {
    :adds_up(work) => "{work.leaves}"
    :miscount(available, work) => "{work.tally.uses}-of-{available}"
    :unchecked(_) => "unchecked"
    :uncountable(_) => "uncountable"
  }
}

test "the count is carried from row to row" {
  expect knit(8, ["k, *yo, k2*, k", "*p*", "k, (k2tog) x5"]) == "11 11 6"
}

test "a row that uses too few or too many is flagged, and leaves what it creates" {
  expect knit(10, ["k9", "k9"]) == "9-of-10 9"
  expect knit(10, ["k11", "k10", "k10"]) == "11-of-10 10-of-11 10"
}

test "a starred repeat has to come out even, and is worked at least once" {
  expect knit(9, ["k, *yo, k2tog*, k"]) == "8-of-9"
  expect knit(2, ["k, *yo, k2tog*, k"]) == "4-of-2"
  expect knit(0, ["*k*"]) == "1-of-0"
}

test "stitches that a starred repeat leaves over stay on the needles" {
  expect knit(12, ["*k5*", "*p*", "*k5*"]) == "10-of-12 12 10-of-12"
}

test "after a row that can't be counted, checks resume once a row gives a number" {
  expect knit(4, ["k2, oops", "*p*", "k5", "k4"]) == "uncountable unchecked unchecked 4-of-5"
}

test "versions of a row pass on a count only if they agree on it" {
  expect knit(4, ["k4|p4", "*p*"]) == "4|4 4"
  expect knit(4, ["k4|k4, yo", "*p*"]) == "4|5 unchecked"
  expect knit(4, [each("k4|oops", "oops|k4"), "*p*"]).ends_with(" unchecked")
}

test "a count that outgrows its type is flagged" {
  expect knit(1 << 55, ["*nupp*"]) == "uncountable"
}
