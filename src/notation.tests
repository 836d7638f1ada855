test "a row is split into words, brackets and stars" {
  expect split("k3, *yo, (k1 tbl) x2*") == ["k3", "*", "yo", "(", "k1 tbl", ")", "x2", "*"]
  expect split("õs, 2 kokku") == ["õs", "2 kokku"]
  expect split("k2\u{a0}, yo") == ["k2\u{a0}", "yo"]
  expect split(" , ").is_empty()
}

test "commas and spacing are made standard" {
  expect join(split(" k3 ,* yo,,( k1 \n tbl )x2 * k3,")) == "k3, *yo, (k1 tbl) x2*, k3"
}

test "the number of repeats follows the closing star" {
  expect join(split("k3, *yo, k2tog*, k3"), repeats: 12) == "k3, *yo, k2tog* x12, k3"
  expect join(split("k3"), repeats: 12) == "k3"
}

table Piece | text: Str {
  word      | "k2"
  times     | "x3"
  space     | " "
  comma     | ","
  open      | "("
  close     | ")"
  star      | "*"
}

test "a printed row can be quoted, however it was misprinted" (pieces: List<Piece>, noise: Text) {
  tokens = split(pieces.map(piece => piece.text).join("") + noise)
  expect split(join(tokens)) == tokens
}
