fn texts(text: Str) -> List<Text> { split(text).map(token => "{token}") }

test "a row is split into words, brackets and stars" {
  expect texts("k3, *yo, (k1 tbl) x2*") == ["k3", "*", "yo", "(", "k1 tbl", ")", "x2", "*"]
  expect texts("õs, 2 kokku") == ["õs", "2 kokku"]
  expect texts("k2\u{a0}, yo") == ["k2", "yo"]
  expect split(" , ").is_empty()
}

test "tidying keeps apart the texts that look different" {
  distinct: List<Text> = ["õs", "ös", "os", "Õs", "õ s", "k2", "k²", "k 2", "1998", "1998b"]
  expect distinct.map(text => tidy(text)) == distinct
}

test "a star's side is told by what it touches" {
  expect split(each("*k", "p, *k", "p *(k", "p,*k")).has(:star(:opens))
  expect split(each("k*", "k*, p", "k)* p", "k*)")).has(:star(:closes))
  expect split(each("*", "k * p", "k*p", "k,* p", "k, *")).has(:star(:either))
}

test "commas and spacing are made standard" {
  expect join(split(" k3 ,* yo,,( k1 \n tbl )x2 * k3,")) == "k3, *yo, (k1 tbl) x2*, k3"
}

test "the number of repeats follows the closing star" {
  expect join(split("k3, *yo, k2tog*, k3"), repeats: 12) == "k3, *yo, k2tog* x12, k3"
  expect join(split("k3"), repeats: 12) == "k3"
}

table Piece | text: Str {
  word      | "k2"
  times     | "x3"
  space     | " "
  comma     | ","
  open      | "("
  close     | ")"
  star      | "*"
}

test "a printed row can be quoted, however it was misprinted" (pieces: List<Piece>, noise: Text) {
  tokens = split(pieces.map(piece => piece.text).join("") + noise)
  expect texts(join(tokens)) == tokens.map(token => "{token}")
  expect matches(pair_stars(tokens), split(join(tokens)))
  expect matches(tokens, split(join_part(tokens)))
}
