// Splits a written row into tokens, and writes tokens out again. Any text can be split, so a row
// that's too badly misprinted to count can still be quoted and corrected.
import scan
import unicode

// A word is an instruction such as "k2tog" or "k1 tbl", or a count such as "x3".
pub type Token = word(Text) | open_bracket | close_bracket | star(Side)

pub type Tokens = List<Token>

// A quote may have just one end of a repeat, so a star's side is told by what it touches: "*k"
// opens, "k*" closes, and "k * p" could be either.
pub type Side = opens | closes | either

pub Token is Shown {
  fn text(self) -> Text {
    match self {
      :word(word) => word
      :open_bracket => "("
      :close_bracket => ")"
      :star(_) => "*"
    }
  }
}

// ## Reading

const punctuation = ascii_set(",()*")
const gap_before_star = ascii_set(",(* ")
const gap_after_star = ascii_set(",)* ")

// Gives one spelling to texts that differ only in their spaces, in invisible characters, or in
// whether an accent is a character of its own. Pasted text has all of those.
pub fn tidy(text: Str) -> Text {
  var visible = ""
  for char in text.chars {
    if not unicode.is_default_ignorable(char) { visible.push_char(char) }
  }

  unicode.nfc(unicode.words(visible).join(" "))
}

// Commas and spacing aren't kept, so a quote needn't be spaced as its row is.
pub fn split(written: Str) -> Tokens {
  text = tidy(written)
  var input = scan.new(text), tokens = Tokens()
  loop {
    word = input.eat_until_one_of(punctuation).trim()
    if not word.is_empty() { tokens.push(:word(word)) }

    at = input.offset()
    match input.next() else return tokens {
      '(' => tokens.push(:open_bracket)
      ')' => tokens.push(:close_bracket)
      '*' => tokens.push(:star(side_of_star(text, at)))
      else => {}
    }
  }
}

fn side_of_star(text: Str, at: Size) -> Side {
  touches_before = text.get(at - 1) is some(before) and not gap_before_star.has(before)
  touches_after = text.get(at + 1) is some(after) and not gap_after_star.has(after)
  if touches_before == touches_after { :either } else if touches_after { :opens } else { :closes }
}

// In a whole row with two stars, the first opens and the second closes, however they're spaced.
pub fn pair_stars(row: [Token]) -> Tokens {
  claim is_same_but_for_sides(result, row)

  var tokens = copy row
  if row.count(token => token is :star(_)) == 2
      and row.find_where(token => token is :star(_)) is some(first)
      and row.find_last_where(token => token is :star(_)) is some(second) {
    tokens[first] = :star(:opens)
    tokens[second] = :star(:closes)
  }

  tokens
}

// ## Comparing

spec fn are_stars(one: Token, other: Token) -> Bool { one is :star(_) and other is :star(_) }

pub spec fn is_same_but_for_sides(one: [Token], other: [Token]) -> Bool {
  one.size == other.size
    and every at, token in one { token == other[at] or are_stars(token, other[at]) }
}

// Whether these tokens are what the quote says.
pub fn matches(tokens: [Token], quote: [Token]) -> Bool {
  claim if tokens == quote { result }

  // Only a star can differ, and the start of a repeat is never taken for its end.
  claim if result {
    tokens.size == quote.size and every at, token in tokens {
      token == quote[at] or (are_stars(token, quote[at]) and [token, quote[at]].has(:star(:either)))
    }
  }

  if tokens.size != quote.size { return false }
  for at, token in tokens {
    match (token, quote[at]) {
      (:star(:either), :star(_)) | (:star(_), :star(:either)) => {}
      else => if token != quote[at] { return false }
    }
  }

  true
}

// ## Writing

// Writes a whole row. If it's known how many times the starred repeat is worked, that follows its
// closing star.
pub fn join(row: [Token], repeats: Int? = none) -> Text { join_part(pair_stars(row), repeats) }

// Writes the tokens with standard commas and spacing, and each star on its own side.
pub fn join_part(tokens: [Token], repeats: Int? = none) -> Text {
  var text = "", separator: Str = ""
  for token in tokens {
    if token is not (:close_bracket | :star(:closes)) { text.add(separator) }
    text.add("{token}")
    if token is :star(:closes) and repeats is some(times) { text.add(" x{times}") }

    separator = match token {
      :open_bracket | :star(:opens) => ""
      :close_bracket => " "
      :word(_) | :star(_) => ", "
    }
  }

  text
}
