// Splits a written row into tokens, and writes tokens out again. A token is a bracket, a star or a
// word such as "k2tog" or "k1 tbl". Any text can be split, so a row that's too badly misprinted to
// count can still be quoted and corrected.
import scan

pub type Tokens = List<Text>

const punctuation = ascii_set(",()*")

// Commas and spacing only separate the tokens, so they don't matter when a quote is compared.
pub fn split(text: Str) -> Tokens {
  var input = scan.new(text), tokens = Tokens()
  loop {
    word = input.eat_until_one_of(punctuation).words().list().join(" ")
    if not word.is_empty() { tokens.push(word) }

    mark = input.next() else return tokens
    if mark != ',' { tokens.push("{mark}") }
  }
}

// Writes the tokens with standard commas and spacing. If it's known how many times the starred
// repeat is worked, that follows its closing star.
pub fn join(tokens: [Text], repeats: Int? = none) -> Text {
  var text = "", separator: Str = "", is_in_repeat = false
  for token in tokens {
    opens = token == "(" or (token == "*" and not is_in_repeat)
    closes = token == ")" or (token == "*" and is_in_repeat)
    if token == "*" { is_in_repeat = opens }

    if not closes { text.add(separator) }
    text.add(token)
    if token == "*" and closes and repeats is some(times) { text.add(" x{times}") }

    separator = if opens { "" } else if token == ")" { " " } else { ", " }
  }

  text
}
