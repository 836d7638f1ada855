// Reads a row's tokens as instructions and repeats, and counts them by the guild's symbol table.
import json { Json }
import ./notation { Token }

// How many stitches something takes off the left needle, and how many it puts on the right one.
pub data Tally is Json { uses: Size, creates: Size }

pub type Symbols = Map<Text, Tally>
pub type Times = Size where it >= 1

// An instruction is one word, such as "yo" or "k3". A group is "(…) x3".
pub type Step = instruction(word: Text, tally: Tally) | group(steps: List<Step>, times: Times)

// The starred repeat, "*…*", is worked as many times as it fits. It's empty if the row has none.
pub data Row { before: List<Step>, starred: List<Step>, after: List<Step> }

// What a row's counts depend on: the steps that are worked once, and one turn of its starred
// repeat.
pub data Shape { once: Tally, starred: RepeatTally? }

pub type RepeatTally = Tally where it.uses > 0

pub type Unreadable =
  | unknown_symbol(Text)
  | unexpected(Text)
  | unclosed(Text)
  | no_stitches
  | no_times
  | repeat_uses_nothing
  | too_deep
  | too_many

pub fn Unreadable.reason(self) -> Text {
  match self {
    :unknown_symbol(word) => "\"{word}\" isn't in the symbol table"
    :unexpected(token) => "a \"{token}\" is out of place"
    :unclosed(token) => "a \"{token}\" is never closed"
    :no_stitches => "the row, or a repeat in it, is empty"
    :no_times => "a \")\" needs a count after it, such as x3"
    :repeat_uses_nothing => "the starred repeat uses no stitches, so it would never end"
    :too_deep => "its brackets are nested too deeply"
    :too_many => "it has too many stitches"
  }
}

// ## Reading

pub fn read(tokens: [Token], symbols: Symbols) -> Row {
  var reader = Reader { tokens, symbols, at: 0 }
  row = reader.row() catch TooDeep(_) { fail Unreadable.too_deep }
  if tokens.get(reader.at) is some(extra) { fail Unreadable.unexpected("{extra}") }
  row
}

type Reader { tokens: [Token], symbols: read Symbols, at: Size }

fn Reader.next(edit self) -> Token? {
  token = try @tokens.get(@at)
  @at += 1
  token
}

fn Reader.row(edit self) -> Row {
  if @tokens.is_empty() { fail Unreadable.no_stitches }

  before = @steps()
  if @tokens.get(@at) is not some(:star(_)) { return Row { before, starred: [], after: [] } }

  @at += 1
  starred = @steps()
  @close("*", token => token is :star(_))
  if starred.is_empty() { fail Unreadable.no_stitches }
  Row { before, starred, after: @steps() }
}

// Reads as far as a star, a closing bracket or the end of the row.
fn Reader.steps(edit self) -> List<Step> {
  max_depth 100  // This only protects the stack. Real rows nest two or three deep.

  var steps = List<Step>()
  while @tokens.get(@at) is some(token) and token is :word(_) | :open_bracket {
    @at += 1
    if token is :word(word) {
      steps.push(instruction(word, @symbols))
      continue
    }

    inner = @steps()
    @close("(", closer => closer is :close_bracket)
    if inner.is_empty() { fail Unreadable.no_stitches }
    some(:word(count_word)) = @next() else fail Unreadable.no_times
    digits = count_word.strip_prefix("x") else fail Unreadable.no_times
    steps.push(:group(inner, parse_times(digits) else fail Unreadable.no_times))
  }

  steps
}

fn Reader.close(edit self, opener: Str, is_closer: fn(Token) -> Bool) {
  token = @next() else fail Unreadable.unclosed(opener)
  if not is_closer(token) { fail Unreadable.unexpected("{token}") }
}

fn parse_times(digits: Str) -> Times? { Times.of(try digits.parse_digits(10)) }

// Whether the guild's table gives a word these counts.
spec fn means(word: Str, tally: Tally, symbols: Symbols) -> Bool {
  if symbols.get(word) is some(listed) { return tally == listed }
  any symbol, each in symbols {
    word.starts_with(symbol)
      and word.bytes[symbol.size..].parse_digits(10) is some(times)
      and tally.uses == times * each.uses
      and tally.creates == times * each.creates
  }
}

// A word is a symbol, or a symbol and a count, as in "k3". The table is asked first, since a
// symbol such as "m1" may itself end in a digit.
fn instruction(word: Str, symbols: Symbols) -> Step {
  claim if symbols.has(word) { succeeds }
  claim if succeeds {
    result is :instruction(named, tally) and named == word and means(word, tally, symbols)
  }

  if symbols.get(word) is some(tally) { return :instruction(word, tally) }

  digits_start = (word.bytes.find_last_where(byte => not byte.is_digit()) else -1) + 1
  tally = symbols.get(word[..digits_start]) else fail Unreadable.unknown_symbol(word)
  times = parse_times(word[digits_start..]) else fail Unreadable.unknown_symbol(word)
  :instruction(word, tally.times(times))
}

// ## Counting

// Each instruction that a knitter works for these steps, with every repeat written out.
pub spec fn written_out(steps: [Step]) -> [Tally] {
  last = steps.last() else return []
  written_out(steps[..steps.size - 1]) + match last {
    :instruction(_, tally) => [tally]
    :group(inner, times) => repeated(written_out(inner), times)
  }
}

spec fn repeated(work: [Tally], times: Int) -> [Tally] {
  claim result.sum(each => each.uses) == max(times, 0) * work.sum(each => each.uses)
  claim result.sum(each => each.creates) == max(times, 0) * work.sum(each => each.creates)

  if times <= 0 { [] } else { repeated(work, times - 1) + work }
}

pub spec fn is_total(total: Tally, work: [Tally]) -> Bool {
  total.uses == work.sum(each => each.uses) and total.creates == work.sum(each => each.creates)
}

pub spec fn is_countable(work: [Tally]) -> Bool {
  work.sum(each => each.uses) <= 1 << 56 and work.sum(each => each.creates) <= 1 << 56
}

// The first steps of a row have no more stitches than all of it.
proof fn has_no_more_stitches(steps: [Step], end: Int) {
  require 0 <= end <= steps.size
  claim if is_countable(written_out(steps)) { is_countable(written_out(steps[..end])) }

  if end < steps.size { has_no_more_stitches(steps[..steps.size - 1], end) }
}

pub fn Tally.plus(self, other: Tally) -> Tally {
  Tally {
    uses: Size.of(@uses + other.uses) else fail Unreadable.too_many,
    creates: Size.of(@creates + other.creates) else fail Unreadable.too_many,
  }
}

pub fn Tally.times(self, times: Times) -> Tally {
  Tally {
    uses: Size.of(i128(@uses) * times) else fail Unreadable.too_many,
    creates: Size.of(i128(@creates) * times) else fail Unreadable.too_many,
  }
}

fn count(steps: [Step]) -> Tally {
  claim if succeeds { is_total(result, written_out(steps)) }
  claim succeeds == is_countable(written_out(steps))

  var total = Tally { uses: 0, creates: 0 }
  for at, step in steps {
    invariant is_total(total, written_out(steps[..at]))

    proof has_no_more_stitches(steps, at + 1)

    total = total.plus(match step {
      :instruction(_, tally) => tally
      :group(inner, times) => count(inner).times(times)
    })
  }

  total
}

pub fn Row.shape(self) -> Shape {
  claim if succeeds {
    is_total(result.once, written_out(@before) + written_out(@after)) and match result.starred {
      some(turn) => is_total(turn, written_out(@starred))
      none => @starred.is_empty()
    }
  }

  // A row is refused only if it has too many stitches, or a starred repeat that would never end.
  claim succeeds
    == (is_countable(written_out(@before) + written_out(@after))
      and is_countable(written_out(@starred))
      and (@starred.is_empty() or written_out(@starred).sum(each => each.uses) > 0))

  once = count(@before).plus(count(@after))
  if @starred.is_empty() { return Shape { once, starred: none } }

  starred = RepeatTally.of(count(@starred)) else fail Unreadable.repeat_uses_nothing
  Shape { once, starred }
}

// ## Expanding

// Passes on the row's instructions in the order that they're worked, with every repeat written out.
pub fn Row.expand<E>(self, repeats: Times, visit: fn(Str) fails E) {
  expand_steps(@before, visit)
  for _ in 0..repeats { expand_steps(@starred, visit) }
  expand_steps(@after, visit)
}

fn expand_steps<E>(steps: [Step], visit: fn(Str) fails E) {
  for step in steps {
    match step {
      :instruction(word, _) => visit(word)
      :group(inner, times) => for _ in 0..times { expand_steps(inner, visit) }
    }
  }
}
