import ./helpers

fn shape_of(text: Str) -> Shape { read(notation.split(text), helpers.symbols()).shape() }

fn counts_of(text: Str) -> (Int, Int) {
  once = shape_of(text).once
  (once.uses, once.creates)
}

test "instructions are counted by the table" {
  expect counts_of("k, yo, k2tog, nupp, k1 tbl") == (5, 11)
  expect counts_of("k12") == (12, 12)
  expect counts_of("k2tog3") == (6, 3)
}

test "a symbol that ends in a digit isn't read as a count" {
  expect counts_of("m1") == (0, 1)
  expect counts_of("m2") == (10, 10)
}

test "brackets multiply, at any depth" {
  expect counts_of("(k2, (yo, k2tog, k2tog) x3) x2, p") == (29, 23)
}

test "the starred repeat is counted apart from the rest" {
  expect shape_of("k3, *yo, (k2tog) x2*, p2")
    == Shape { once: Tally { uses: 5, creates: 5 }, starred: Tally { uses: 4, creates: 3 } }
}

test "a misprint is named" {
  expect shape_of("k2, k2tgo") fails :unknown_symbol("k2tgo")
  expect shape_of("k0") fails :unknown_symbol("k0")
  expect shape_of("12") fails :unknown_symbol("12")
  expect shape_of("õ3") fails :unknown_symbol("õ3")
  expect shape_of("(k, yo") fails :unclosed("(")
  expect shape_of("*k, yo") fails :unclosed("*")
  expect shape_of("k, yo) x2") fails :unexpected(")")
  expect shape_of(each("*k*, *p*", "(*k*) x2")) fails :unexpected("*")
  expect shape_of(each("(k)", "(k), p", "(k) x0", "(k) x-1", "(k) x")) fails :no_times
  expect shape_of(each("", "k, **", "() x2")) fails :no_stitches
  expect shape_of("k, *yo*") fails :repeat_uses_nothing
}

test "absurd rows are refused without a crash" {
  expect shape_of("(".repeat(1000)) fails :too_deep
  expect shape_of("((k1000000000) x1000000000) x1000000000") fails :too_many
  expect shape_of("k72057594037927935, k72057594037927935") fails :too_many
}

test "any text is either counted or refused" (text: Text) {
  _ = shape_of(text) catch e { expect not e.reason().is_empty() }
}

fn expanded(text: Str, repeats: Times) -> List<Text> {
  var words = List<Text>()
  read(notation.split(text), helpers.symbols()).expand(repeats, word => words.push(word))
  words
}

test "repeats are written out in the order that they're worked" {
  expect expanded("k3, *yo, (ssk, p) x2*, k", 2).join(" ") == "k3 yo ssk p ssk p yo ssk p ssk p k"
}

type Word = k | yo | k2tog | nupp
type Small = Int where 1 <= it <= 4

// A row is built from the inside out, by adding a word or by bracketing all that's there so far.
type Move = prepend(Word) | append(Word) | bracket(Small)

test "reading, counting and expanding agree with a row that's written out by hand" (
  first: Word,
  moves: [Move; 7],
) {
  var text: Text = first.name, words: List<Text> = [first.name]
  for move in moves {
    match move {
      :prepend(word) => {
        text = "{word.name}, {text}"
        words.insert(0, word.name)
      }
      :append(word) => {
        text += ", {word.name}"
        words.push(word.name)
      }
      :bracket(times) => {
        text = "({text}) x{times}"
        words = List.filled(times, words).join([])
      }
    }
  }

  symbols = helpers.symbols()
  expect expanded(text, 1) == words
  expect counts_of(text)
    == (words.sum(word => symbols[word].uses), words.sum(word => symbols[word].creates))
}
