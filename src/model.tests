// A slow, plain model of the whole command, written from SPEC.md, NOTES.md and README.md. It shares
// no code with the program. Its rows are lists of pieces that were written out by hand, so it
// parses nothing, and it counts them one instruction at a time.

// No piece's text occurs inside another, or across two, so a quote matches only whole pieces.
pub table Piece | text: Str            | written_out: Str                   | is_starred: Bool {
  purl_across   | "*p*"                | "p"                                | true
  knit_two      | "k2"                 | "k2"                               | false
  mesh          | "*yo, k2tog*"        | "yo, k2tog"                        | true
  increases     | "(k, yo) x2"         | "k, yo, k, yo"                     | false
  purl_three    | "p3"                 | "p3"                               | false
  nested        | "((k2tog) x2, p) x2" | "k2tog, k2tog, p, k2tog, k2tog, p" | false
  widening      | "*(k) x3, yo*"       | "k, k, k, yo"                      | true
  misprint      | "oops"               | ""                                 | false
}

table counts_of(word: Str) -> (Int, Int) {
  "k" or "p" => (1, 1)
  "k2"       => (2, 2)
  "p3"       => (3, 3)
  "yo"       => (0, 1)
  "k2tog"    => (2, 1)
  else       => panic("the model has no such word")
}

pub type Row = List<Piece>

pub data Erratum {
  id: Text,
  status: Text,
  edition: Text,
  row: Int,
  original: Row,
  replacement: Row,
}

pub type Start = cast_on(Int) | pick_up(Int) | carry_on

pub data Section { part: Text, start: Start, passes: Int, rows: List<Row>, errata: List<Erratum> }

pub data Printout { text: Text, exit_code: Int }

pub fn text_of(row: [Piece]) -> Text { row.map(piece => piece.text).join(", ") }

// What `lace shawl 1998 small` should print. The names in it are made from parts and ids.
pub fn printout(sections: [Section], is_expanded: Bool) -> Printout {
  var knitter = Knitter { is_expanded }
  knitter.say("Shawl\nDesigned by Aino\nEdition 1998, size small")
  knitter.say("Each row ends with [stitches used → stitches created].")
  for section in sections { knitter.knit_section(section) }

  knitter.say(match knitter.flagged {
    0 => "\nEvery row adds up."
    1 => "\nCheck the 1 row flagged with !! before you knit."
    else => "\nCheck the {knitter.flagged} rows flagged with !! before you knit."
  })

  Printout { text: knitter.text, exit_code: min(knitter.flagged, 1) }
}

type Knitter { is_expanded: Bool, text: Text = "", on_needles: Int? = none, flagged: Int = 0 }

fn Knitter.say(edit self, line: Str) { @text += "{line}\n" }

fn Knitter.knit_section(edit self, section: Section) {
  @say("\n{section.part}: {section.part} motif, designed by {section.part} designer")
  errata = section.errata.filter(each => each.status == "approved" and each.edition == "1998")
  for erratum in errata {
    @say("Correction {credit(erratum)} {fate(erratum, section.rows, errata)}.")
  }

  match section.start {
    :cast_on(count) => @say("Cast on {stitches(count)}.")
    :pick_up(count) => @say("Pick up {stitches(count)}.")
    :carry_on => @say("Carry on with the stitches on the needles.")
  }

  if section.start is :cast_on(count) | :pick_up(count) { @on_needles = count }

  for pass in 1..=section.passes {
    if section.passes > 1 { @say("Pass {pass} of {section.passes}") }
    for index, row in section.rows {
      began_at = @text.size
      @on_needles = @knit_row(index + 1, row, rewrites(index + 1, row, errata))

      // What's counted is what the knitter sees.
      if @text[began_at..].contains("!!") { @flagged += 1 }
    }
  }
}

// Returns the stitches that are on the needles afterward, if that's known.
fn Knitter.knit_row(edit self, number: Int, row: [Piece], versions: [Rewrite]) -> Int? {
  if versions.is_empty() { return @knit_version("  ", "Row {number}", row) }
  if is_agreed(versions) {
    return @knit_version("  ", "Row {number}, corrected", versions[0].row)
  }

  @say("  Row {number}, as published: {text_of(row)}")
  @say("    !! Conflict: it can be corrected in different ways, and none is chosen.")
  var left = List<Int?>()
  for version in versions {
    left.push(@knit_version("       ", "With {credit(version.erratum)}", version.row))
  }

  if left.count(each => each == left[0]) == left.size { left[0] } else { none }
}

fn Knitter.knit_version(edit self, indent: Str, label: Str, row: [Piece]) -> Int? {
  has_star = row.any(piece => piece.is_starred)
  flag = "\n{indent}  !! "
  unchecked = "{flag}Not checked: the count is unknown after the row before."
  if misprint_in(row) is some(reason) {
    @say("{indent}{label}: {text_of(row)}  [?]{flag}Can't be counted: {reason}.")
    return none
  }

  if has_star and @on_needles is none {
    @say("{indent}{label}: {text_of(row)}  [?]{unchecked}")
    return none
  }

  available = @on_needles else 0
  var repeats = 1
  while has_star and uses(words_of(row, repeats + 1)) <= available { repeats += 1 }

  words = words_of(row, repeats)
  used = uses(words)
  created = words.sum(word => counts_of(word).1)
  shown = if @is_expanded {
    words.join(", ")
  } else {
    row.map(piece => piece.text + if piece.is_starred { " x{repeats}" } else { "" }).join(", ")
  }

  remark = if @on_needles is none {
    unchecked
  } else if used != available {
    "{flag}Doesn't add up: it uses {stitches(used)}, with {available} on the needles."
  } else {
    ""
  }

  @say("{indent}{label}: {shown}  [{used} → {created}]{remark}")
  if has_star and used < available { created + available - used } else { created }
}

fn misprint_in(row: [Piece]) -> Text? {
  if row.is_empty() { return "the row, or a repeat in it, is empty" }
  for at, piece in row {
    if piece is :misprint { return `"oops" isn't in the symbol table` }
    if row[..=at].count(each => each.is_starred) > 1 { return `a "*" is out of place` }
  }

  none
}

fn words_of(row: [Piece], repeats: Int) -> List<Text> {
  var words = List<Text>()
  for piece in row {
    for _ in 0..if piece.is_starred { repeats } else { 1 } {
      for word in piece.written_out.split_text(", ") { words.push(word) }
    }
  }

  words
}

fn uses(words: [Text]) -> Int { words.sum(word => counts_of(word).0) }

fn stitches(count: Int) -> Text {
  if count == 1 { "1 stitch" } else { "{count} stitches" }
}

// ## Corrections

data Rewrite { erratum: Erratum, row: Row }

fn rewrites(number: Int, row: [Piece], errata: [Erratum]) -> List<Rewrite> {
  var found = List<Rewrite>()
  for erratum in errata.filter(each => each.row == number) {
    for start in 0..row.size {
      for end in start + 1..=row.size {
        if row[start..end] != erratum.original { continue }
        found.push(Rewrite {
          erratum,
          row: [row[..start], erratum.replacement[..], row[end..]].join([]),
        })
      }
    }
  }

  found
}

fn is_agreed(versions: [Rewrite]) -> Bool {
  Set.of(versions.map(each => text_of(each.row))).size == 1
}

fn credit(erratum: Erratum) -> Text { "{erratum.id} by {erratum.id}'s author" }

fn fate(erratum: Erratum, rows: [Row], errata: [Erratum]) -> Text {
  number = erratum.row
  row = rows.get(number - 1) else return "isn't applied: there's no row {number}"
  quote = text_of(erratum.original)
  if rewrites(number, row, [erratum]).is_empty() {
    "isn't applied: row {number} doesn't have \"{quote}\""
  } else if is_agreed(rewrites(number, row, errata)) {
    "is applied to row {number}: \"{quote}\" becomes \"{text_of(erratum.replacement)}\""
  } else {
    "isn't applied: see the conflict at row {number}"
  }
}
