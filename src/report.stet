// Works through a shawl and writes it out for the knitter. Rows are written as they're checked, so
// memory doesn't grow with the shawl's length.
import io
import printf
import ./errata { Correction, Published, Ruling }
import ./needles { Needles, Reading, Verdict, judge, left_by }
import ./notation { Tokens }
import ./shawl { Section, Shawl, Start }
import ./stitches { Symbols }

// Whether the repeats inside a row are shown with their counts, or written out.
pub type Style = compact | expanded

spec fn left_by_last_row(else_count: Size?) -> Size? {
  if last write_row(_, verdicts, _, _) returned _ { left_by(verdicts) } else { else_count }
}

spec fn first_count(start: Start, carried: Size?) -> Size? {
  match start {
    :cast_on(count) | :pick_up(count) => count
    :carry_on => carried
  }
}

spec fn is_credited(designer: Str) -> Bool {
  any write_line(line, _) returned _ { line.ends_with(" by {designer}") }
}

// Whether this is the number of flagged rows so far, and so is 0 only if no flag has been written.
spec fn is_flag_count(count: Int) -> Bool {
  count == write_row.calls.count(call => call.result == true) and (count > 0) == (write_flag called)
}

// Returns the number of rows that were flagged.
pub fn write(shawl: Shawl, style: Style, add: fn([u8]) fails io.Error) -> Int {
  claim if succeeds { is_credited(shawl.designer) }

  // Each section is written in turn, and is handed the stitches that the last row left.
  claim if succeeds { write_section.calls.size == shawl.sections.size }
  claim before write_section(section, whole, _, handed, _) {
    identical(whole, shawl)
      and shawl.sections.get(write_section.calls.size) == section
      and handed.count == left_by_last_row(else_count: none)
  }

  // Every flagged row is counted, so the last line can't call a shawl sound if it has a flag.
  claim if succeeds { is_flag_count(result) }

  claim if succeeds {
    last write_line(line, _) returned _ and (line == "Every row adds up.") == (result == 0)
  }

  write_line(shawl.title, add)
  write_line("Designed by {shawl.designer}", add)
  write_line("Edition {shawl.edition}, size {shawl.size}", add)
  write_line("Each row ends with [stitches used → stitches created].", add)

  var needles = Needles(none), flagged = 0
  for section in shawl.sections {
    // Without this the proof depends on a lucky search.
    invariant is_flag_count(flagged)

    flagged += write_section(section, shawl, style, edit needles, add)
  }

  write_line("", add)
  if flagged == 0 {
    write_line("Every row adds up.", add)
  } else {
    write_line("Check the {flagged.with_noun("row", "rows")} flagged with !! before you knit.", add)
  }

  flagged
}

fn write_section(
  section: Section,
  shawl: Shawl,
  style: Style,
  edit needles: Needles,
  add: fn([u8]) fails io.Error,
) -> Int {
  claim if succeeds { is_credited(section.motif.designer) }

  // Every pass has all of the motif's rows, in order and with their corrections.
  claim if succeeds {
    write_row.calls.size == section.plan.passes * section.motif.rows.size
  }

  claim before write_row(row, _, _, _) {
    last read_rows(
      section.motif.rows, shawl.edition, section.corrections, shawl.symbols,
    ) returned rows and row == rows[write_row.calls.size % rows.size]
  }

  // Each row is judged by what the row before it left, in this pass or the last.
  spec first = first_count(section.plan.start, old needles.count)
  claim before write_row(row, verdicts, _, _) {
    available = left_by_last_row(else_count: first)
    every at, version in row.versions { verdicts.get(at) == judge(version.reading, available) }
  }

  claim if succeeds {
    write_row called and needles.count == left_by_last_row(else_count: none)
  }

  // The knitter never runs out of stitches, or has some left over, in a row that has no flag.
  claim before write_row(_, verdicts, _, _) {
    if verdicts is [:adds_up(work)] {
      left_by_last_row(else_count: first) == work.tally.uses
        and left_by(verdicts) == work.tally.creates
    }
  }

  claim if succeeds { is_flag_count(result) }

  motif = section.motif
  write_line("", add)
  write_line("{section.part.title}: {motif.name}, designed by {motif.designer}", add)

  rows = read_rows(motif.rows, shawl.edition, section.corrections, shawl.symbols)
  for correction in section.corrections {
    if correction.is_approved_for(shawl.edition) { write_line(fate_of(correction, rows), add) }
  }

  match section.plan.start {
    :cast_on(count) => {
      needles = Needles(count)
      write_line("Cast on {stitch_count(count)}.", add)
    }
    :pick_up(count) => {
      needles = Needles(count)
      write_line("Pick up {stitch_count(count)}.", add)
    }
    :carry_on => write_line("Carry on with the stitches on the needles.", add)
  }

  passes = section.plan.passes
  var flagged = 0
  for pass in 1..=passes {
    // The passes so far were whole, and their stitches are carried on.
    invariant write_row.calls.size == (pass - 1) * rows.size
    invariant needles.count == left_by_last_row(else_count: first)

    if passes > 1 { write_line("Pass {pass} of {passes}", add) }
    for at, row in rows {
      // This pass has had each row so far, and carries on their stitches and flags.
      invariant write_row.calls.size == (pass - 1) * rows.size + at
      invariant needles.count == left_by_last_row(else_count: first)
      invariant is_flag_count(flagged)

      verdicts = needles.work_row(row.versions.map(version => version.reading))
      if write_row(row, verdicts, style, add) { flagged += 1 }
    }
  }

  flagged
}

fn read_rows(
  texts: [Text],
  edition: Text,
  corrections: [Correction],
  symbols: Symbols,
) -> List<Row> {
  claim result.size == texts.size
  claim every index, row in result {
    row == Row(
      Published { edition, number: index + 1, tokens: notation.split(texts[index]) },
      corrections,
      symbols,
    )
  }

  var rows = List<Row>()
  for index, text in texts {
    published = Published { edition, number: index + 1, tokens: notation.split(text) }
    rows.push(Row(published, corrections, symbols))
  }

  rows
}

// A motif's row, corrected and read once for all of its passes. In a conflict it has a version for
// each of the ruling's proposals, and otherwise it has just one.
type Row { number: Int, ruling: Ruling, versions: List<Version> }
  claim if @ruling.outcome is :conflict {
    @versions.size == @ruling.proposals.size
      and @versions.size > 1
      and every at, version in @versions { version.tokens == @ruling.proposals[at].tokens }
  } else {
    @versions.size == 1 and @versions[0].tokens == @ruling.tokens
  }

fn Row.new(published: Published, corrections: [Correction], symbols: Symbols) -> Row {
  claim result.number == published.number
  claim result.ruling == errata.rule_on(published, corrections)
  claim every version in result.versions { version == Version(version.tokens, symbols) }

  ruling = errata.rule_on(published, corrections)
  versions: List<Version> = match ruling.outcome {
    :as_published | :corrected => [Version(ruling.tokens, symbols)]
    :conflict => ruling.proposals.map(proposal => Version(proposal.tokens, symbols))
  }

  Row { number: published.number, ruling, versions }
}

// `steps` is none if the tokens can't be read.
type Version { tokens: Tokens, steps: stitches.Row?, reading: Reading }

fn Version.new(take tokens: Tokens, symbols: Symbols) -> Version {
  // What's counted, and what --expand writes out, are both read from this version's own tokens.
  claim result.tokens == old tokens
  claim if stitches.read(old tokens, symbols) returns steps and steps.shape() returns shape {
    result.steps == steps and result.reading == :readable(shape)
  } else {
    result.steps is none and result.reading is :unreadable(_)
  }

  {
    steps = stitches.read(tokens, symbols)
    Version { tokens, steps, reading: :readable(steps.shape()) }
  } catch problem {
    Version { tokens, steps: none, reading: :unreadable(problem) }
  }
}

// Credits an approved correction's author, and says what became of it.
fn fate_of(correction: Correction, rows: [Row]) -> Text {
  number = correction.row
  credit = "Correction {correction.id} by {correction.author}"
  if not 1 <= number <= rows.size { return "{credit} isn't applied: there's no row {number}." }

  ruling = rows[number - 1].ruling
  if not ruling.proposals.any(proposal => proposal.correction == correction) {
    "{credit} isn't applied: row {number} doesn't have \"{correction.original}\"."
  } else if ruling.outcome is :conflict {
    "{credit} isn't applied: see the conflict at row {number}."
  } else {
    change = "\"{correction.original}\" becomes \"{correction.replacement}\""
    "{credit} is applied to row {number}: {change}."
  }
}

// Returns whether the row was flagged.
fn write_row(row: Row, verdicts: [Verdict], style: Style, add: fn([u8]) fails io.Error) -> Bool {
  proved require verdicts.size == row.versions.size

  // A row has no flag exactly when it has one version, and that adds up.
  claim if succeeds {
    result == (write_flag called) and result == (verdicts is not [:adds_up(_)])
  }

  // Every version is written once, in order, with its own verdict and under its own name.
  claim if succeeds { write_version.calls.size == row.versions.size }
  claim before write_version(_, label, version, verdict, _, _) {
    at = write_version.calls.size
    at < row.versions.size
      and version == row.versions[at]
      and verdict == verdicts[at]
      and if row.ruling.outcome is :conflict {
        label == label_for(row.ruling.proposals[at].correction)
      }
  }

  match row.ruling.outcome {
    :as_published =>
      write_version("  ", "Row {row.number}", row.versions[0], verdicts[0], style, add)
    :corrected =>
      write_version("  ", "Row {row.number}, corrected", row.versions[0], verdicts[0], style, add)
    :conflict => {
      write_line("  Row {row.number}, as published: {notation.join(row.ruling.tokens)}", add)
      write_flag("  ", "Conflict: it can be corrected in different ways, and none is chosen.", add)
      for at, proposal in row.ruling.proposals {
        label = label_for(proposal.correction)
        write_version("       ", label, row.versions[at], verdicts[at], style, add)
      }
    }
  }

  row.ruling.outcome is :conflict or verdicts[0] is not :adds_up(_)
}

fn label_for(correction: Correction) -> Text { "With {correction.id} by {correction.author}" }

fn write_version(
  indent: Str,
  label: Str,
  version: Version,
  verdict: Verdict,
  style: Style,
  add: fn([u8]) fails io.Error,
) {
  claim if succeeds { (write_flag called) == (verdict is not :adds_up(_)) }

  write_text("{indent}{label}: ", add)
  work = verdict.work()
  if style is :expanded and work is some(known) and version.steps is some(steps) {
    var separator: Str = ""
    steps.expand(known.repeats else 1, word => {
      add(separator)
      write_text(word, add)
      separator = ", "
    })
  } else {
    write_text(notation.join(version.tokens, work?.repeats), add)
  }

  counts = if work is some(known) { "{known.tally.uses} → {known.tally.creates}" } else { "?" }
  write_line("  [{counts}]", add)
  if flag_for(verdict) is some(flag) { write_flag(indent, flag, add) }
}

// Every flag is written here, so that claims can tell whether there was one.
fn write_flag(indent: Str, flag: Str, add: fn([u8]) fails io.Error) {
  claim if succeeds {
    any write_line(line, _) returned _ { line.ends_with("!! {flag}") }
  }

  write_line("{indent}  !! {flag}", add)
}

fn flag_for(verdict: Verdict) -> Text? {
  match verdict {
    :adds_up(_) => none
    :miscount(available, work) =>
      "Doesn't add up: it uses {stitch_count(work.tally.uses)}, with {available} on the needles."
    :unchecked(_) => "Not checked: the count is unknown after the row before."
    :uncountable(problem) => "Can't be counted: {problem.reason()}."
  }
}

fn stitch_count(count: Int) -> Text { count.with_noun("stitch", "stitches") }

// Other people's text mustn't be able to forge a row or hide a flag.
fn write_text(text: Str, add: fn([u8]) fails io.Error) { add(printf.replace_control_chars(text)) }

fn write_line(text: Str, add: fn([u8]) fails io.Error) {
  write_text(text, add)
  add("\n")
}
