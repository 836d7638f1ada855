// Works through a shawl and writes it out for the knitter. Rows are written as they're checked, so
// memory doesn't grow with the shawl's length.
import io
import printf
import ./needles { Needles, Reading, Verdict }
import ./notation { Tokens }
import ./shawl { Section, Shawl }
import ./stitches { Symbols }

// Returns the number of rows that were flagged.
pub fn write(shawl: Shawl, add: fn([u8]) fails io.Error) -> Int {
  write_line(shawl.title, add)
  write_line("Designed by {shawl.designer}", add)
  write_line("Edition {shawl.edition}, size {shawl.size}", add)
  write_line("Each row ends with [stitches used → stitches created].", add)

  var needles = Needles(none), flagged = 0
  for section in shawl.sections { flagged += write_section(section, shawl, edit needles, add) }

  write_line("", add)
  if flagged == 0 {
    write_line("Every row adds up.", add)
  } else {
    write_line("Check the {flagged.with_noun("row", "rows")} flagged with !! before you knit.", add)
  }

  flagged
}

fn write_section(
  section: Section,
  shawl: Shawl,
  edit needles: Needles,
  add: fn([u8]) fails io.Error,
) -> Int {
  motif = section.motif
  write_line("", add)
  write_line("{section.part.title}: {motif.name}, designed by {motif.designer}", add)
  match section.plan.start {
    :cast_on(count) => {
      needles = Needles(count)
      write_line("Cast on {stitch_count(count)}.", add)
    }
    :pick_up(count) => {
      needles = Needles(count)
      write_line("Pick up {stitch_count(count)}.", add)
    }
    :carry_on => write_line("Carry on with the stitches on the needles.", add)
  }

  rows = motif.rows.map(text => Version(notation.split(text), shawl.symbols))
  passes = section.plan.passes
  var flagged = 0
  for pass in 1..=passes {
    if passes > 1 { write_line("Pass {pass} of {passes}", add) }
    for index, row in rows {
      verdict = needles.work_row([row.reading])[0]
      write_version("  Row {index + 1}: ", row, verdict, add)
      if verdict is not :adds_up(_) { flagged += 1 }
    }
  }

  flagged
}

// One wording of a row, read once for all of the motif's passes.
type Version { tokens: Tokens, reading: Reading }

fn Version.new(take tokens: Tokens, symbols: Symbols) -> Version {
  shape = stitches.read(tokens, symbols).shape() catch problem {
    return Version { tokens, reading: :unreadable(problem) }
  }

  Version { tokens, reading: :readable(shape) }
}

fn write_version(label: Str, version: Version, verdict: Verdict, add: fn([u8]) fails io.Error) {
  work = verdict.work()
  counts = if work is some(known) { "{known.tally.uses} → {known.tally.creates}" } else { "?" }
  write_line("{label}{notation.join(version.tokens, work?.repeats)}  [{counts}]", add)
  if flag_for(verdict) is some(flag) { write_line("    !! {flag}", add) }
}

fn flag_for(verdict: Verdict) -> Text? {
  match verdict {
    :adds_up(_) => none
    :miscount(available, work) =>
      "Doesn't add up: it uses {stitch_count(work.tally.uses)}, with {available} on the needles."
    :unchecked(_) => "Not checked: the count is unknown after the row before."
    :uncountable(problem) => "Can't be counted: {problem.reason()}."
  }
}

fn stitch_count(count: Int) -> Text { count.with_noun("stitch", "stitches") }

// Lines hold other people's text, which mustn't be able to forge a row or hide a flag.
fn write_line(text: Str, add: fn([u8]) fails io.Error) {
  add(printf.replace_control_chars(text))
  add("\n")
}
