// These tests run the real main against fake servers, on a simulated network and clock.
import json
import random
import server/scenarios {
  CommandResult, FakeResponse, PeerRequest, Peers, peer_address, run_command, set_peer,
}
import ./model { Piece }

with scenarios

// ## The fake servers

// Each file is named by its server and its path. Calls for the border's errata get the `mishaps`
// first, one each.
shared type Servers { files: Map<Text, Text>, mishaps: List<FakeResponse> = [] }

Servers is Peers {
  fn respond(edit self, request: PeerRequest) -> FakeResponse {
    expect request.route[0] == "GET"
    if request.route == ["GET", "corrections", "ridge.json"] and @mishaps.pop() is some(mishap) {
      return mishap
    }

    body = @files.get("{request.peer}/{request.route[1..].join("/")}")
      else return FakeResponse { status: 404 }
    FakeResponse { body }
  }
}

fn Servers.put(edit self, name: Str, body: Str) { @files[name] = body }

fn Servers.remove(edit self, name: Str) { _ = @files.swap_remove(name) }

fn Servers.add_mishap(edit self, take mishap: FakeResponse) { @mishaps.push(mishap) }

const symbols = `
  {"k": {"uses": 1, "creates": 1}, "p": {"uses": 1, "creates": 1},
  "yo": {"uses": 0, "creates": 1}, "k2tog": {"uses": 2, "creates": 1}}
  `

const pattern = `
  {"title": "Swallow", "designer": "Aino",
  "motifs": {"center": "leaf", "border": "ridge", "edging": "peaks"},
  "sizes": {
    "small": {"center": {"start": {"cast_on": 6}, "passes": 2},
      "border": {"start": "carry_on", "passes": 1},
      "edging": {"start": {"pick_up": 4}, "passes": 1}},
    "odd": {"center": {"start": {"cast_on": 7}, "passes": 1},
      "border": {"start": "carry_on", "passes": 1},
      "edging": {"start": {"pick_up": 4}, "passes": 1}}}}
  `

fn motif(name: Str, designer: Str, rows: List<Text>) -> Text {
  json.encode(shawl.Motif { name, designer, rows })
}

fn guild_files() -> Map<Text, Text> {
  Map.of_pairs([
    ("patterns/symbols.json", symbols),
    ("patterns/patterns/pääsuke/1998.json", pattern),
    ("patterns/motifs/leaf/1998.json", motif("Leaf", "Leili", ["k, *yo, k2tog*, k", "*p*"])),
    ("patterns/motifs/ridge/1998.json", motif("Ridge", "Salme", ["k6"])),
    ("patterns/motifs/peaks/1998.json", motif("Peaks", "Linda", ["(k2, yo) x2"])),
    ("errata/corrections/leaf.json", "[]"),
    ("errata/corrections/ridge.json", "[]"),
    ("errata/corrections/peaks.json", "[]"),
  ])
}

with Peers = Servers { files: guild_files() }

fn with_servers(scene: fn()) {
  variables: [Str] = [
    "LACE_PATTERNS_URL={peer_address("patterns")}",
    "LACE_ERRATA_URL={peer_address("errata")}",
  ]
  scenarios.run(main, autostart: false, settings: variables, scene)
}

// The symbol uses one stitch and creates one.
fn add_symbol(symbol: Str) {
  entry = json.quote(symbol) + `: {"uses": 1, "creates": 1}, `
  Peers.put("patterns/symbols.json", symbols.replace(`"k":`, entry + `"k":`))
}

fn set_border(rows: List<Text>) {
  Peers.put("patterns/motifs/ridge/1998.json", motif("Ridge", "Salme", rows))
}

// An approved correction to the first row of the 1998 edition.
fn fix(id: Str, original: Str, replacement: Str) -> Text {
  `{"author": "Mari", "status": "approved", "edition": "1998", "row": 1, `
    + "\"id\": {json.quote(id)}, \"original\": {json.quote(original)}, "
    + "\"replacement\": {json.quote(replacement)}\}"
}

fn set_border_errata(corrections: [Text]) {
  Peers.put("errata/corrections/ridge.json", "[{corrections.join(", ")}]")
}

// The small shawl's motifs, each with some stitches from its first row and others of the same
// count.
table Linked | file: Str | title: Str | designer: Str | quote: Str  | same_count: Str {
  center     | "leaf"    | "Leaf"     | "Leili"       | "yo, k2tog" | "k2tog, yo"
  border     | "ridge"   | "Ridge"    | "Salme"       | "k6"        | "p6"
  edging     | "peaks"   | "Peaks"    | "Linda"       | "k2"        | "p2"
}

fn expect_refusal(arguments: Str, exit_code: Int, message: Str) {
  run = run_command(arguments)
  expect run.stderr.contains(message)
  expect run.exit_code == exit_code and run.stdout == ""
}

// ## Printing and checking

const small_shawl = """
  Swallow
  Designed by Aino
  Edition 1998, size small
  Each row ends with [stitches used → stitches created].

  Center: Leaf, designed by Leili
  Cast on 6 stitches.
  Pass 1 of 2
    Row 1: k, *yo, k2tog* x2, k  [6 → 6]
    Row 2: *p* x6  [6 → 6]
  Pass 2 of 2
    Row 1: k, *yo, k2tog* x2, k  [6 → 6]
    Row 2: *p* x6  [6 → 6]

  Border: Ridge, designed by Salme
  Carry on with the stitches on the needles.
    Row 1: k6  [6 → 6]

  Edging: Peaks, designed by Linda
  Pick up 4 stitches.
    Row 1: (k2, yo) x2  [4 → 6]

  Every row adds up.

  """

test "a sound pattern is printed with its counts and its designers" {
  with_servers(() => {
    expect run_command("pääsuke 1998 small") == CommandResult { stdout: small_shawl }
  })
}

test "miscounts are flagged, within a section and from one to the next" {
  with_servers(() => {
    run = run_command("pääsuke 1998 odd")
    expect run.exit_code == 1
    flag = "    !! Doesn't add up: it uses 6 stitches, with 7 on the needles.\n"
    expect run.stdout.contains("  Row 1: k, *yo, k2tog* x2, k  [6 → 6]\n{flag}")
    expect run.stdout.contains("  Row 1: k6  [6 → 6]\n{flag}")
    expect run.stdout.ends_with("Check the 2 rows flagged with !! before you knit.\n")
  })
}

test "a pass is checked against the pass before it" {
  with_servers(() => {
    Peers.put("patterns/motifs/leaf/1998.json", motif("Leaf", "Leili", ["k6, yo"]))
    expect run_command("pääsuke 1998 small").stdout
      .contains("[6 → 7]\nPass 2 of 2\n  Row 1: k6, yo  [6 → 7]\n    !! Doesn't add up")
  })
}

test "an unknown symbol is flagged, and so is the row that depends on it" {
  with_servers(() => {
    set_border(["k4, k2tgo", "*p*"])
    run = run_command("pääsuke 1998 small")
    expect run.exit_code == 1
    expect run.stdout.contains("""
        Row 1: k4, k2tgo  [?]
          !! Can't be counted: "k2tgo" isn't in the symbol table.
        Row 2: *p*  [?]
          !! Not checked: the count is unknown after the row before.
      """)
  })
}

test "a row that's flagged only in a later pass is counted" {
  with_servers(() => {
    Peers.put("patterns/motifs/leaf/1998.json", motif("Leaf", "Leili", ["k6, yo"]))
    set_border(["*p*"])
    run = run_command("pääsuke 1998 small")
    expect run.exit_code == 1 and run.stdout.count("  !! ") == 1
    expect run.stdout.ends_with("Check the 1 row flagged with !! before you knit.\n")
  })
}

test "each kind of flag is counted, in every pass and section" {
  with_servers(() => {
    // The first row can't be counted, the next two aren't checked, and the last is a miscount.
    linked = each(Linked.all)
    rows: List<Text> = ["oops", "*p*", "k5", "k4, yo2"]
    Peers.put("patterns/motifs/{linked.file}/1998.json", motif(linked.title, linked.designer, rows))
    flagged = if linked is :center { 8 } else { 4 }

    run = run_command("pääsuke 1998 small")
    expect run.exit_code == 1 and run.stdout.count("  !! ") == flagged
    expect run.stdout.ends_with("Check the {flagged} rows flagged with !! before you knit.\n")
  })
}

test "--expand writes out the repeats of each row that can be counted" {
  with_servers(() => {
    written_out = small_shawl
      .replace("*yo, k2tog* x2", "yo, k2tog, yo, k2tog")
      .replace("*p* x6", "p, p, p, p, p, p")
      .replace("(k2, yo) x2", "k2, yo, k2, yo")
    expect run_command("--expand pääsuke 1998 small") == CommandResult { stdout: written_out }

    set_border(["(oops) x2", "*p*"])
    output = run_command("--expand pääsuke 1998 small").stdout
    expect output.contains("Row 1: (oops) x2  [?]") and output.contains("Row 2: *p*  [?]")
  })
}

// ## Corrections

test "a correction mends its row, and its author is credited" {
  with_servers(() => {
    set_border(["k2, yo, k3"])
    set_border_errata([fix("E1", "k3", "k2tog, k2")])
    run = run_command("pääsuke 1998 small")
    expect run.exit_code == 0
    expect run.stdout.contains("""
      Border: Ridge, designed by Salme
      Correction E1 by Mari is applied to row 1: "k3" becomes "k2tog, k2".
      Carry on with the stitches on the needles.
        Row 1, corrected: k2, yo, k2tog, k2  [6 → 6]

      """)
  })
}

test "each motif gets its own corrections, and no other's" {
  with_servers(() => {
    linked = each(Linked.all)
    fixes = Linked.all.map(other => fix(other.name, other.quote, other.same_count))
    Peers.put("errata/corrections/{linked.file}.json", "[{fixes.join(", ")}]")

    run = run_command("pääsuke 1998 small")
    expect run.exit_code == 0
    for other in Linked.all {
      section = run.stdout.split_text("\n\n").get(Int(other) + 1) else panic("a section is missing")
      expect section.count("Correction ") == if other == linked { 3 } else { 0 }
      expect section.contains("Correction {other.name} by Mari is applied") == (other == linked)
      expect section.contains("Row 1, corrected: ") == (other == linked)
      expect section.contains(other.same_count) == (other == linked)
    }
  })
}

test "a corrected row is checked like any other" {
  with_servers(() => {
    set_border_errata([fix("E1", "k6", "k5")])
    run = run_command("pääsuke 1998 small")
    expect run.exit_code == 1
    expect run.stdout.contains("Row 1, corrected: k5  [5 → 5]\n    !! Doesn't add up")
  })
}

test "corrections for another edition, or without approval, leave no trace" {
  with_servers(() => {
    good = fix("E1", "k6", "p6")
    set_border_errata([good.replace("1998", "2011"), good.replace("approved", "pending")])
    expect run_command("pääsuke 1998 small") == CommandResult { stdout: small_shawl }
  })
}

test "another edition gets its own rows and its own corrections" {
  with_servers(() => {
    for name, body in guild_files() { Peers.put(name.replace("1998", "2011"), body) }
    Peers.put("patterns/motifs/ridge/2011.json", motif("Ridge", "Salme", ["k6, yo"]))
    set_border_errata([fix("E1", "k6", "p6"), fix("E2", "k6", "k3, p3").replace("1998", "2011")])
    expect run_command("pääsuke 1998 small").stdout.contains("Row 1, corrected: p6  [")
    expect run_command("pääsuke 2011 small").stdout.contains("Row 1, corrected: k3, p3, yo  [")
  })
}

test "a correction isn't called applied because another with its id was" {
  with_servers(() => {
    set_border_errata([fix("E1", "k6", "p6"), fix("E1", "k5", "p5")])
    expect run_command("pääsuke 1998 small").stdout.contains("""
      Correction E1 by Mari is applied to row 1: "k6" becomes "p6".
      Correction E1 by Mari isn't applied: row 1 doesn't have "k5".
      """)
  })
}

test "an approved correction that doesn't fit is mentioned, and changes nothing" {
  with_servers(() => {
    row = each(0, 2, Int.min_value())
    set_border_errata([
      fix("E1", "k5", "p6"),
      fix("E2", "k6", "p6").replace(`"row": 1`, `"row": ` + "{row}"),
    ])
    notes = """
      Correction E1 by Mari isn't applied: row 1 doesn't have "k5".
      Correction E2 by Mari isn't applied: there's no row {row}.
      """
    expect run_command("pääsuke 1998 small")
      == CommandResult { stdout: small_shawl.replace("Carry on", "{notes}\nCarry on") }
  })
}

test "a quote of the end of a repeat isn't applied to the stitches before its start" {
  with_servers(() => {
    set_border(["k2, *yo, k2tog*"])
    set_border_errata([fix("E1", "k2*", "p2*")])
    expect run_command("pääsuke 1998 small").stdout.contains("""
      Correction E1 by Mari isn't applied: row 1 doesn't have "k2*".
      Carry on with the stitches on the needles.
        Row 1: k2, *yo, k2tog* x2  [6 → 6]
      """)
  })
}

test "a quote of the end of a repeat is applied there, and is printed as it was written" {
  with_servers(() => {
    set_border(["k, *yo, k*, k"])
    set_border_errata([fix("E1", "k*", "k2tog*")])
    expect run_command("pääsuke 1998 small").stdout.contains("""
      Correction E1 by Mari is applied to row 1: "k*" becomes "k2tog*".
      Carry on with the stitches on the needles.
        Row 1, corrected: k, *yo, k2tog* x2, k  [6 → 6]
      """)
  })
}

test "a row that has lost its first star is printed with the other where it was" {
  with_servers(() => {
    set_border(["k, yo, k2tog*, k"])
    expect run_command("pääsuke 1998 small").stdout.contains("Row 1: k, yo, k2tog*, k  [?]")
  })
}

test "a correction that was pasted with a no-break space is applied" {
  with_servers(() => {
    set_border(["k3, p3"])
    set_border_errata([fix("E1", "k3,\u{a0}p3", "p3,\u{a0}k3")])
    run = run_command("pääsuke 1998 small")
    expect run.exit_code == 0 and run.stdout.contains("Row 1, corrected: p3, k3  [6 → 6]")
  })
}

test "a correction isn't lost because its edition's ä was typed as two characters" {
  with_servers(() => {
    for name, body in guild_files() { Peers.put(name.replace("1998", "Pärnu"), body) }
    set_border_errata([fix("E1", "k6", "p6").replace("1998", "Pa\u{308}rnu")])
    expect run_command("pääsuke Pärnu small").stdout.contains("Row 1, corrected: p6  [")
  })
}

// Other ways to type a text, which a reader can't tell from the usual one.
fn lookalikes(text: Str) -> List<Text> {
  var found: List<Text> = [text.replace("õ", "o\u{303}"), "{text} "]
  for space in ["  ", "\u{a0}", "\u{2009}", "\u{202f}"] { found.push(text.replace(" ", space)) }
  for hidden in ["\u{ad}", "\u{200b}", "\u{feff}"] {
    found.push(text.replace("õ", "õ{hidden}").replace("*", "{hidden}*{hidden}"))
  }

  found
}

test "texts that look the same give the same pattern, whichever of them is retyped" {
  with_servers(() => {
    usual: List<Text> = ["õs 2", "k, *õs 2, k*, k", "k, *õs 2", "p, *õs 2", "Võru 1998"]
    retyped = each(0..usual.size)
    for lookalike in lookalikes(usual[retyped]) {
      var texts = copy usual
      texts[retyped] = lookalike
      [symbol, row, original, replacement, edition] = texts else panic("there are five texts")

      for name, body in guild_files() { Peers.put(name.replace("1998", "Võru 1998"), body) }
      add_symbol(symbol)
      Peers.put("patterns/motifs/ridge/Võru 1998.json", motif("Ridge", "Salme", [row]))
      set_border_errata([fix("E1", original, replacement).replace("1998", edition)])

      expect run_command("pääsuke 'Võru 1998' small").stdout.contains("""
        Correction E1 by Mari is applied to row 1: "k, *õs 2" becomes "p, *õs 2".
        Carry on with the stitches on the needles.
          Row 1, corrected: p, *õs 2, k* x2, k  [6 → 6]
        """)
    }
  })
}

test "conflicting corrections are shown together, even if only one of them adds up" {
  with_servers(() => {
    set_border(["k5", "*p*"])
    set_border_errata([fix("E1", "k5", "k6"), fix("E2", "k5", "k7")])
    run = run_command("pääsuke 1998 small")
    expect run.exit_code == 1
    expect run.stdout.contains("""
      Correction E1 by Mari isn't applied: see the conflict at row 1.
      Correction E2 by Mari isn't applied: see the conflict at row 1.
      Carry on with the stitches on the needles.
        Row 1, as published: k5
          !! Conflict: it can be corrected in different ways, and none is chosen.
             With E1 by Mari: k6  [6 → 6]
             With E2 by Mari: k7  [7 → 7]
               !! Doesn't add up: it uses 7 stitches, with 6 on the needles.
        Row 2: *p*  [?]
          !! Not checked: the count is unknown after the row before.
      """)
  })
}

test "a conflict is flagged even if every version adds up" {
  with_servers(() => {
    set_border(["k6", "*p*"])
    set_border_errata([fix("E1", "k6", "p6"), fix("E2", "k6", "k3, p3")])
    run = run_command("pääsuke 1998 small")
    expect run.exit_code == 1
    expect run.stdout.contains("k3, p3  [6 → 6]\n  Row 2: *p* x6  [6 → 6]\n\n")
    expect run.stdout.ends_with("Check the 1 row flagged with !! before you knit.\n")
  })
}

test "every version of a conflict is shown under its own name, with or without --expand" {
  with_servers(() => {
    set_border_errata([
      fix("E1", "k6", "*k2, p*"),
      fix("E2", "k6", "(p, k) x3").replace("Mari", "Kadri"),
      fix("E3", "k6", "(k2tog) x2").replace("Mari", "Tiiu"),
      fix("E4", "k6", "(oops) x2").replace("Mari", "Anu"),
    ])
    conflict = """
        Row 1, as published: k6
          !! Conflict: it can be corrected in different ways, and none is chosen.
             With E1 by Mari: *k2, p* x2  [6 → 6]
             With E2 by Kadri: (p, k) x3  [6 → 6]
             With E3 by Tiiu: (k2tog) x2  [4 → 2]
               !! Doesn't add up: it uses 4 stitches, with 6 on the needles.
             With E4 by Anu: (oops) x2  [?]
               !! Can't be counted: "oops" isn't in the symbol table.

      Edging
      """
    expect run_command("pääsuke 1998 small").stdout.contains(conflict)

    written_out = conflict
      .replace("*k2, p* x2", "k2, p, k2, p")
      .replace("(p, k) x3", "p, k, p, k, p, k")
      .replace("(k2tog) x2", "k2tog, k2tog")
    expect run_command("--expand pääsuke 1998 small").stdout.contains(written_out)
  })
}

test "a member's text can't forge a row or steer the terminal" {
  with_servers(() => {
    set_border_errata([fix("E1\n  Row 9: k{Char(27)}[8m", "k6", "p6")])
    output = run_command("pääsuke 1998 small").stdout
    expect output.contains("Row 9") and not output.contains("\n  Row 9") and not output.has(27)
  })
}

test "no text from either server can steer the terminal" {
  with_servers(() => {
    set_border(["k6", "oops"])
    set_border_errata([fix("E1", "k6", "*p*"), fix("E2", "k6", "p6"), fix("E3", "absent", "p")])
    arguments = each("", "--expand ") + "pääsuke 1998 small"
    plain = run_command(arguments).stdout

    word = each("Swallow", "Aino", "Ridge", "Salme", "k2tog", "oops", "absent", "E1", "Mari")
    for name, body in copy Peers.files { Peers.put(name, body.replace(word, word + `\u001b`)) }
    expect plain.contains(word)
    expect run_command(arguments).stdout == plain.replace(word, "{word}\u{fffd}")
  })
}

// ## Against the model

// Most rows are a starred repeat and little else, so that long runs of them add up.
fn random_row(edit rng: random.Rng) -> model.Row {
  if rng.below(3) == 0 { return [:purl_across] }

  var row = model.Row()
  for _ in 0..=rng.below(3) { row.push(Piece.all[rng.below(Piece.all.size)]) }
  row
}

// Most corrections fit, and a motif has few rows, so that they often meet.
fn random_erratum(edit rng: random.Rng, id: Str, rows: [model.Row]) -> model.Erratum {
  index = rng.below(rows.size)
  start = rng.below(rows[index].size)
  var erratum = model.Erratum {
    id,
    status: "approved",
    edition: "1998",
    row: index + 1,
    original: rows[index][start..].first_items(1 + rng.below(2)),
    replacement: random_row(edit rng).first_items(rng.below(4)),
  }

  match rng.below(12) {
    0 => erratum.status = ["pending", "rejected", "withdrawn"][rng.below(3)]
    1 => erratum.edition = "2011"
    2 => erratum.row = rng.below(5)
    3 => erratum.original = random_row(edit rng).first_items(rng.below(3))
    else => {}
  }

  erratum
}

fn random_section(edit rng: random.Rng, part: Str) -> model.Section {
  var rows = List<model.Row>(), errata = List<model.Erratum>()
  for _ in 0..=rng.below(3) { rows.push(random_row(edit rng)) }
  for number in 0..rng.below(3) * rng.below(4) {
    errata.push(random_erratum(edit rng, "{part}{number}", rows))
  }

  start: model.Start = match rng.below(if part == "Center" { 2 } else { 5 }) {
    0 => :cast_on(rng.below(16))
    1 => :pick_up(rng.below(16))
    else => :carry_on
  }

  model.Section { part, start, passes: 1 + rng.below(3), rows, errata }
}

fn erratum_json(erratum: model.Erratum) -> Text {
  fix(erratum.id, model.text_of(erratum.original), model.text_of(erratum.replacement))
    .replace("Mari", "{erratum.id}'s author")
    .replace("approved", erratum.status)
    .replace("1998", erratum.edition)
    .replace(`"row": 1`, "\"row\": {erratum.row}")
}

// Each motif is named after its part.
fn publish(sections: [model.Section]) {
  var plans = List<Text>()
  for section in sections {
    part = section.part
    rows = section.rows.map(row => model.text_of(row))
    Peers.put("patterns/motifs/{part}/1998.json", motif("{part} motif", "{part} designer", rows))
    Peers.put("errata/corrections/{part}.json", "[{section.errata.map(erratum_json).join(", ")}]")

    start = match section.start {
      :cast_on(count) => "\{\"cast_on\": {count}\}"
      :pick_up(count) => "\{\"pick_up\": {count}\}"
      :carry_on => `"carry_on"`
    }

    plans.push("\"{part.lower_ascii()}\": \{\"start\": {start}, \"passes\": {section.passes}\}")
  }

  Peers.put(
    "patterns/patterns/shawl/1998.json",
    `{"title": "Shawl", "designer": "Aino", `
      + `"motifs": {"center": "Center", "border": "Border", "edging": "Edging"}, `
      + "\"sizes\": \{\"small\": \{{plans.join(", ")}\}\}\}",
  )
}

test "every line and the exit code are the model's, for random shawls and errata" (seed: u64) {
  with_servers(() => {
    var rng = random.new(seed)
    for _ in 0..5 {
      sections: List<model.Section> = [
        random_section(edit rng, "Center"),
        random_section(edit rng, "Border"),
        random_section(edit rng, "Edging"),
      ]
      publish(sections)
      for option in ["", "--expand "] {
        expected = model.printout(sections, is_expanded: option != "")
        expect run_command("{option}shawl 1998 small")
          == CommandResult { stdout: expected.text, exit_code: expected.exit_code }
      }
    }
  })
}

// ## Failures

test "a wrong name, edition, size or setting is the user's to mend" {
  with_servers(() => {
    expect_refusal("owl 1998 small", 2, `there's no pattern "owl" in edition 1998`)
    expect_refusal("pääsuke 2011 small", 2, `there's no pattern "pääsuke" in edition 2011`)
    expect_refusal("pääsuke 1998 huge", 2, `there's no size "huge". The sizes are: small, odd`)
    expect_refusal(".. 1998 small", 2, "there's no pattern")
    expect_refusal("pääsuke ../../symbols small", 2, "there's no pattern")
    expect_refusal("pääsuke 1998", 2, "SIZE")
    expect_refusal("LACE_PATTERNS_URL=nowhere pääsuke 1998 small", 2, "LACE_PATTERNS_URL")
    expect_refusal("LACE_ERRATA_URL=nowhere pääsuke 1998 small", 2, "LACE_ERRATA_URL")
    expect_refusal("LACE_ERRATA_URL= pääsuke 1998 small", 2, "LACE_ERRATA_URL isn't set")
  })
}

test "a broken link or a damaged file prints no pattern" {
  with_servers(() => {
    Peers.remove("patterns/motifs/peaks/1998.json")
    expect_refusal("pääsuke 1998 small", 3, `can't get the motif "peaks"`)

    (good, bad) = each(
      (`{"cast_on": 6}`, `"carry_on"`),
      (`{"cast_on": 6}`, `{"cast_on": -6}`),
      (`"passes": 2`, `"passes": 0`),
      (`"Aino"`, `" "`),
    )
    Peers.put("patterns/patterns/pääsuke/1998.json", pattern.replace(good, bad))
    expect_refusal("pääsuke 1998 small", 3, "can't get the pattern")
  })
}

test "neither of two symbols that look the same is silently chosen" {
  with_servers(() => {
    add_symbol(each("yo", "yo\u{a0}", "y\u{ad}o"))
    expect_refusal("pääsuke 1998 small", 3, "appears twice")
  })
}

test "a pattern server that fails prints no pattern" {
  with_servers(() => {
    set_peer("patterns", each(:down, :stall, :drop, :status(404), :status(503)))
    expect_refusal("pääsuke 1998 small", 3, "can't get the symbol table")
  })
}

test "no pattern is printed without its errata" {
  with_servers(() => {
    set_peer("errata", each(:down, :stall, :drop, :status(404), :status(503)))
    expect_refusal("pääsuke 1998 small", 3, "can't get the corrections")
  })
}

test "no pattern is printed if just one motif's errata are missing or aren't a whole list" {
  with_servers(() => {
    file = each(Linked.all).file
    body: Str? = each(none, "", "null", `{}`, "[", "[][]")
    match body {
      some(text) => Peers.put("errata/corrections/{file}.json", text)
      none => Peers.remove("errata/corrections/{file}.json")
    }

    expect_refusal("pääsuke 1998 small", 3, "can't get the corrections to \"{file}\"")
  })
}

test "a call is tried three times, for 10 seconds each" {
  with_servers(() => {
    // Were one of these taken for an answer, the correction would be lost.
    mishap =
      each(FakeResponse { status: 503, body: "[]" }, FakeResponse { delay_ms: 10_500, body: "[]" })
    set_border_errata([fix("E1", "k6", "p6")])
    for _ in 0..2 { Peers.add_mishap(mishap) }
    expect run_command("pääsuke 1998 small").stdout.contains("Row 1, corrected: p6")

    for _ in 0..3 { Peers.add_mishap(mishap) }
    expect_refusal("pääsuke 1998 small", 3, `can't get the corrections to "ridge"`)

    Peers.add_mishap(FakeResponse { delay_ms: 9500, body: "[]" })
    expect run_command("pääsuke 1998 small") == CommandResult { stdout: small_shawl }
  })
}

test "a redirect to another motif's errata isn't followed" {
  with_servers(() => {
    headers: List<(Text, Text)> = [("location", "/corrections/leaf.json")]
    Peers.add_mishap(FakeResponse { status: each(301, 302, 307), headers, body: "[]" })
    expect_refusal("pääsuke 1998 small", 3, `can't get the corrections to "ridge"`)
  })
}

test "a correction that lacks a field isn't given a default" {
  with_servers(() => {
    field = each("id", "author", "status", "edition", "row", "original", "replacement")
    set_border_errata([fix("E1", "k6", "p6").replace("\"{field}\":", `"other":`)])
    expect_refusal("pääsuke 1998 small", 3, "[0].{field}")
  })
}

test "a damaged correction isn't skipped" {
  with_servers(() => {
    (good, bad) = each(("approved", "aproved"), (`"edition": "1998", `, ""), ("}", ""))
    set_border_errata([fix("E1", "k6", "p6").replace(good, bad)])
    expect_refusal("pääsuke 1998 small", 3, `can't get the corrections to "ridge"`)
  })
}

test "whatever fails, the knitter gets the whole corrected pattern or is told" {
  with_servers(() => {
    set_border_errata([fix("E1", "k6", "p6")])
    whole = run_command("pääsuke 1998 small")
    expect whole.stdout.contains("Row 1, corrected: p6")

    set_peer(each("patterns", "errata"), :flaky(20))
    run = simulate(() => run_command("pääsuke 1998 small"))
    match run.exit_code {
      3 => expect run.stdout == ""
      // The simulation can also break standard output, after both servers have answered.
      101 => expect run.stderr.contains("output is incomplete")
        and whole.stdout.starts_with(run.stdout)
      // It can end the command with SIGKILL or SIGTERM, too.
      137 | 143 => expect whole.stdout.starts_with(run.stdout)
      else => expect run == whole
    }
  })
}
