// lace [--expand] PATTERN EDITION SIZE
//
// Fetches a shawl pattern and its errata, checks its stitch counts and prints it.
import cli
import client
import error
import io
import settings
import system
import tasks
import web
import ./errata_server { ErrataServer }
import ./pattern_server { Pattern, PatternServer }
import ./report
import ./shawl { Name, Part, Section, Shawl }

// Prints a shawl pattern with its corrections, and checks its stitch counts. LACE_PATTERNS_URL and
// LACE_ERRATA_URL say where the guild's two servers are.
data Options {
  pattern: Name,
  edition: Name,
  size: Name,
  expand: Bool,  // write out the repeats inside each row
}

Options is cli.Cli { pattern as "PATTERN", edition as "EDITION", size as "SIZE" }

// Each way that a run can fail holds the message for the user.
type Failure = bad_request(Text) | server_failed(Text) | output_lost(Text)

// Nothing is printed until the whole shawl has arrived, and what's printed is that shawl.
claim never uses Stdout except [io.with_stdout, cli.read, cli.report]
claim before io.with_stdout(_) { assemble returned _ }
claim before report.write(shawl, _, _) { last assemble returned whole and identical(whole, shawl) }

// The shawl that's fetched is the one that the command line names.
claim before assemble(options, _, _) { last cli.read<Options> returned asked and asked == options }

// Every call only reads, so one that fails can simply be made again.
fn client_for(url: Url?, setting: Str) -> web.Client {
  base = url else fail Failure.bad_request("{setting} isn't set")
  site = web.site(base) catch e {
    fail Failure.bad_request("{setting}: {e.operator_message()}")
  }

  web.Client { site, retry: web.Retry { max_attempts: 3 } }
}

fn connect() -> (PatternServer, ErrataServer) {
  patterns_url = settings.url("LACE_PATTERNS_URL") catch e { fail Failure.bad_request("{e}") }
  errata_url = settings.url("LACE_ERRATA_URL") catch e { fail Failure.bad_request("{e}") }
  (
    PatternServer(client_for(patterns_url, "LACE_PATTERNS_URL")),
    ErrataServer(client_for(errata_url, "LACE_ERRATA_URL")),
  )
}

fn fetch<T>(what: Str, call: fn() -> T fails error.Error) -> T {
  call() catch e {
    fail Failure.server_failed("can't get {what}: {e.operator_message()}")
  }
}

// Whether this is the pattern's section for that part, with all that was sent for its motif.
spec fn was_sent(section: Section, part: Part, pattern: Pattern, options: Options) -> Bool {
  name = pattern.motifs.of(part)
  section.part == part
    and pattern.sizes.get(options.size)?.of(part) == section.plan
    and PatternServer.motif(_, name, options.edition) returned section.motif
    and ErrataServer.corrections(_, name) returned section.corrections
}

fn assemble(options: Options, patterns: PatternServer, errata: ErrataServer) -> Shawl {
  // The shawl is the one that was asked for, just as the servers sent it, and lacks no part.
  claim if succeeds {
    result.edition == options.edition
      and result.size == options.size
      and any PatternServer.symbols(_) returned symbols { identical(symbols, result.symbols) }
  }

  claim if succeeds {
    any PatternServer.pattern(_, name, edition) returned some(pattern) {
      name == options.pattern
        and edition == options.edition
        and result.title == pattern.title
        and result.designer == pattern.designer
        and result.sections.size == 3
        and every at, part in Part.all { was_sent(result.sections[at], part, pattern, options) }
    }
  }

  edition = options.edition
  symbols = fetch("the symbol table", () => patterns.symbols())
  pattern = fetch("the pattern", () => patterns.pattern(options.pattern, edition))
    else fail Failure.bad_request("there's no pattern \"{options.pattern}\" in edition {edition}")
  plans = pattern.sizes.get(options.size) else {
    sizes = pattern.sizes.keys().join(", ")
    fail Failure.bad_request("there's no size \"{options.size}\". The sizes are: {sizes}")
  }

  sections = tasks.map(Part.all, part => {
    name = pattern.motifs.of(part)
    motif = fetch("the motif \"{name}\"", () => patterns.motif(name, edition))
    corrections = fetch("the corrections to \"{name}\"", () => errata.corrections(name))
    Section { part, motif, plan: plans.of(part), corrections }
  })

  Shawl {
    title: pattern.title,
    designer: pattern.designer,
    edition,
    size: options.size,
    symbols,
    sections,
  }
}

// Returns the number of rows that were flagged.
fn run(options: Options) -> Int {
  claim if succeeds { report.write returned result }
  claim if succeeds { result >= 0 and (result > 0) == (report.write_flag called) }

  (patterns, errata) = connect()

  // The pool is quiet because a failed call is reported once, by main.
  shawl = with Http = client.new_pool(quiet: true) { assemble(options, patterns, errata) }

  style: report.Style = if options.expand { :expanded } else { :compact }
  var flagged = 0
  io.with_stdout(add => flagged = report.write(shawl, style, add)) catch e {
    fail Failure.output_lost("the output is incomplete: {e.text()}")
  }

  flagged
}

fn report_error(exit_code: u8, message: Str) -> u8 {
  io.report(exit_code, "lace: {system.unquoted_line(message)}")
}

fn main() -> u8 {
  // A script can trust the exit code to say whether any row has a flag.
  claim if result == 0 { report.write_flag never called }
  claim if run returned _ {
    result == if report.write_flag called { 1 } else { 0 }
  }

  // Only a wrong command line, or --help, ends it without a run.
  claim cli.read<Options> failed _ or run called
  claim if run failed _ { result > 1 }

  options = cli.read<Options>("lace") catch e { return cli.report(e) }
  flagged = run(options) catch failure {
    return match failure {
      :bad_request(message) => report_error(2, message)
      :server_failed(message) => report_error(3, message)
      :output_lost(message) => report_error(101, message)
    }
  }

  if flagged == 0 { 0 } else { 1 }
}
