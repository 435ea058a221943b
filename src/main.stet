// The command: reads a tagged passage, and prints or saves its study sheet.
import cli
import io
import ./chance { Trial }
import ./counts
import ./directions { Direction }
import ./drawing { Drawing }
import ./orders
import ./passage
import ./patterns { Shape }
import ./plain_outline
import ./reading { go_down, passage_rows, spell }
import ./sheet
import ./study { Study }

// A scholar's work is never saved over.
claim never uses files except [files.read, io.save_or_print]

claim before io.save_or_print(out, _) {
  if out is some(path) and not is_standard_stream(path) {
    (last io.stat(path) returned stat and stat?.kind != :file) or every contents: List<u8> {
      if io.holds(path.display(), contents) { contents.is_empty() or is_only_a_picture(contents) }
    }
  }
}

// The picture ends somewhere, and nothing is written after any place where it could end.
spec fn is_only_a_picture(contents: [u8]) -> Bool {
  contents.starts_with("<svg")
    and (any at in 0..contents.size { appears_at(contents, "</svg>", at) })
    and every at in 0..contents.size {
      if appears_at(contents, "</svg>", at) {
        every byte in contents[at + "</svg>".size..] { byte is ' ' | '\t' | '\r' | '\n' }
      }
    }
}

// Finds the echoes between a passage's tagged lines, and draws them as an SVG study sheet.
data Options {
  file: cli.FileOrDash?,  // the tagged passage (default: standard input)
  out: cli.File?,         // save the sheet here (default: print it)
  pattern: Shape?,        // draw this pattern, even if the other is stronger
  direction: Direction?,  // lay the sheet out this way (default: as the wording reads)
  chance: Bool,           // test the pattern against other orders of the lines
  orders: orders.Limit?,  // try at most N orders (default: 10000); implies --chance
  counts: Bool,           // print the test's figures in place of the sheet; implies --chance
  outline: Bool,          // print the outline as plain text in place of the sheet
} where not (outline and counts), "--outline and --counts can't be used together"

Options is cli.Cli {
  file as "FILE",
  out as "-o --out FILE",
  pattern as "--pattern",
  direction as "--direction",
  orders as "--orders N"
}

// How many orders to try, if the test against chance was asked for.
fn Options.order_limit(self) -> orders.Limit? {
  if @chance or @counts { @orders else orders.default_limit } else { @orders }
}

// `text` is the outline or the figures, if either was asked for in place of the sheet.
data Report { sheet: Drawing, text: Text? }

fn report_for(input: [u8], options: Options) -> Report {
  // The sheet has the file's own numbers and wording, from top to bottom in the file's order.
  claim if succeeds {
    spell(passage_rows(result.sheet.marks), passage.lines_in(input))
  }

  claim if succeeds { go_down(passage_rows(result.sheet.marks)) }

  // So does the outline, and nothing takes the sheet's place unless it was asked for.
  claim if succeeds and options.outline {
    result.text is some(shown) and plain_outline.quotes(shown.bytes, passage.lines_in(input))
  }

  claim if succeeds {
    (result.text is not none) == (options.outline or options.counts)
  }

  study = Study.new(passage.parse(input), options.pattern)
  trial = options.order_limit().map(limit => Trial.new(study, limit))
  text: Text? = if options.outline {
    plain_outline.text(study, trial)
  } else if options.counts {
    trial.map(asked => counts.text(study, asked))
  } else {
    none
  }

  Report { sheet: sheet.draw(study, options.direction, trial), text }
}

// A sheet that's sent to one of these is printed, even if the shell has pointed it at a file.
fn is_standard_stream(path: Path) -> Bool {
  path.display() is "/dev/stdout" | "/dev/stderr" | "/dev/fd/1" | "/dev/fd/2"
}

fn may_write_to(path: Path) -> Bool {
  // A pipe or a terminal holds nothing to lose, and reading one would wait.
  if is_standard_stream(path) or io.stat(path)?.kind != :file { return true }

  file = io.open(path) catch io.Error { reason: :denied, .. } { return false }
  if file.size() == 0 { return true }
  file.read_exact(0, 4) == "<svg".bytes and ends_with_its_picture(file.read_all())
}

// A later </svg> may belong to a second picture, with an article between the two.
fn ends_with_its_picture(contents: [u8]) -> Bool {
  end = contents.find_bytes("</svg>") else return false
  contents[end + "</svg>".size..].all(byte => byte is ' ' | '\t' | '\r' | '\n')
}

fn save_or_print(svg: Str, out: Path?) {
  if out is some(path) and not may_write_to(path) {
    fail cli.invalid(
      "chiasm",
      "--out may overwrite only an empty file or an SVG picture with nothing after it",
    )
  }

  io.save_or_print(out, add => add(svg))
}

fn run(options: Options) {
  input = io.reader_or_stdin(options.file?.path()).read_all()
  report = report_for(input, options)
  out = options.out?.path()
  if out is not none or report.text is none { save_or_print(report.sheet.svg(), out) }
  if report.text is some(text) { io.with_stdout(add => add(text)) }
}

fn main() -> u8 {
  options = cli.read<Options>("chiasm") catch e { return cli.report(e) }
  run(options) catch e {
    return match e {
      passage.ReadError(:bad_row(row, mistake)) =>
        io.report(1, "chiasm: row {row}: {mistake.message}")
      passage.ReadError(:no_lines) => io.report(1, "chiasm: the passage has no numbered lines")
      cli.Error(usage) => cli.report(usage)
      io.Error(reason) => io.report(2, "chiasm: {reason}")
    }
  }

  0
}
