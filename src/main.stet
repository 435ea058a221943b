// The command: reads a tagged passage, and says how many lines it has.
import cli
import io
import ./passage

// Reads a tagged passage.
data Options {
  file: cli.FileOrDash?,  // the tagged passage (default: standard input)
}

Options is cli.Cli { file as "FILE" }

fn run(options: Options) {
  input = io.reader_or_stdin(options.file?.path()).read_all()
  Console.print(passage.parse(input).lines.size.with_noun("line", "lines"))
}

fn main() -> u8 {
  options = cli.read<Options>("chiasm") catch e { return cli.report(e) }
  run(options) catch e {
    return match e {
      passage.ReadError(:bad_row(row, mistake)) =>
        io.report(1, "chiasm: row {row}: {mistake.message}")
      passage.ReadError(:no_lines) => io.report(1, "chiasm: the passage has no numbered lines")
      io.Error(reason) => io.report(2, "chiasm: {reason}")
    }
  }

  0
}
