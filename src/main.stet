// The command line. This is the only module that reads or writes anything.

import cli
import io
import system
import ./trace_file
import ./trace_text

// Explains where the time of slow requests went, from a scheduler trace.
data Options { command: Command }

type Command =
  | dump(trace: cli.FileOrDash)         // print a binary trace as text
  | pack(text: cli.FileOrDash, Output)  // turn a text trace into a binary one

data Output {
  out: cli.File,  // where to write the trace
}

Options is cli.Cli { command as "COMMAND" }
Output is cli.Cli { out as "-o --out FILE" }

const exit_invalid = 1
const exit_io = 2
const exit_damaged = 3

// The command's output is complete, but it had to do without some of the trace's pages.
data Damaged { pages: Int }

data OverwritesInput {}

fn read_all(file: cli.FileOrDash) -> List<u8> { io.reader_or_stdin(file.path()).read_all() }

fn report_damage(pages: Int) {
  if pages > 0 { fail Damaged { pages } }
}

fn dump(source: cli.FileOrDash) {
  file = read_all(source)
  trace = trace_file.open(file)
  var damaged_pages = 0
  io.with_stdout(add => { damaged_pages = trace_text.dump(trace, add) })
  report_damage(damaged_pages)
}

fn pack(source: cli.FileOrDash, out: Path) {
  file = trace_text.pack(read_all(source))
  if source.path() is some(path) and io.is_same_file(path, out) { fail OverwritesInput {} }
  io.save_or_print(out, add => add(file))
}

fn run(command: Command) {
  match command {
    :dump(source) => dump(source)
    :pack(source, output) => pack(source, output.out.path())
  }
}

fn complain(exit_code: u8, message: Str) -> u8 {
  io.report(exit_code, "blocked: {system.unquoted_line(message)}")
}

fn main() -> u8 {
  options = cli.read<Options>("blocked") catch e { return cli.report(e) }
  run(options.command) catch e {
    return match e {
      trace_file.Invalid(invalid) => complain(exit_invalid, "{invalid}")
      trace_text.BadLine(line) => complain(exit_invalid, "{line}")
      io.Error(error) => complain(exit_io, "{error}")
      OverwritesInput(_) => complain(exit_io, "the output would overwrite the input")
      Damaged(damage) =>
        complain(exit_damaged, "skipped {damage.pages.with_noun("damaged page", "damaged pages")}")
    }
  }

  0
}
