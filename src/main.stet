// The command line. This is the only module that reads or writes anything.

import cli
import io
import system
import ./events { RequestId, Tick }
import ./index { Index, Scope }
import ./ranking
import ./report
import ./slow_requests { Percent, Slowness }
import ./trace_file
import ./trace_text
import ./workload

// Explains where the time of slow requests went, from a scheduler trace.
data Options { command: Command }

type Command =
  // print the critical path of a request, or of the slowest one
  | explain(trace: cli.FileOrDash, request: RequestId?, Scope)
  // rank the causes that slow requests share
  | rank(trace: cli.FileOrDash, Selection, Scope)
  // record a trace of a server on a simulated machine
  | simulate(Simulation)
  // print a binary trace as text
  | dump(trace: cli.FileOrDash)
  // turn a text trace into a binary one
  | pack(text: cli.FileOrDash, Output)

data Selection {
  slowest: Percent?,  // look at this share of the requests, and not the slowest 1%
  at_least: Tick?,    // or look at those that took this long
} where slowest is none or at_least is none, "give --slowest or --at-least, but not both"

data Simulation {
  out: cli.File,                   // where to write the trace
  requests: Size = 10_000,         // how many requests to serve
  cores: workload.CoreCount = 4,   // how many cores the machine has
  loss: workload.LossPercent = 0,  // lose about this share of the events
  seed: Int = 1,                   // the same seed gives the same run
}

data Output {
  out: cli.File,  // where to write the trace
}

Options is cli.Cli { command as "COMMAND" }

Selection is cli.Cli {
  slowest as "--slowest PERCENT", at_least as "--at-least TICKS"
}

Simulation is cli.Cli { out as "-o --out FILE", loss as "--loss PERCENT" }
Output is cli.Cli { out as "-o --out FILE" }

const default_slowest_percent = 1

const exit_invalid = 1
const exit_io = 2
const exit_damaged = 3

data OverwritesInput {}

fn read_all(file: cli.FileOrDash) -> List<u8> { io.reader_or_stdin(file.path()).read_all() }

fn load_index(source: cli.FileOrDash, scope: Scope) -> Index {
  file = read_all(source)
  index.build(trace_file.open(file), scope)
}

fn explain(source: cli.FileOrDash, id: RequestId?, scope: Scope) -> u8 {
  loaded = load_index(source, scope)
  request = (if id is some(wanted) { loaded.request(wanted) } else { loaded.slowest() }) catch e {
    // The request may have been among what was lost.
    warn_of_missing_events(loaded.losses.events)
    warn_of_damage(loaded.losses.damaged_pages)
    fail e
  }

  io.with_stdout(add => report.explain(loaded, request, add))
  finish_answer(loaded.losses.damaged_pages)
}

fn rank(source: cli.FileOrDash, selection: Selection, scope: Scope) -> u8 {
  slowness: Slowness = if selection.at_least is some(ticks) {
    :at_least(ticks)
  } else {
    :slowest(selection.slowest else default_slowest_percent)
  }

  loaded = load_index(source, scope)
  text = report.ranking_text(loaded, ranking.rank(loaded, slowness))
  io.with_stdout(add => add(text))
  finish_answer(loaded.losses.damaged_pages)
}

fn simulate(options: Simulation) -> u8 {
  Simulation { requests, cores, loss, seed, .. } = options
  file = workload.record(workload.Plan { requests, cores, loss, seed })
  io.save_or_print(options.out.path(), add => add(file))
  0
}

fn dump(source: cli.FileOrDash) -> u8 {
  file = read_all(source)
  trace = trace_file.open(file)
  var damaged_pages = 0
  io.with_stdout(add => { damaged_pages = trace_text.dump(trace, add) })
  finish_answer(damaged_pages)
}

// Standard input may be redirected from a file. A terminal or a socket can be both read and
// written.
fn would_overwrite(source: cli.FileOrDash, out: Path) -> Bool {
  io.stat(out)?.kind == :file and io.is_same_file(source.path() else "/dev/stdin", out)
}

fn pack(source: cli.FileOrDash, out: Path) -> u8 {
  file = trace_text.pack(read_all(source))
  if would_overwrite(source, out) { fail OverwritesInput {} }
  io.save_or_print(out, add => add(file))
  0
}

fn run(command: Command) -> u8 {
  match command {
    :explain(source, id, scope) => explain(source, id, scope)
    :rank(source, selection, scope) => rank(source, selection, scope)
    :simulate(options) => simulate(options)
    :dump(source) => dump(source)
    :pack(source, output) => pack(source, output.out.path())
  }
}

fn warn(message: Str) { Log.line("blocked: {system.unquoted_line(message)}") }

fn warn_of_missing_events(count: i128) {
  if count > 0 { warn(report.missing_events_warning(count)) }
}

fn warn_of_damage(pages: Int) {
  if pages > 0 { warn(report.damage_warning(pages)) }
}

// Follows an answer with a warning if pages had to be skipped, and returns the exit code.
fn finish_answer(damaged_pages: Int) -> u8 {
  warn_of_damage(damaged_pages)
  if damaged_pages > 0 { exit_damaged } else { 0 }
}

fn complain(exit_code: u8, message: Str) -> u8 {
  warn(message)
  exit_code
}

fn main() -> u8 {
  options = cli.read<Options>("blocked") catch e { return cli.report(e) }
  run(options.command) catch e {
    match e {
      index.NoRequest(reason) => complain(exit_invalid, "{reason}")
      trace_file.Invalid(invalid) => complain(exit_invalid, "{invalid}")
      trace_text.BadLine(line) => complain(exit_invalid, "{line}")
      trace_text.DeclaresNothing(_) => complain(exit_invalid, "the text declares nothing")
      io.Error(error) => complain(exit_io, "{error}")
      OverwritesInput(_) => complain(exit_io, "the output would overwrite the input")
    }
  }
}
