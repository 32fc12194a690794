// Tests of the command line as a whole, and helpers for those in commands/, which has a file for
// each subject. They all run the real main, with fake files and streams.
import server/scenarios { CommandResult, read_file_bytes, run_command, write_file }

pub const tiny = "thread t\n0 t alarm\n5 t run 0\n9 t stop\n"

pub const slow_second: [u8] = embed "../examples/slow-second.txt"

const pool = """
  # A pool of workers, a timer, and a circle of waits.
  thread a
  thread worker/1
  thread worker/2
  lock l
  0 l release
  0 a run 0
  0 a begin 1
  10 a sleep
  10 worker/1 wake a
  10 worker/1 run 1
  30 worker/1 sleep
  60 worker/1 alarm
  60 worker/1 run 1
  65 a wake worker/1
  65 a run 0
  65 a sleep
  65 worker/1 sleep
  65 worker/2 wake a
  65 worker/2 run 1
  80 a wake worker/2
  80 a run 0
  80 a sleep
  80 worker/2 sleep
  88 l grant a  # before a is woken
  92 a wake l
  92 a run 0
  100 a end 1
  100 a begin 2
  100 a end 2
  100 a begin 3
  110 a end 3
  110 a begin 3
  120 a end 3
  125 worker/2 lost 2
  130 stop
  """

pub fn with_tool(scene: fn()) {
  scenarios.run(main, autostart: false, files: [("tiny.txt", tiny)], scene)
}

// The scene begins with `pool` packed in pool.trace.
pub fn with_pool(scene: fn()) {
  with_tool(() => {
    write_file("pool.txt", pool)
    expect run_command("pack pool.txt -o pool.trace") == CommandResult {}
    scene()
  })
}

pub fn failure(exit_code: Int, message: Str) -> CommandResult {
  CommandResult { exit_code, stderr: "blocked: {message}\n" }
}

// What `explain` says when it finds no request, in a trace that's missing this many events.
pub fn failure_after_losses(missing: Int, message: Str) -> CommandResult {
  failure(1, "events known to be missing: {missing.with_commas()}\nblocked: {message}")
}

test "a file that's missing, or isn't a trace, is refused" with scenarios {
  with_tool(() => {
    expect run_command("dump x") == failure(2, "\"x\": no such file or folder")
    expect run_command("dump tiny.txt") == failure(1, "this isn't a binary trace")
  })
}

test "simulate records the run that its options describe" with scenarios {
  with_tool(() => {
    expect run_command("simulate -o trace --requests 20 --cores 2 --loss 5 --seed 9")
      == CommandResult {}
    expect read_file_bytes("trace")
      == workload.record(workload.Plan { requests: 20, cores: 2, loss: 5, seed: 9 })
    expect run_command("simulate -o x {each("--cores 0", "--loss 101", "--requests -1")}").exit_code
      == 2
  })
}

test "explain and rank both have --core-holders and --unfinished in their help" with scenarios {
  with_tool(() => {
    expect run_command("explain --help") == CommandResult {
      stdout: """
        usage: blocked explain [options] TRACE [REQUEST]
        print the critical path of a request, or of the slowest one
          --core-holders  say who had the core that a thread was waiting for
          --unfinished    include requests that were still going when the recording stopped
          -h, --help

        """,
    }

    expect run_command("rank --help") == CommandResult {
      stdout: """
        usage: blocked rank [options] TRACE
        rank the causes that slow requests share
          --slowest PERCENT  look at this share of the requests, and not the slowest 1% (1 to 100)
          --at-least TICKS   or look at those that took this long (at least 0)
          --core-holders     say who had the core that a thread was waiting for
          --unfinished       include requests that were still going when the recording stopped
          -h, --help

        """,
    }
  })
}

test "other commands refuse --core-holders and --unfinished" with scenarios {
  with_tool(() => {
    write_file("trace", trace_text.pack(tiny))
    command = each("dump trace", "pack tiny.txt -o out", "simulate -o out --requests 1")
    option = each("--core-holders", "--unfinished")
    outcome = run_command("{command} {option}")
    expect outcome.exit_code == 2 and outcome.stdout == ""
    expect outcome.stderr.contains(option) and read_file_bytes("out") is none
  })
}
