// Tests of the command line as a whole, and helpers for those in commands/, which has a file for
// each subject. They all run the real main, with fake files and streams.
import server/scenarios { CommandResult, read_file_bytes, run_command, write_file }

pub const tiny = "thread t\n0 t alarm\n5 t run 0\n9 t stop\n"

pub const slow_second: [u8] = embed "../examples/slow-second.txt"

pub fn with_tool(scene: fn()) {
  scenarios.run(main, autostart: false, files: [("tiny.txt", tiny)], scene)
}

pub fn failure(exit_code: Int, message: Str) -> CommandResult {
  CommandResult { exit_code, stderr: "blocked: {message}\n" }
}

test "a file that's missing, or isn't a trace, is refused" with scenarios {
  with_tool(() => {
    expect run_command("dump x") == failure(2, "\"x\": no such file or folder")
    expect run_command("dump tiny.txt") == failure(1, "this isn't a binary trace")
  })
}

test "simulate records the run that its options describe" with scenarios {
  with_tool(() => {
    expect run_command("simulate -o trace --requests 20 --cores 2 --loss 5 --seed 9")
      == CommandResult {}
    expect read_file_bytes("trace")
      == workload.record(workload.Plan { requests: 20, cores: 2, loss: 5, seed: 9 })
    expect run_command("simulate -o x {each("--cores 0", "--loss 101", "--requests -1")}").exit_code
      == 2
  })
}

test "other commands refuse --core-holders and --unfinished" with scenarios {
  with_tool(() => {
    write_file("trace", trace_text.pack(tiny))
    command = each("dump trace", "pack tiny.txt -o out", "simulate -o out --requests 1")
    option = each("--core-holders", "--unfinished")
    outcome = run_command("{command} {option}")
    expect outcome.exit_code == 2 and outcome.stdout == ""
    expect outcome.stderr.contains(option) and read_file_bytes("out") is none
  })
}
