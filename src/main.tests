// These tests run the real main on a simulated machine.
import server/scenarios {
  CommandResult, check_all_or_nothing, read_file, read_file_bytes, run_command, write_file,
}

const tiny = "thread t\n0 t alarm\n5 t run 0\n9 t stop\n"

fn with_tool(scene: fn()) {
  scenarios.run(main, autostart: false, files: [("tiny.txt", tiny)], scene)
}

fn failure(exit_code: Int, message: Str) -> CommandResult {
  CommandResult { exit_code, stderr: "blocked: {message}\n" }
}

test "pack and dump undo each other" with scenarios {
  with_tool(() => {
    expect run_command(each("pack tiny.txt -o trace", "pack - -o trace"), input: tiny)
      == CommandResult {}
    expect run_command("dump trace") == CommandResult { stdout: tiny }
  })
}

test "bad input is refused, and nothing is written" with scenarios {
  with_tool(() => {
    expect run_command("dump x") == failure(2, "\"x\": no such file or folder")
    expect run_command("dump tiny.txt") == failure(1, "this isn't a binary trace")
    expect run_command("pack - -o trace", input: "thread t\nlock t")
      == failure(1, "line 2: the name is already in use")
    expect read_file_bytes("trace") is none
    expect run_command("pack tiny.txt -o ./tiny.txt")
      == failure(2, "the output would overwrite the input")
    expect read_file("tiny.txt") == tiny
  })
}

test "damage is reported after the output" with scenarios {
  with_tool(() => {
    file = trace_text.pack(tiny)
    write_file("trace", file[..file.size - 1])
    expect run_command("dump trace")
      == CommandResult { ..failure(3, "skipped 1 damaged page"), stdout: "thread t\n" }
  })
}

test "whatever fails, a trace is written whole or not at all" with scenarios {
  with_tool(() => check_all_or_nothing("pack tiny.txt -o trace", reads: ["dump trace"]))
}
