// What `pack` writes, and what it refuses.
import server/scenarios {
  CommandResult, check_all_or_nothing, read_file, read_file_bytes, run_command, write_file,
}
import ../main { failure, tiny, with_pool, with_tool }
import ../trace_text

test "pack and dump undo each other" with scenarios {
  with_tool(() => {
    expect run_command(each("pack tiny.txt -o trace", "pack - -o trace"), input: tiny)
      == CommandResult {}
    expect run_command("dump trace") == CommandResult { stdout: tiny }
  })
}

test "dump leaves out comments, and gives each stop a line, with a loss just before it"
    with scenarios {
  with_pool(() => {
    expect run_command("dump pool.trace") == CommandResult {
      stdout: """
        thread a
        thread worker/1
        thread worker/2
        lock l
        0 l release
        0 a run 0
        0 a begin 1
        10 a sleep
        10 worker/1 wake a
        10 worker/1 run 1
        30 worker/1 sleep
        60 worker/1 alarm
        60 worker/1 run 1
        65 a wake worker/1
        65 a run 0
        65 a sleep
        65 worker/1 sleep
        65 worker/2 wake a
        65 worker/2 run 1
        80 a wake worker/2
        80 a run 0
        80 a sleep
        80 worker/2 sleep
        88 l grant a
        92 a wake l
        92 a run 0
        100 a end 1
        100 a begin 2
        100 a end 2
        100 a begin 3
        110 a end 3
        110 a begin 3
        120 a end 3
        130 a stop
        130 worker/1 stop
        130 worker/2 lost 2
        130 worker/2 stop
        130 l stop

        """,
    }
  })
}

test "whatever fails, a trace is written whole or not at all" with scenarios {
  with_tool(() => check_all_or_nothing("pack tiny.txt -o trace", reads: ["dump trace"]))
}

test "a wrong line is refused, and nothing is written" with scenarios {
  with_tool(() => {
    expect run_command("pack - -o trace", input: "thread t\nlock t")
      == failure(1, "line 2: the name is already in use")
    expect run_command("pack - -o trace", input: "thread a\n9 a run 0\n5 a sleep\n")
      == failure(1, "line 3: the event is earlier than the one before it")
    expect read_file_bytes("trace") is none
  })
}

test "pack leaves its output alone, unless it has a thread, a lock or a device to put there"
    with scenarios {
  with_tool(() => {
    first = each("", " \t\r\n", "# thread t\n", "thread t\n", "lock l\n", "device d\n")
    text = first + each("", "\n", "9 stop")
    write_file("text", text)
    had_output = each(false, true)
    precious = trace_text.pack(tiny)
    if had_output { write_file("out", precious) }

    outcome = run_command(each("pack text -o out", "pack - -o out"), input: text)
    if first.words().first() is some("thread" | "lock" | "device") {
      expect outcome == CommandResult {} and run_command("dump out").stdout.starts_with(first)
    } else {
      expect outcome == failure(1, "the text declares nothing")
      expect read_file_bytes("out") == if had_output { some(precious) } else { none }
    }
  })
}

test "pack doesn't overwrite its input" with scenarios {
  with_tool(() => {
    expect run_command("pack tiny.txt -o ./tiny.txt")
      == failure(2, "the output would overwrite the input")
    expect read_file("tiny.txt") == tiny
  })
}
