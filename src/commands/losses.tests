// What the commands say of missing events, damaged pages and a recorder's mistakes.
import server/scenarios { CommandResult, run_command, write_file }
import ../events { Event, Roster }
import ../index
import ../main { failure, failure_after_losses, tiny, with_tool }
import ../model { random_events, random_roster, with_losses }
import ../samples { file_of }
import ../trace_file
import ../trace_text
import ../workload

fn simulated_trace() -> List<u8> {
  workload.record(workload.Plan { requests: 200, cores: 4, loss: 0, seed: 1 })
}

fn with_damaged_page() -> List<u8> {
  var file = simulated_trace()
  file[file.size / 2] ^= 1
  file
}

test "however explain and rank end, they say how many events are missing" (seed: Int)
    with scenarios {
  set_time_limit(120s)
  all = with_losses(random_events(seed), seed, each(0, 10, 90))
  missing = all
    .group_by(event => event.actor)
    .values()
    .sum(own => { own[own.size - 1].serial + 1 - own.size })

  file = file_of(random_roster(), all)
  with_tool(() => {
    write_file("trace", file)
    for command in ["rank trace", "explain trace", "explain trace 1", "explain trace 999"] {
      outcome = run_command(command)
      if missing == 0 {
        expect not (outcome.stdout + outcome.stderr).contains("known to be missing")
      } else if outcome.exit_code == 0 {
        expect outcome.stdout.contains("\nEvents known to be missing: {missing}.\n")
        expect outcome.stderr == ""
      } else {
        expect outcome.stderr.starts_with("blocked: events known to be missing: {missing}\n")
      }
    }

    if missing > 0 {
      expect run_command("explain trace 999")
        == failure_after_losses(missing, "the trace has no request 999")
    }
  })
}

test "a large count of missing events has commas" with scenarios {
  with_tool(() => {
    write_file("trace", trace_text.pack("thread a\n0 a run 0\n1 a lost 1000\n9 stop"))
    expect run_command("explain trace 1")
      == failure(1, "events known to be missing: 1,000\nblocked: the trace has no request 1")
  })
}

test "a quick request whose end was lost isn't blamed for what its thread did next" with scenarios {
  with_tool(() => {
    file = trace_text.pack("""
      thread t
      0 t begin 1
      5 t lost 1  # its end
      5 t sleep
      900 t alarm
      900 t run 0
      900 t begin 2
      910 t preempt
      920 t run 0
      930 stop
      """)

    write_file("trace", file)
    expect run_command("explain trace 1 --unfinished")
      == failure_after_losses(1, "request 1 can't be explained, because its end event is missing")
    expect run_command("rank trace --slowest 100 --unfinished --core-holders") == CommandResult {
      stdout: """
        1 of 1 request took at least 30 ticks.

        share  requests  ticks  worst id  cause
        66.7%         1     20         2  own thread: running
        33.3%         1     10         2  a core: idle

        Events known to be missing: 1.
        Requests unfinished when the recording stopped: 1.
        Requests left out, for want of a matching begin and end: 1.

        """,
    }
  })
}

test "damage is reported after the output" with scenarios {
  with_tool(() => {
    file = trace_text.pack(tiny)
    write_file("trace", file[..file.size - 1])
    expect run_command("dump trace")
      == CommandResult { ..failure(3, "skipped 1 damaged page"), stdout: "thread t\n" }
  })
}

test "explain and rank carry on past a damaged page" with scenarios {
  with_tool(() => {
    write_file("trace", with_damaged_page())
    outcome =
      run_command("{each("explain", "rank")} trace {each("", "--core-holders", "--unfinished")}")
    expect outcome.exit_code == 3 and outcome.stderr == "blocked: skipped 1 damaged page\n"
    expect outcome.stdout.contains("Events known to be missing: ")
  })
}

test "missing events are told of before the damage that cost them" with scenarios {
  with_tool(() => {
    file = with_damaged_page()
    write_file("trace", file)
    missing = index.build(trace_file.open(file)).losses.events
    expect run_command("explain trace 999") == failure_after_losses(
      Int(missing),
      "skipped 1 damaged page\nblocked: the trace has no request 999",
    )
  })
}

test "a trace that ends between two pages says so, though no page is damaged" with scenarios {
  with_tool(() => {
    file = simulated_trace()
    header_size = 20 + Int(file.le64(8) else panic("a trace has a header"))
    write_file("trace", file[..header_size + 4096])
    outcome = run_command(each("explain trace", "rank trace"))
    expect outcome.exit_code == 0 and outcome.stderr == ""
    expect outcome.stdout.contains("whose recording ends without a stop: 55.\n")
  })
}

test "a recorder's mistake is refused, and no answer is printed" with scenarios {
  with_tool(() => {
    var roster = Roster.new()
    roster.add(:thread, "t")
    write_file("trace", file_of(roster, [
      Event { tick: 0, actor: 0, serial: 0, change: :begin(1) },
      Event { tick: 5, actor: 0, serial: 1, change: :end(1) },
      Event { tick: 6, actor: 0, serial: 2, change: :wake(1) },
    ]))

    expect run_command(each("explain trace", "rank trace"))
      == failure(1, "at byte 37: the event names a thread, lock or device that wasn't declared")
  })
}
