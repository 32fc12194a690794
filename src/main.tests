// Tests of the command line as a whole, and helpers for those in commands/, which has a file for
// each subject. They all run the real main, with fake files and streams.
import server/scenarios { CommandResult, read_file_bytes, run_command, write_file }

pub const tiny = "thread t\n0 t alarm\n5 t run 0\n9 t stop\n"

const slow_second: [u8] = embed "../examples/slow-second.txt"

pub fn with_tool(scene: fn()) {
  scenarios.run(main, autostart: false, files: [("tiny.txt", tiny)], scene)
}

pub fn failure(exit_code: Int, message: Str) -> CommandResult {
  CommandResult { exit_code, stderr: "blocked: {message}\n" }
}

test "a file that's missing, or isn't a trace, is refused" with scenarios {
  with_tool(() => {
    expect run_command("dump x") == failure(2, "\"x\": no such file or folder")
    expect run_command("dump tiny.txt") == failure(1, "this isn't a binary trace")
  })
}

test "the spec's example: a second, of which the request's own thread ran for a millisecond"
    with scenarios {
  with_tool(() => {
    write_file("trace", trace_text.pack(slow_second))
    expect run_command(each("explain trace", "explain trace 1")) == CommandResult {
      stdout: """
        Request 1 took 1,000,000 ticks, from 1,000 to 1,001,000. Its own thread, handler, ran for 1,000.

            after      ticks  critical path
                0        600  handler: running
              600        400  handler > worker: running
            1,000      3,000  handler > worker > lock index > compactor: running
            4,000    695,000  handler > worker > lock index > compactor > disk: serving backup
          699,000    280,000  handler > worker > lock index > compactor > disk: serving compactor
          979,000     15,000  handler > worker > lock index > compactor: waiting for a core
          994,000      1,000  handler > worker > lock index > compactor: running
          995,000      4,600  handler > worker: running
          999,600        400  handler: running

        share    ticks  cause
        69.5%  695,000  disk: serving backup, behind lock index
        28.0%  280,000  disk: serving compactor, behind lock index
         1.5%   15,000  compactor: waiting for a core, behind lock index
         0.5%    5,000  worker: running
         0.4%    4,000  compactor: running, behind lock index
         0.1%    1,000  own thread: running

        """,
    }
  })
}

test "explain picks the slowest request, and says why it can't explain one" with scenarios {
  with_tool(() => {
    file = trace_text.pack("""
      thread t
      0 t begin 7
      1 t begin 3
      2 t begin 1
      3 t end 1
      5 t end 7
      6 t end 3
      6 t begin 4
      """)

    write_file("trace", file)
    expect run_command("explain trace").stdout.starts_with("Request 3 took 5 ticks")
    expect run_command("explain trace 1").stdout.starts_with("Request 1 took 1 tick,")
    expect run_command("explain trace 2") == failure(1, "the trace has no request 2")
    expect run_command("explain trace 4")
      == failure(1, "request 4 can't be explained, because its end event is missing")

    write_file("trace", file[..file.size - 1])
    expect run_command("explain trace") == CommandResult {
      exit_code: 1,
      stderr: "blocked: skipped 1 damaged page\nblocked: the trace has no complete request\n",
    }
  })
}

test "simulate records the run that its options describe" with scenarios {
  with_tool(() => {
    expect run_command("simulate -o trace --requests 20 --cores 2 --loss 5 --seed 9")
      == CommandResult {}
    expect read_file_bytes("trace")
      == workload.record(workload.Plan { requests: 20, cores: 2, loss: 5, seed: 9 })
    expect run_command("simulate -o x {each("--cores 0", "--loss 101", "--requests -1")}").exit_code
      == 2
  })
}

test "rank lists the causes, and its options choose the slow requests" with scenarios {
  with_tool(() => {
    write_file("trace", trace_text.pack(slow_second))
    expect run_command("rank trace {each("", "--slowest 100", "--at-least 1000000")}")
      == CommandResult {
        stdout: """
          1 of 1 request took at least 1,000,000 ticks.

          share  requests    ticks  worst id  cause
          69.5%         1  695,000         1  disk: serving backup, behind lock index
          28.0%         1  280,000         1  disk: serving compactor, behind lock index
           1.5%         1   15,000         1  compactor: waiting for a core, behind lock index
           0.5%         1    5,000         1  worker: running
           0.4%         1    4,000         1  compactor: running, behind lock index
           0.1%         1    1,000         1  own thread: running

          """,
      }

    expect run_command("rank trace --at-least 1000001")
      == CommandResult { stdout: "0 of 1 request took at least 1,000,001 ticks.\n" }
    expect run_command("rank trace {each("--slowest 0", "--slowest 1 --at-least 1")}").exit_code
      == 2
  })
}

test "rank looks at the slowest 1% unless it's told otherwise" with scenarios {
  with_tool(() => {
    write_file("trace", workload.record(workload.Plan {
      requests: 300,
      cores: 4,
      loss: 0,
      seed: 1,
    }))

    expect run_command("rank trace").stdout.starts_with("3 of 300 requests")
    expect run_command("rank trace --slowest 10").stdout.starts_with("30 of 300 requests")
  })
}

test "other commands refuse --core-holders and --unfinished" with scenarios {
  with_tool(() => {
    write_file("trace", trace_text.pack(tiny))
    command = each("dump trace", "pack tiny.txt -o out", "simulate -o out --requests 1")
    option = each("--core-holders", "--unfinished")
    outcome = run_command("{command} {option}")
    expect outcome.exit_code == 2 and outcome.stdout == ""
    expect outcome.stderr.contains(option) and read_file_bytes("out") is none
  })
}

// A recording that began on a busy machine.
const live = """
  thread a
  thread backup
  lock l
  device disk
  device net
  0 a run 0
  0 a begin 1
  10 a sleep
  300 l grant a
  300 a wake l
  300 a run 0
  310 l release
  310 a sleep
  400 disk grant a
  450 disk release
  450 a wake disk
  450 a run 0
  460 a sleep
  490 a wake net
  490 a run 0
  500 a end 1
  1000 a begin 2
  1000 disk grant backup
  1010 a sleep
  1100 disk grant a
  1120 disk grant backup
  1300 disk grant a
  1340 disk grant backup
  1900 disk release
  1950 a wake disk
  1950 a run 0
  2000 a end 2
  3000 a begin 3
  3000 disk grant backup
  3010 a sleep
  3100 a wake disk
  3100 a run 0
  3110 a sleep
  3150 disk grant backup
  3170 disk lost 1
  3200 disk grant backup
  3480 disk release
  3480 a wake disk
  3480 a run 0
  3500 a end 3
  4000 a lost 2
  4100 stop
  """

test "a lock or a device that was busy when the recording began isn't called free or idle"
    with scenarios {
  with_tool(() => {
    (kind, name) = each(("lock", "lock l"), ("device", "l"))
    write_file("trace", trace_text.pack("""
      thread a
      {kind} l
      0 a begin 1
      0 a sleep
      900 l grant a
      900 a wake l
      900 a run 0
      910 a end 1
      910 stop
      """))

    expect run_command("explain trace").stdout.contains("\n    0    900  a > {name}: unknown\n")
  })
}

test "the time before a first event is unknown, unless that event is a stop" with scenarios {
  with_tool(() => {
    write_file("live.txt", live)
    expect run_command("pack live.txt -o live.trace") == CommandResult {}
    expect run_command("explain live.trace 1") == CommandResult {
      stdout: """
        Request 1 took 500 ticks, from 0 to 500. Its own thread, a, ran for at least 40.

        after  ticks  critical path
            0     10  a: running
           10    290  a > lock l: unknown
          300     10  a: running
          310     90  a > disk: unknown
          400     50  a > disk: serving a
          450     10  a: running
          460     30  a > net: idle
          490     10  a: running

        share  ticks  cause
        76.0%    380  unknown
        10.0%     50  disk: serving a
         8.0%     40  own thread: running
         6.0%     30  net: idle

        Events known to be missing: 3.

        """,
    }
  })
}

test "a backup isn't blamed once the disk has finished with the request" with scenarios {
  with_tool(() => {
    write_file("trace", trace_text.pack("""
      thread a
      thread backup
      device disk
      0 a begin 1
      0 a sleep
      0 disk grant a
      10 disk grant backup
      900 a wake disk
      900 a run 0
      900 a end 1
      900 stop
      """))

    expect run_command("explain trace").stdout.contains("""
      after  ticks  critical path
          0     10  a > disk: serving a
         10    890  a > disk: unknown

      """)
  })
}

test "a device's work for others is blamed only up to a sleep's last turn" with scenarios {
  with_tool(() => {
    write_file("live.trace", trace_text.pack(live))
    expect run_command("explain live.trace 2") == CommandResult {
      stdout: """
        Request 2 took 1,000 ticks, from 1,000 to 2,000. Its own thread, a, ran for at least 60.

        after  ticks  critical path
            0     10  a: running
           10     90  a > disk: serving backup
          100     20  a > disk: serving a
          120    180  a > disk: serving backup
          300     40  a > disk: serving a
          340    560  a > disk: unknown
          900     50  a > disk: idle
          950     50  a: running

        share  ticks  cause
        56.0%    560  unknown
        27.0%    270  disk: serving backup
         6.0%     60  own thread: running
         6.0%     60  disk: serving a
         5.0%     50  disk: idle

        Events known to be missing: 3.

        """,
    }

    expect run_command("explain live.trace 3") == CommandResult {
      stdout: """
        Request 3 took 500 ticks, from 3,000 to 3,500. Its own thread, a, ran for at least 40.

        after  ticks  critical path
            0     10  a: running
           10     90  a > disk: serving backup
          100     10  a: running
          110     40  a > disk: serving backup
          150    330  a > disk: unknown
          480     20  a: running

        share  ticks  cause
        66.0%    330  unknown
        26.0%    130  disk: serving backup
         8.0%     40  own thread: running

        Events known to be missing: 3.

        """,
    }
  })
}

test "requests that tie at the cut don't bury the slow ones" with scenarios {
  with_tool(() => {
    var text = "thread a\ndevice disk\n0 disk grant a\n", now = 0
    for id in 0..1000 {
      text.add("{now} a begin {id}\n")
      now += 10
      if id % 100 == 0 and id > 0 {
        text.add("{now} a sleep\n{now + 100_000} a wake disk\n{now + 100_000} a run 0\n")
        now += 100_000
      }

      text.add("{now} a end {id}\n")
    }

    write_file("trace", trace_text.pack("{text}{now} stop"))
    expect run_command(each("rank trace", "rank trace --slowest 1")) == CommandResult {
      stdout: """
        The slowest 10 of 1,000 requests took at least 10 ticks. Tied and not ranked: 990.

        share  requests    ticks  worst id  cause
        90.0%         9  900,000       100  disk: serving a
        10.0%        10      100         0  own thread: running

        """,
    }

    expect run_command("rank trace {each("--at-least 10", "--slowest 100")}").stdout
      .starts_with("1,000 of 1,000 requests took at least 10 ticks.\n")
  })
}

test "of the requests that tie at the cut, those with the lowest ids are ranked" with scenarios {
  with_tool(() => {
    write_file(
      "ties.txt",
      """
        thread a
        device disk
        0 disk release
        0 a run 0
        0 a begin 9
        10 a end 9
        10 a begin 4
        20 a end 4
        20 a begin 7
        30 a sleep
        30 disk grant a
        1020 disk release
        1020 a wake disk
        1020 a run 0
        1020 a end 7
        1020 a begin 2
        1030 a end 2
        1030 a begin 10
        1040 a end 10
        1040 a begin 5
        1050 a end 5
        1050 a begin 1
        1056 a sleep
        1060 a alarm
        1060 a run 0
        1060 a end 1
        1060 a begin 8
        1070 a end 8
        1070 a begin 3
        1080 a end 3
        1080 a begin 6
        1090 a end 6
        1090 stop
        """,
    )

    expect run_command("pack ties.txt -o ties.trace") == CommandResult {}
    expect run_command("rank ties.trace --slowest 20") == CommandResult {
      stdout: """
        The slowest 2 of 10 requests took at least 10 ticks. Tied and not ranked: 8.

        share  requests  ticks  worst id  cause
        49.5%         1    990         7  disk: serving a
        30.5%         2     16         7  own thread: running
        20.0%         1      4         1  own thread: asleep on a timer

        """,
    }
  })
}
