// Which requests `rank` takes, and the table that it prints.
import server/scenarios { CommandResult, run_command, write_file }
import ../main { failure, slow_second, with_pool, with_tool }
import ../trace_text
import ../workload

test "rank lists the causes, and its options choose the slow requests" with scenarios {
  with_tool(() => {
    write_file("trace", trace_text.pack(slow_second))
    expect run_command("rank trace {each("", "--slowest 100", "--at-least 1000000")}")
      == CommandResult {
        stdout: """
          1 of 1 request took at least 1,000,000 ticks.

          share  requests    ticks  worst id  cause
          69.5%         1  695,000         1  disk: serving backup, behind lock index
          28.0%         1  280,000         1  disk: serving compactor, behind lock index
           1.5%         1   15,000         1  compactor: waiting for a core, behind lock index
           0.5%         1    5,000         1  worker: running
           0.4%         1    4,000         1  compactor: running, behind lock index
           0.1%         1    1,000         1  own thread: running

          """,
      }

    expect run_command("rank trace --at-least 1000001")
      == CommandResult { stdout: "0 of 1 request took at least 1,000,001 ticks.\n" }
    expect run_command("rank trace {each("--slowest 0", "--slowest 1 --at-least 1")}").exit_code
      == 2
  })
}

test "rank looks at the slowest 1% unless it's told otherwise" with scenarios {
  with_tool(() => {
    write_file("trace", workload.record(workload.Plan {
      requests: 300,
      cores: 4,
      loss: 0,
      seed: 1,
    }))

    expect run_command("rank trace").stdout.starts_with("3 of 300 requests")
    expect run_command("rank trace --slowest 10").stdout.starts_with("30 of 300 requests")
  })
}

test "requests that tie at the cut don't bury the slow ones" with scenarios {
  with_tool(() => {
    var text = "thread a\ndevice disk\n0 disk grant a\n", now = 0
    for id in 0..1000 {
      text.add("{now} a begin {id}\n")
      now += 10
      if id % 100 == 0 and id > 0 {
        text.add("{now} a sleep\n{now + 100_000} a wake disk\n{now + 100_000} a run 0\n")
        now += 100_000
      }

      text.add("{now} a end {id}\n")
    }

    write_file("trace", trace_text.pack("{text}{now} stop"))
    expect run_command(each("rank trace", "rank trace --slowest 1")) == CommandResult {
      stdout: """
        The slowest 10 of 1,000 requests took at least 10 ticks. Tied and not ranked: 990.

        share  requests    ticks  worst id  cause
        90.0%         9  900,000       100  disk: serving a
        10.0%        10      100         0  own thread: running

        """,
    }

    expect run_command("rank trace {each("--at-least 10", "--slowest 100")}").stdout
      .starts_with("1,000 of 1,000 requests took at least 10 ticks.\n")
  })
}

test "of the requests that tie at the cut, those with the lowest ids are ranked" with scenarios {
  with_tool(() => {
    write_file(
      "ties.txt",
      """
        thread a
        device disk
        0 disk release
        0 a run 0
        0 a begin 9
        10 a end 9
        10 a begin 4
        20 a end 4
        20 a begin 7
        30 a sleep
        30 disk grant a
        1020 disk release
        1020 a wake disk
        1020 a run 0
        1020 a end 7
        1020 a begin 2
        1030 a end 2
        1030 a begin 10
        1040 a end 10
        1040 a begin 5
        1050 a end 5
        1050 a begin 1
        1056 a sleep
        1060 a alarm
        1060 a run 0
        1060 a end 1
        1060 a begin 8
        1070 a end 8
        1070 a begin 3
        1080 a end 3
        1080 a begin 6
        1090 a end 6
        1090 stop
        """,
    )

    expect run_command("pack ties.txt -o ties.trace") == CommandResult {}
    expect run_command("rank ties.trace --slowest 20") == CommandResult {
      stdout: """
        The slowest 2 of 10 requests took at least 10 ticks. Tied and not ranked: 8.

        share  requests  ticks  worst id  cause
        49.5%         1    990         7  disk: serving a
        30.5%         2     16         7  own thread: running
        20.0%         1      4         1  own thread: asleep on a timer

        """,
    }
  })
}

test "a request of no ticks is counted, but not ranked" with scenarios {
  with_pool(() => {
    expect run_command("rank pool.trace --slowest 100") == CommandResult {
      stdout: """
        1 of 2 requests took at least 1 tick.

        share  requests  ticks  worst id  cause
        40.0%         1     40         1  worker: running
        30.0%         1     30         1  worker: asleep on a timer
        18.0%         1     18         1  own thread: running
         8.0%         1      8         1  lock l: free
         4.0%         1      4         1  unknown

        Events known to be missing: 2.
        Requests left out, for want of a matching begin and end: 1.

        """,
    }
  })
}

test "--slowest and --at-least can't both be given" with scenarios {
  with_pool(() => {
    expect run_command("rank pool.trace --slowest 5 --at-least 10")
      == failure(2, "give --slowest or --at-least, but not both (see --help)")
  })
}
