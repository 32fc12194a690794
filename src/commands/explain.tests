// Which request `explain` picks, and the path that it prints.
import server/scenarios { CommandResult, run_command, write_file }
import ../main { failure, slow_second, with_pool, with_tool }
import ../trace_text

test "the spec's example: a second, of which the request's own thread ran for a millisecond"
    with scenarios {
  with_tool(() => {
    write_file("trace", trace_text.pack(slow_second))
    expect run_command(each("explain trace", "explain trace 1")) == CommandResult {
      stdout: """
        Request 1 took 1,000,000 ticks, from 1,000 to 1,001,000. Its own thread, handler, ran for 1,000.

            after      ticks  critical path
                0        600  handler: running
              600        400  handler > worker: running
            1,000      3,000  handler > worker > lock index > compactor: running
            4,000    695,000  handler > worker > lock index > compactor > disk: serving backup
          699,000    280,000  handler > worker > lock index > compactor > disk: serving compactor
          979,000     15,000  handler > worker > lock index > compactor: waiting for a core
          994,000      1,000  handler > worker > lock index > compactor: running
          995,000      4,600  handler > worker: running
          999,600        400  handler: running

        share    ticks  cause
        69.5%  695,000  disk: serving backup, behind lock index
        28.0%  280,000  disk: serving compactor, behind lock index
         1.5%   15,000  compactor: waiting for a core, behind lock index
         0.5%    5,000  worker: running
         0.4%    4,000  compactor: running, behind lock index
         0.1%    1,000  own thread: running

        """,
    }
  })
}

test "explain picks the slowest request, and says why it can't explain one" with scenarios {
  with_tool(() => {
    file = trace_text.pack("""
      thread t
      0 t begin 7
      1 t begin 3
      2 t begin 1
      3 t end 1
      5 t end 7
      6 t end 3
      6 t begin 4
      """)

    write_file("trace", file)
    expect run_command("explain trace").stdout.starts_with("Request 3 took 5 ticks")
    expect run_command("explain trace 1").stdout.starts_with("Request 1 took 1 tick,")
    expect run_command("explain trace 2") == failure(1, "the trace has no request 2")
    expect run_command("explain trace 4")
      == failure(1, "request 4 can't be explained, because its end event is missing")

    write_file("trace", file[..file.size - 1])
    expect run_command("explain trace") == CommandResult {
      exit_code: 1,
      stderr: "blocked: skipped 1 damaged page\nblocked: the trace has no complete request\n",
    }
  })
}

test "a pool is one cause, and a lock that's granted before the wakeup makes a circle"
    with scenarios {
  with_pool(() => {
    expect run_command("explain pool.trace") == CommandResult {
      stdout: """
        Request 1 took 100 ticks, from 0 to 100. Its own thread, a, ran for at least 18.

        after  ticks  critical path
            0     10  a: running
           10     20  a > worker/1: running
           30     30  a > worker/1: asleep on a timer
           60      5  a > worker/1: running
           65     15  a > worker/2: running
           80      8  a > lock l: free
           88      4  a > lock l: unknown
           92      8  a: running

        share  ticks  cause
        40.0%     40  worker: running
        30.0%     30  worker: asleep on a timer
        18.0%     18  own thread: running
         8.0%      8  lock l: free
         4.0%      4  unknown

        Events known to be missing: 2.
        Requests left out, for want of a matching begin and end: 1.

        """,
    }
  })
}

test "a request of no ticks has just its first line, and the closing ones" with scenarios {
  with_pool(() => {
    expect run_command("explain pool.trace 2") == CommandResult {
      stdout: """
        Request 2 took 0 ticks, from 100 to 100. Its own thread, a, ran for 0.

        Events known to be missing: 2.
        Requests left out, for want of a matching begin and end: 1.

        """,
    }
  })
}

// A recording that began on a busy machine.
const live = """
  thread a
  thread backup
  lock l
  device disk
  device net
  0 a run 0
  0 a begin 1
  10 a sleep
  300 l grant a
  300 a wake l
  300 a run 0
  310 l release
  310 a sleep
  400 disk grant a
  450 disk release
  450 a wake disk
  450 a run 0
  460 a sleep
  490 a wake net
  490 a run 0
  500 a end 1
  1000 a begin 2
  1000 disk grant backup
  1010 a sleep
  1100 disk grant a
  1120 disk grant backup
  1300 disk grant a
  1340 disk grant backup
  1900 disk release
  1950 a wake disk
  1950 a run 0
  2000 a end 2
  3000 a begin 3
  3000 disk grant backup
  3010 a sleep
  3100 a wake disk
  3100 a run 0
  3110 a sleep
  3150 disk grant backup
  3170 disk lost 1
  3200 disk grant backup
  3480 disk release
  3480 a wake disk
  3480 a run 0
  3500 a end 3
  4000 a lost 2
  4100 stop
  """

test "the time before a first event is unknown, unless that event is a stop" with scenarios {
  with_tool(() => {
    write_file("live.txt", live)
    expect run_command("pack live.txt -o live.trace") == CommandResult {}
    expect run_command("explain live.trace 1") == CommandResult {
      stdout: """
        Request 1 took 500 ticks, from 0 to 500. Its own thread, a, ran for at least 40.

        after  ticks  critical path
            0     10  a: running
           10    290  a > lock l: unknown
          300     10  a: running
          310     90  a > disk: unknown
          400     50  a > disk: serving a
          450     10  a: running
          460     30  a > net: idle
          490     10  a: running

        share  ticks  cause
        76.0%    380  unknown
        10.0%     50  disk: serving a
         8.0%     40  own thread: running
         6.0%     30  net: idle

        Events known to be missing: 3.

        """,
    }
  })
}

test "a device's work for others is blamed only up to a sleep's last turn" with scenarios {
  with_tool(() => {
    write_file("live.trace", trace_text.pack(live))
    expect run_command("explain live.trace 2") == CommandResult {
      stdout: """
        Request 2 took 1,000 ticks, from 1,000 to 2,000. Its own thread, a, ran for at least 60.

        after  ticks  critical path
            0     10  a: running
           10     90  a > disk: serving backup
          100     20  a > disk: serving a
          120    180  a > disk: serving backup
          300     40  a > disk: serving a
          340    560  a > disk: unknown
          900     50  a > disk: idle
          950     50  a: running

        share  ticks  cause
        56.0%    560  unknown
        27.0%    270  disk: serving backup
         6.0%     60  own thread: running
         6.0%     60  disk: serving a
         5.0%     50  disk: idle

        Events known to be missing: 3.

        """,
    }

    expect run_command("explain live.trace 3") == CommandResult {
      stdout: """
        Request 3 took 500 ticks, from 3,000 to 3,500. Its own thread, a, ran for at least 40.

        after  ticks  critical path
            0     10  a: running
           10     90  a > disk: serving backup
          100     10  a: running
          110     40  a > disk: serving backup
          150    330  a > disk: unknown
          480     20  a: running

        share  ticks  cause
        66.0%    330  unknown
        26.0%    130  disk: serving backup
         8.0%     40  own thread: running

        Events known to be missing: 3.

        """,
    }
  })
}
