// What `--unfinished` adds to `explain` and `rank`.
import server/scenarios { CommandResult, run_command, write_file }
import ../main { failure, failure_after_losses, with_pool, with_tool }
import ../trace_text

const hung: [u8] = embed "../../examples/hung.txt"

test "without --unfinished, a stuck request is left out" with scenarios {
  with_tool(() => {
    write_file("hung.trace", trace_text.pack(hung))
    expect run_command("explain hung.trace") == CommandResult {
      stdout: """
        Request 1 took 40 ticks, from 0 to 40. Its own thread, handler/1, ran for 40.

        after  ticks  critical path
            0     40  handler/1: running

         share  ticks  cause
        100.0%     40  own thread: running

        Threads, locks and devices whose recording ends without a stop: 1.
        Requests left out, for want of a matching begin and end: 3.

        """,
    }

    expect run_command("explain hung.trace 2")
      == failure(1, "request 2 can't be explained, because its end event is missing")
  })
}

test "--unfinished explains and ranks the requests that were still going" with scenarios {
  with_tool(() => {
    write_file("hung.trace", trace_text.pack(hung))
    expect run_command("explain hung.trace --unfinished") == CommandResult {
      stdout: """
        Request 2 is unfinished after 1,000 ticks, from 100 to 1,100. Its own thread, handler/1, ran for at least 50.

        after  ticks  critical path
            0     20  handler/1: running
           20    700  handler/1 > lock index > compactor > disk: serving compactor
          720     50  handler/1 > lock index > compactor: running
          770     30  handler/1: running
          800    200  handler/1: unknown

        share  ticks  cause
        70.0%    700  disk: serving compactor, behind lock index
        20.0%    200  unknown
         5.0%     50  own thread: running
         5.0%     50  compactor: running, behind lock index

        Threads, locks and devices whose recording ends without a stop: 1.
        Requests unfinished when the recording stopped: 2.
        Requests left out, for want of a matching begin and end: 1.

        """,
    }

    expect run_command("explain hung.trace 3 --unfinished --core-holders") == CommandResult {
      stdout: """
        Request 3 is unfinished after 500 ticks, from 300 to 800. Its own thread, handler/2, ran for 40.

        after  ticks  critical path
            0     10  handler/2: running
           10    300  handler/2 > core 1: taken by batch
          310     30  handler/2: running
          340    160  handler/2: waiting for a core

        share  ticks  cause
        60.0%    300  a core: taken by batch
        32.0%    160  own thread: waiting for a core
         8.0%     40  own thread: running

        Threads, locks and devices whose recording ends without a stop: 1.
        Requests unfinished when the recording stopped: 2.
        Requests left out, for want of a matching begin and end: 1.

        """,
    }

    expect run_command("rank hung.trace --unfinished --at-least 100") == CommandResult {
      stdout: """
        2 of 3 requests took at least 100 ticks.

        share  requests  ticks  worst id  cause
        46.0%         1    460         3  own thread: waiting for a core
        35.0%         1    700         2  disk: serving compactor, behind lock index
        10.0%         1    200         2  unknown
         6.5%         2     90         2  own thread: running
         2.5%         1     50         2  compactor: running, behind lock index

        Threads, locks and devices whose recording ends without a stop: 1.
        Requests unfinished when the recording stopped: 2.
        Requests left out, for want of a matching begin and end: 1.

        """,
    }
  })
}

test "--unfinished leaves a finished request alone, and one whose thread has no stop out"
    with scenarios {
  with_tool(() => {
    write_file("hung.trace", trace_text.pack(hung))
    expect run_command("explain hung.trace 1 --unfinished") == CommandResult {
      stdout: """
        Request 1 took 40 ticks, from 0 to 40. Its own thread, handler/1, ran for 40.

        after  ticks  critical path
            0     40  handler/1: running

         share  ticks  cause
        100.0%     40  own thread: running

        Threads, locks and devices whose recording ends without a stop: 1.
        Requests unfinished when the recording stopped: 2.
        Requests left out, for want of a matching begin and end: 1.

        """,
    }

    expect run_command("explain hung.trace 4 --unfinished")
      == failure(1, "request 4 can't be explained, because its end event is missing")
  })
}

test "--unfinished doesn't take in an id that's used twice" with scenarios {
  with_pool(() => {
    expect run_command("explain pool.trace 3 --unfinished") == failure_after_losses(
      2,
      "request 3 can't be explained, because it doesn't begin once and then end once, on the same thread",
    )
  })
}
