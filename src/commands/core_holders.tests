// What `--core-holders` adds to `explain` and `rank`.
import server/scenarios { CommandResult, run_command, write_file }
import ../main { with_tool }
import ../trace_text

const busy_cores: [u8] = embed "../../examples/busy-cores.txt"

test "--core-holders says who had the cores" with scenarios {
  with_tool(() => {
    write_file("busy.trace", trace_text.pack(busy_cores))
    expect run_command("explain busy.trace 1 --core-holders") == CommandResult {
      stdout: """
        Request 1 took 100 ticks, from 0 to 100. Its own thread, handler/1, ran for 22.

        after  ticks  critical path
            0     10  handler/1: running
           10     50  handler/1 > lock index > compactor > core 0: taken by batch/1
           60      6  handler/1 > lock index > compactor > core 0: idle
           66      4  handler/1 > lock index > compactor: running
           70     18  handler/1 > core 1: taken by batch/2
           88     12  handler/1: running

        share  ticks  cause
        50.0%     50  a core: taken by batch, behind lock index
        22.0%     22  own thread: running
        18.0%     18  a core: taken by batch
         6.0%      6  a core: idle, behind lock index
         4.0%      4  compactor: running, behind lock index

        """,
    }

    expect run_command("explain busy.trace 1") == CommandResult {
      stdout: """
        Request 1 took 100 ticks, from 0 to 100. Its own thread, handler/1, ran for 22.

        after  ticks  critical path
            0     10  handler/1: running
           10     56  handler/1 > lock index > compactor: waiting for a core
           66      4  handler/1 > lock index > compactor: running
           70     18  handler/1: waiting for a core
           88     12  handler/1: running

        share  ticks  cause
        56.0%     56  compactor: waiting for a core, behind lock index
        22.0%     22  own thread: running
        18.0%     18  own thread: waiting for a core
         4.0%      4  compactor: running, behind lock index

        """,
    }

    expect run_command("rank busy.trace --slowest 100 --core-holders") == CommandResult {
      stdout: """
        2 of 2 requests took at least 50 ticks.

        share  requests  ticks  worst id  cause
        39.0%         2     48         2  a core: taken by batch
        25.0%         1     50         1  a core: taken by batch, behind lock index
        21.0%         2     32         1  own thread: running
        10.0%         1     10         2  a core: taken by handler
         3.0%         1      6         1  a core: idle, behind lock index
         2.0%         1      4         1  compactor: running, behind lock index

        """,
    }
  })
}

test "--core-holders names a sole holder despite losses, and no other" with scenarios {
  with_tool(() => {
    file = trace_text.pack("""
      thread a
      thread b
      thread c
      0 a run 0
      0 a begin 1
      0 c run 1
      10 a preempt
      10 b alarm
      10 b run 0
      10 c lost 2
      35 b sleep
      40 a run 0
      50 a end 1
      50 a begin 2
      50 c begin 3
      60 a preempt
      68 c end 3
      68 c sleep
      80 a run 1
      80 a preempt
      80 b alarm
      80 b run 0
      90 c alarm
      90 c run 0
      93 b sleep
      100 c sleep
      100 a run 0
      130 a end 2
      130 stop
      """)

    write_file("lossy.trace", file)
    expect run_command("explain lossy.trace 1 --core-holders") == CommandResult {
      stdout: """
        Request 1 took 50 ticks, from 0 to 50. Its own thread, a, ran for 20.

        after  ticks  critical path
            0     10  a: running
           10     25  a > core 0: taken by b
           35      5  a > core 0: unknown
           40     10  a: running

        share  ticks  cause
        50.0%     25  a core: taken by b
        40.0%     20  own thread: running
        10.0%      5  unknown

        Events known to be missing: 2.

        """,
    }

    expect run_command("explain lossy.trace --core-holders") == CommandResult {
      stdout: """
        Request 2 took 80 ticks, from 50 to 130. Its own thread, a, ran for 40.

        after  ticks  critical path
            0     10  a: running
           10      8  a > core 1: unknown
           18     12  a > core 1: idle
           30     10  a > core 0: taken by b
           40      3  a > core 0: unknown
           43      7  a > core 0: taken by c
           50     30  a: running

        share  ticks  cause
        50.0%     40  own thread: running
        15.0%     12  a core: idle
        13.8%     11  unknown
        12.5%     10  a core: taken by b
         8.8%      7  a core: taken by c

        Events known to be missing: 2.

        """,
    }

    expect run_command("rank lossy.trace --core-holders --at-least 50") == CommandResult {
      stdout: """
        2 of 3 requests took at least 50 ticks.

        share  requests  ticks  worst id  cause
        45.0%         2     60         2  own thread: running
        31.3%         2     35         1  a core: taken by b
        11.9%         2     16         2  unknown
         7.5%         1     12         2  a core: idle
         4.4%         1      7         2  a core: taken by c

        Events known to be missing: 2.

        """,
    }
  })
}
