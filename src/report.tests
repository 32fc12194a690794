import ./samples { index_of }

fn explanation(text: Str) -> Text {
  built = index_of(text)
  var output = List<u8>()
  explain(built, built.requests[0], piece => output.extend(piece))
  output.utf8_lossy()
}

expect percent(0, 7) == "0.0%" and percent(2, 3) == "66.7%" and percent(1, 2000) == "0.1%"
expect percent(Int.max_value(), Int.max_value()) == "100.0%"
expect with_commas(i128(Int.max_value()) * 10) == "92,233,720,368,547,758,070"

test "a wide total is written like an Int" (total: Size) {
  expect with_commas(total) == total.with_commas()
}

test "unknown time is shown where it fell, and the trace's losses are listed" {
  expect explanation("""
    thread a
    thread pool/1
    lock l
    device disk
    0 a begin 1
    1 a sleep
    3 l grant pool/1
    6 pool/1 alarm
    10 pool/1 lost 1000
    10 pool/1 begin 2
    15 l release
    15 a wake l
    15 a run 0
    15 a sleep
    20 a wake disk
    20 a run 0
    20 a end 1
    20 disk stop
    """)
    == """
      Request 1 took 20 ticks, from 0 to 20. Its own thread, a, ran for at least 1.

      after  ticks  critical path
          0      1  a: running
          1      2  a > lock l: free
          3      3  a > lock l > pool/1: asleep on a timer
          6      9  a > lock l > pool/1: unknown
         15      5  a > disk: idle

      share  ticks  cause
      45.0%      9  unknown
      25.0%      5  disk: idle
      15.0%      3  pool: asleep on a timer, behind lock l
      10.0%      2  lock l: free
       5.0%      1  own thread: running

      Events known to be missing: 1,000.
      Threads, locks and devices whose recording ends without a stop: 3.
      Requests left out, for want of a matching begin and end: 1.

      """
}

test "a request of no ticks has no tables" {
  expect explanation("thread a\n4 a begin 1\n4 a end 1\n4 stop")
    == "Request 1 took 0 ticks, from 4 to 4. Its own thread, a, ran for 0.\n"
}
