import ./events { Event }
import ./index { Scope }
import ./model {
  lock_ids, model_blame_by_tick, random_core_events, random_disk_events, random_events,
  random_roster, with_losses,
}
import ./ranking
import ./samples { Blame, index_of, index_of_events }

fn explanation_of(built: Index, request: Request) -> Text {
  var output = List<u8>()
  explain(built, request, piece => output.extend(piece))
  output.utf8_lossy()
}

fn explanation(text: Str, scope: Scope = Scope {}) -> Text {
  built = index_of(text, scope)
  explanation_of(built, built.requests[0])
}

expect percent(0, 7) == "0.0%" and percent(2, 3) == "66.7%" and percent(1, 2000) == "0.1%"
expect percent(Int.max_value(), Int.max_value()) == "100.0%"

expect missing_events_warning(i128(Int.max_value()) * 10)
  == "events known to be missing: 92,233,720,368,547,758,070"

test "a wide total is written like an Int" (total: Size) {
  expect missing_events_warning(total) == "events known to be missing: {total.with_commas()}"
}

test "a cause's ticks have commas even if they outgrow an Int" {
  last = Int.max_value()
  built = index_of("thread t\n0 t begin 1\n0 t begin 2\n{last} t end 1\n{last} t end 2")
  expect ranking_text(built, ranking.rank(built, :slowest(100)))
    .contains("  18,446,744,073,709,551,614  ")
}

test "unknown time is shown where it fell, and the trace's losses are listed" {
  expect explanation("""
    thread a
    thread pool/1
    lock l
    device disk
    0 l release
    0 a begin 1
    1 a sleep
    3 l grant pool/1
    6 pool/1 alarm
    10 pool/1 lost 1000
    10 pool/1 begin 2
    15 l release
    15 a wake l
    15 a run 0
    15 a sleep
    20 a wake disk
    20 a run 0
    20 a end 1
    20 disk stop
    """)
    == """
      Request 1 took 20 ticks, from 0 to 20. Its own thread, a, ran for at least 1.

      after  ticks  critical path
          0      1  a: running
          1      2  a > lock l: free
          3      3  a > lock l > pool/1: asleep on a timer
          6      9  a > lock l > pool/1: unknown
         15      5  a > disk: idle

      share  ticks  cause
      45.0%      9  unknown
      25.0%      5  disk: idle
      15.0%      3  pool: asleep on a timer, behind lock l
      10.0%      2  lock l: free
       5.0%      1  own thread: running

      Events known to be missing: 1,000.
      Threads, locks and devices whose recording ends without a stop: 3.
      Requests left out, for want of a matching begin and end: 1.

      """
}

test "a request of no ticks has no tables" {
  expect explanation("thread a\n4 a begin 1\n4 a end 1\n4 stop")
    == "Request 1 took 0 ticks, from 4 to 4. Its own thread, a, ran for 0.\n"
}

test "unfinished requests are counted after the other losses, and before those left out" {
  expect explanation(
    """
      thread a
      thread b
      3 a lost 2
      3 a begin 1
      3 b begin 2
      4 a stop
      """,
    Scope { unfinished: true },
  ) == """
    Request 1 is unfinished after 1 tick, from 3 to 4. Its own thread, a, ran for 1.

    after  ticks  critical path
        0      1  a: running

     share  ticks  cause
    100.0%      1  own thread: running

    Events known to be missing: 2.
    Threads, locks and devices whose recording ends without a stop: 1.
    Requests unfinished when the recording stopped: 1.
    Requests left out, for want of a matching begin and end: 1.

    """
}

test "a count of unfinished requests can stand alone, and isn't printed if there are none" {
  begins = List.filled_by(1000, id => "4 a begin {id}\n").join("")
  expect explanation("thread a\n{begins}4 stop", Scope { unfinished: true }) == """
    Request 0 is unfinished after 0 ticks, from 4 to 4. Its own thread, a, ran for 0.

    Requests unfinished when the recording stopped: 1,000.

    """

  expect explanation("thread a\n4 a begin 1\n4 a end 1\n4 stop", Scope { unfinished: true })
    == "Request 1 took 0 ticks, from 4 to 4. Its own thread, a, ran for 0.\n"
}

// The lines of a table below its heading, each as its first two columns and the rest.
fn rows_of(paragraph: Str) -> List<(Text, Text, Text)> {
  paragraph.lines()[1..].map(line => {
    words = line.words().list()
    (Text(words[0]), Text(words[1]), words[2..].join(" "))
  })
}

const printed_names: List<Text> = [
  "thread/0", "thread/1", "thread/2", "thread/3", "lock lock/4", "lock lock/5", "disk",
]

fn model_doing(blame: Blame) -> Text {
  if blame.core_wait is some(wait) {
    return match wait.occupancy {
      :taken_by(holder) => "taken by thread/{holder}"
      :idle => "idle"
      :unknown => "unknown"
    }
  }

  match blame.state {
    :running => "running"
    :waiting_for_core => "waiting for a core"
    :on_timer => "asleep on a timer"
    :serving(owner) => "serving thread/{owner}"
    :idle => if lock_ids.has(blame.chain[blame.chain.size - 1]) { "free" } else { "idle" }
    :unknown => "unknown"
    :waiting_for(_) => panic("the model follows every wait")
  }
}

fn model_piece(blame: Blame) -> Text {
  core = if blame.core_wait is some(wait) { " > core {wait.core}" } else { "" }
  "{blame.chain.map(id => printed_names[id]).join(" > ")}{core}: {model_doing(blame)}"
}

fn model_cause(blame: Blame) -> Text {
  if model_doing(blame) == "unknown" { return "unknown" }
  last = blame.chain.size - 1
  subject = if blame.core_wait is not none {
    "a core"
  } else if last == 0 {
    "own thread"
  } else {
    printed_names[blame.chain[last]].cut('/').0
  }

  lock = if blame.chain[..last].any(id => lock_ids.has(id)) { ", behind lock lock" } else { "" }
  "{subject}: {model_doing(blame).cut('/').0}{lock}"
}

test "what's printed for each tick and each cause is what a plain model says" (seed: Int) {
  core_holders = each(false, true)
  whole = if core_holders {
    random_core_events(seed)
  } else {
    each(random_events(seed), random_disk_events(seed))
  }

  all = with_losses(whole, seed, each(0, 10))
  scope = Scope { core_holders, unfinished: each(false, true) }
  built = index_of_events(random_roster(), all, scope)
  for request in built.requests.filter(request => request.end > request.begin) {
    duration = request.end - request.begin
    blames = model_blame_by_tick(all, request, scope)
    text = explanation_of(built, request)
    paragraphs = text.split_text("\n\n").list()

    own_ticks = blames.count(blame => blame.chain.size == 1 and blame.state is :running)
    hedge = if blames.any(blame => blame.state is :unknown) { "at least " } else { "" }
    has_end = all.any(event => event.change == :end(request.id))
    verb = if has_end { "took" } else { "is unfinished after" }
    expect paragraphs[0]
      == "Request {request.id} {verb} {duration.with_noun("tick", "ticks")}, "
        + "from {request.begin} to {request.end}. "
        + "Its own thread, thread/{request.thread}, ran for {hedge}{own_ticks}."

    var printed = List<Text>()
    for (after, ticks, piece) in rows_of(paragraphs[1]) {
      expect after == "{printed.size}"
      if piece.contains(" > core ") or piece.contains(" > disk: ") {
        expect printed.last() != piece
      }

      printed.grow_by(ticks.to_int() else panic("ticks are a number"), piece)
    }

    expect printed == blames.map(blame => model_piece(blame))

    // The largest total comes first, and those that tie are in order of first appearance.
    var totals = Map<Text, Int>()
    for blame in blames { totals.increment(model_cause(blame)) }
    expect rows_of(paragraphs[2])
      == totals.entry_list()
        .sorted_by(entry => -entry.value)
        .map(entry => { (percent(entry.value, duration), "{entry.value}", entry.key) })
  }
}

test "a ranking prints each cause's average share, and keeps ties in order of first appearance" {
  built = index_of("""
    thread t
    device disk
    0 t begin 50      # half on the disk, and half running
    0 t sleep
    2000 t wake disk
    2000 t run 0
    4000 t end 50
    4000 t begin 60   # all on a timer
    4000 t sleep
    4010 t alarm
    4010 t run 0
    4010 t end 60
    4010 t begin 70   # half running, and half on the disk
    9010 t sleep
    14010 t wake disk
    14010 t run 0
    14010 t end 70
    14010 t begin 80  # a quarter waiting for a core, and the rest on a timer
    14010 t preempt
    14015 t run 0
    14015 t sleep
    14030 t alarm
    14030 t run 0
    14030 t end 80
    14030 t begin 90  # too quick to count
    14039 t end 90
    14039 stop
    """)

  expect ranking_text(built, ranking.rank(built, :at_least(10))) == """
    4 of 5 requests took at least 10 ticks.

    share  requests  ticks  worst id  cause
    43.8%         2     25        80  own thread: asleep on a timer
    25.0%         2  7,000        70  disk: idle
    25.0%         2  7,000        70  own thread: running
     6.3%         1      5        80  own thread: waiting for a core

    """
}

test "a trace with the largest ticks and losses is still explained and ranked" (seed: Int) {
  all = random_events(seed)
  scale = Int.max_value() / all[all.size - 1].tick
  stretched = all.map(event => {
    lost = if event.serial < 20 { 0 } else { (1 << 56) - all.size }
    Event { ..event, tick: event.tick * scale, serial: event.serial + lost }
  })

  built = index_of_events(random_roster(), stretched, Scope { core_holders: each(false, true) })
  for request in built.requests {
    expect explanation_of(built, request)
      .starts_with("Request {request.id} took {(request.end - request.begin).with_commas()} tick")
  }

  slow = built.requests.count(request => request.end > request.begin)
  text = ranking_text(built, ranking.rank(built, :slowest(100)))
  expect text.starts_with("{slow} of {built.requests.size} request")
  expect text.contains("Events known to be missing: ")
}

test "waits that touch are one line only if they read the same, and one that ends in a stop stays" {
  expect explanation(
    """
      thread a
      thread worker
      thread hog
      0 a begin 1
      0 a sleep
      0 hog run 4294967295
      0 worker alarm
      3 worker run 4294967295
      3 worker preempt
      5 hog preempt
      5 hog run 4294967295
      7 worker run 4294967295
      7 worker preempt
      9 worker run 0
      9 worker preempt
      10 worker stop
      10 a wake worker
      10 a run 0
      10 a end 1
      10 a stop
      10 hog stop
      """,
    Scope { core_holders: true },
  ) == """
    Request 1 took 10 ticks, from 0 to 10. Its own thread, a, ran for 0.

    after  ticks  critical path
        0      7  a > worker > core 4294967295: taken by hog
        7      2  a > worker > core 0: idle
        9      1  a > worker: waiting for a core

    share  ticks  cause
    70.0%      7  a core: taken by hog
    20.0%      2  a core: idle
    10.0%      1  worker: waiting for a core

    """
}

test "a core's unknown ticks are one line whatever hid them, and don't change the first line" {
  expect explanation(
    """
      thread a
      thread b
      thread c
      0 a begin 1
      0 a preempt
      0 b run 0
      0 c run 0
      4 b sleep
      4 c stop
      9 a run 0
      10 a end 1
      10 a stop
      10 b stop
      """,
    Scope { core_holders: true },
  ) == """
    Request 1 took 10 ticks, from 0 to 10. Its own thread, a, ran for 1.

    after  ticks  critical path
        0      9  a > core 0: unknown
        9      1  a: running

    share  ticks  cause
    90.0%      9  unknown
    10.0%      1  own thread: running

    """
}
