// Traces that are small, but whose requests have a great many waits or causes between them.
import tasks
import ./index { Scope }
import ./ranking
import ./report
import ./samples { index_of }
import ./trace_file
import ./trace_text

// The thread `main` sleeps once in each of `ticks` ticks, each time for a different thread. Those
// wait in turn for one of `chains` chains of threads, each `depth` long, and each a cause of its
// own. `slow` requests last throughout, and between any two of their ids are `quick` that take a
// tick.
data Shape { ticks: Int, chains: Int, depth: Int, slow: Int = 1, quick: Int = 0 }

fn Shape.text(self) -> Text {
  var text = "thread main\n"
  for tick in 0..@ticks { text.add("thread via/{tick}\n") }
  for chain in 0..@chains {
    for level in 0..@depth { text.add("thread c{chain}/{level}\n") }
  }

  ids = List.filled_by(@slow * (@quick + 1), id => id)
  for id in ids { text.add("0 main begin {id}\n") }
  for tick in 0..@ticks {
    text.add("{tick} main sleep\n{tick + 1} main wake via/{tick}\n{tick + 1} main run 0\n")
    if tick == 0 {
      for id in ids.filter(id => id % (@quick + 1) != 0) { text.add("1 main end {id}\n") }
    }
  }

  for id in ids.filter(id => id % (@quick + 1) == 0) { text.add("{@ticks} main end {id}\n") }
  for tick in 0..@ticks { text.add("{@ticks} via/{tick} wake c{tick % @chains}/0\n") }
  for chain in 0..@chains {
    for level in 1..@depth {
      text.add("{@ticks} c{chain}/{level - 1} wake c{chain}/{level}\n")
    }

    text.add("{@ticks} c{chain}/{@depth - 1} alarm\n")
  }

  text + "{@ticks} stop"
}

// Ranks all the requests in at most this many megabytes, and returns the number of causes.
fn causes_within(megabytes: Int, shape: Shape) -> Int {
  built = index_of(shape.text())
  tasks.isolated(limits: tasks.Limits { memory: megabytes << 20 }, () => {
    ranking.rank(built, :slowest(100)).standings.size
  })
}

// Allows 50 times the trace's size, and a little for what even an empty trace needs.
fn in_proportion_to(file: [u8]) -> tasks.Limits {
  tasks.Limits { memory: (256 << 10) + 50 * file.size }
}

// Explains the slowest request and ranks them all within that limit, and returns the ranking.
fn ranked_in_proportion(file: [u8], scope: Scope = Scope {}) -> Text {
  tasks.isolated(limits: in_proportion_to(file), () => {
    built = index.build(trace_file.open(file), scope)
    report.explain(built, built.slowest(), _ => {})
    report.ranking_text(built, ranking.rank(built, :slowest(100)))
  })
}

test "switching between deep chains takes little memory" {
  expect causes_within(4, Shape { ticks: 1000, chains: 2, depth: 1000 }) == 2
}

test "ranking many requests that have many causes takes little memory" {
  expect causes_within(16, Shape { ticks: 2000, chains: 2000, depth: 1, slow: 200, quick: 255 })
    == 2000
}

test "whatever its shape, a trace is explained and ranked in 50 times its size" {
  shape = Shape {
    ticks: each(1, 2000),
    chains: each(1, 2, 2000),
    depth: each(1, 20, 400),
    slow: each(1, 200),
    quick: each(0, 255),
  }

  // The other shapes would take too long to write down, or to walk.
  if shape.chains * shape.depth > 2000 or shape.ticks * shape.depth * shape.slow > 1_000_000 {
    return
  }

  file = trace_text.pack(shape.text())
  text = ranked_in_proportion(file, Scope { core_holders: each(false, true) })
  count = (shape.slow * (shape.quick + 1)).with_commas()
  expect text.starts_with("{count} of {count} request")
}

// In each round, `main` waits for another core. One of the hogs holds it for a tick, then it's
// unknown for a tick since `flaky` loses an event, and then it's idle.
fn rounds_text(rounds: Int, hogs: Int) -> Text {
  var text = "thread main\nthread flaky\n"
  for hog in 0..hogs { text.add("thread hog/{hog}\n") }
  text.add("0 main begin 1\n")
  for round in 0..rounds {
    (now, hog, core) = (3 * round, "hog/{round % hogs}", round * 1_000_000)
    text.add("{now} main preempt\n{now} {hog} alarm\n{now} {hog} run {core}\n")
    text.add("{now + 1} {hog} sleep\n{now + 1} flaky alarm\n")
    text.add("{now + 2} flaky lost 1\n{now + 2} flaky sleep\n{now + 3} main run {core}\n")
  }

  text + "{3 * rounds} main end 1\n{3 * rounds} stop"
}

test "however many cores, threads and losses it has, a trace's cores take 50 times its size" {
  file = trace_text.pack(rounds_text(4000, hogs: each(1, 4000)))
  text = ranked_in_proportion(file, Scope { core_holders: true })
  expect text.contains("""
    33.3%         1  4,000         1  a core: taken by hog
    33.3%         1  4,000         1  unknown
    33.3%         1  4,000         1  a core: idle
    """)
}

test "a trace of nothing but unfinished requests is explained and ranked in 50 times its size" {
  begins = List.filled_by(each(1, 20_000), id => "0 main begin {id}\n")
  file = trace_text.pack("thread main\n{begins.join("")}9 stop")
  text = ranked_in_proportion(file, Scope { unfinished: true })
  expect text.ends_with("when the recording stopped: {begins.size.with_commas()}.\n")
}

test "however many devices and threads it has, a trace's turns take 50 times its size" {
  (devices, threads) = each((1, 10_000), (100, 100), (10_000, 1))
  var text = ""
  for device in 0..devices { text.add("device d{device}\n") }
  for thread in 0..threads { text.add("thread t{thread}\n") }
  for thread in 0..threads {
    for device in 0..devices { text.add("{thread} d{device} grant t{thread}\n") }
  }

  file = trace_text.pack("{text}{threads} stop")
  built = tasks.isolated(limits: in_proportion_to(file), () => index.build(trace_file.open(file)))
  expect built.turns.size == devices
}
