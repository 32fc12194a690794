// Traces that are small, but whose requests have a great many waits or causes between them.
import tasks
import ./index
import ./ranking
import ./report
import ./samples { index_of }
import ./trace_file
import ./trace_text

// The thread `main` sleeps once in each of `ticks` ticks, each time for a different thread. Those
// wait in turn for one of `chains` chains of threads, each `depth` long, and each a cause of its
// own. `slow` requests last throughout, and between any two of their ids are `quick` that take a
// tick.
data Shape { ticks: Int, chains: Int, depth: Int, slow: Int = 1, quick: Int = 0 }

fn Shape.text(self) -> Text {
  var text = "thread main\n"
  for tick in 0..@ticks { text.add("thread via/{tick}\n") }
  for chain in 0..@chains {
    for level in 0..@depth { text.add("thread c{chain}/{level}\n") }
  }

  ids = List.filled_by(@slow * (@quick + 1), id => id)
  for id in ids { text.add("0 main begin {id}\n") }
  for tick in 0..@ticks {
    text.add("{tick} main sleep\n{tick + 1} main wake via/{tick}\n{tick + 1} main run 0\n")
    if tick == 0 {
      for id in ids.filter(id => id % (@quick + 1) != 0) { text.add("1 main end {id}\n") }
    }
  }

  for id in ids.filter(id => id % (@quick + 1) == 0) { text.add("{@ticks} main end {id}\n") }
  for tick in 0..@ticks { text.add("{@ticks} via/{tick} wake c{tick % @chains}/0\n") }
  for chain in 0..@chains {
    for level in 1..@depth {
      text.add("{@ticks} c{chain}/{level - 1} wake c{chain}/{level}\n")
    }

    text.add("{@ticks} c{chain}/{@depth - 1} alarm\n")
  }

  text + "{@ticks} stop"
}

// Ranks all the requests in at most this many megabytes, and returns the number of causes.
fn causes_within(megabytes: Int, shape: Shape) -> Int {
  built = index_of(shape.text())
  tasks.isolated(limits: tasks.Limits { memory: megabytes << 20 }, () => {
    ranking.rank(built, :slowest(100)).standings.size
  })
}

test "switching between deep chains takes little memory" {
  expect causes_within(4, Shape { ticks: 1000, chains: 2, depth: 1000 }) == 2
}

test "ranking many requests that have many causes takes little memory" {
  expect causes_within(16, Shape { ticks: 2000, chains: 2000, depth: 1, slow: 200, quick: 255 })
    == 2000
}

test "whatever its shape, a trace is explained and ranked in 50 times its size" {
  shape = Shape {
    ticks: each(1, 2000),
    chains: each(1, 2, 2000),
    depth: each(1, 20, 400),
    slow: each(1, 200),
    quick: each(0, 255),
  }

  // The other shapes would take too long to write down, or to walk.
  if shape.chains * shape.depth > 2000 or shape.ticks * shape.depth * shape.slow > 1_000_000 {
    return
  }

  file = trace_text.pack(shape.text())
  text = tasks.isolated(limits: tasks.Limits { memory: (256 << 10) + 50 * file.size }, () => {
    built = index.build(trace_file.open(file))
    report.explain(built, built.slowest(), _ => {})
    report.ranking_text(built, ranking.rank(built, :slowest(100)))
  })

  count = (shape.slow * (shape.quick + 1)).with_commas()
  expect text.starts_with("{count} of {count} request")
}
