// Traces that are small, but whose requests have a great many waits or causes between them.
import tasks
import ./ranking
import ./samples { index_of }

// The thread `main` sleeps once in each of `ticks` ticks, each time for a different thread. Those
// wait in turn for one of `chains` chains of threads, each `depth` long, and each a cause of its
// own. `slow` requests last throughout, and between any two of their ids are `quick` that take a
// tick.
data Shape { ticks: Int, chains: Int, depth: Int, slow: Int = 1, quick: Int = 0 }

fn Shape.text(self) -> Text {
  var text = "thread main\n"
  for tick in 0..@ticks { text.add("thread via/{tick}\n") }
  for chain in 0..@chains {
    for level in 0..@depth { text.add("thread c{chain}/{level}\n") }
  }

  ids = List.filled_by(@slow * (@quick + 1), id => id)
  for id in ids { text.add("0 main begin {id}\n") }
  for tick in 0..@ticks {
    text.add("{tick} main sleep\n{tick + 1} main wake via/{tick}\n{tick + 1} main run 0\n")
    if tick == 0 {
      for id in ids.filter(id => id % (@quick + 1) != 0) { text.add("1 main end {id}\n") }
    }
  }

  for id in ids.filter(id => id % (@quick + 1) == 0) { text.add("{@ticks} main end {id}\n") }
  for tick in 0..@ticks { text.add("{@ticks} via/{tick} wake c{tick % @chains}/0\n") }
  for chain in 0..@chains {
    for level in 1..@depth {
      text.add("{@ticks} c{chain}/{level - 1} wake c{chain}/{level}\n")
    }

    text.add("{@ticks} c{chain}/{@depth - 1} alarm\n")
  }

  text + "{@ticks} stop"
}

// Ranks all the requests in at most this many megabytes, and returns the number of causes.
fn causes_within(megabytes: Int, shape: Shape) -> Int {
  built = index_of(shape.text())
  tasks.isolated(limits: tasks.Limits { memory: megabytes << 20 }, () => {
    ranking.rank(built, :slowest(100)).standings.size
  })
}

test "switching between deep chains takes little memory" {
  expect causes_within(4, Shape { ticks: 1000, chains: 2, depth: 1000 }) == 2
}

test "ranking many requests that have many causes takes little memory" {
  expect causes_within(16, Shape { ticks: 2000, chains: 2000, depth: 1, slow: 200, quick: 255 })
    == 2000
}
