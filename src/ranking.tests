import ./events { Roster }
import ./samples { index_of, index_of_events }
import ./trace_file
import ./workload

const own_running = Cause.own(:running)
const rare_timer = Cause.own(:on_timer)
const common_disk = Cause.other(1, :idle, none)

// Each request runs for a tick, and then sleeps for so many ticks until the given event.
fn index_of_waits(waits: [(Int, Str)]) -> Index {
  var text = "thread t\ndevice disk\n", now = 0
  for id, (ticks, wakeup) in waits {
    end = now + 1 + ticks
    text.add("{now} t begin {id}\n{now + 1} t sleep\n")
    text.add("{end} t {wakeup}\n{end} t run 0\n{end} t end {id}\n")
    now = end
  }

  index_of("{text}{now} stop")
}

test "a shared cause outranks both a freak delay and a tick that every request has" {
  built =
    index_of_waits([(999_999_999, "alarm"), (9, "wake disk"), (99, "wake disk"), (99, "wake disk")])
  expect rank(built, :slowest(100)).standings == [
    Standing {
      cause: common_disk,
      votes: 2_880_000_000,
      ticks: 207,
      requests: 3,
      worst_ticks: 99,
      worst_request: 2,
    },
    Standing {
      cause: rare_timer,
      votes: 999_999_999,
      ticks: 999_999_999,
      requests: 1,
      worst_ticks: 999_999_999,
      worst_request: 0,
    },
    Standing {
      cause: own_running,
      votes: 120_000_001,
      ticks: 4,
      requests: 4,
      worst_ticks: 1,
      worst_request: 0,
    },
  ]
}

test "the slowest share is rounded up, and ties at the cut go to the lowest ids" {
  built = index_of_waits([(4, "alarm"), (9, "alarm"), (1, "alarm"), (4, "alarm")])
  cases: List<(Slowness, Int, List<Int>, Int)> = [
    (:slowest(1), 10, [1], 0),
    (:slowest(25), 10, [1], 0),
    (:slowest(26), 5, [0, 1], 1),
    (:slowest(51), 5, [0, 1, 3], 0),
    (:slowest(100), 2, [0, 1, 2, 3], 0),
    (:at_least(5), 5, [0, 1, 3], 0),
    (:at_least(6), 6, [1], 0),
    (:at_least(11), 11, [], 0),
  ]

  for (slowness, threshold, ids, tied) in cases {
    ranking = rank(built, slowness)
    expect ranking.slow.threshold == threshold and ranking.slow.tied == tied
    expect ranking.slow.requests.map(request => Int(request.id)) == ids
  }
}

test "a request of no ticks is never slow" {
  built = each(index_of_events(Roster.new(), []), index_of("thread t\n3 t begin 1\n3 t end 1"))
  expect rank(built, each(Slowness.slowest(100), Slowness.at_least(0)))
    == Ranking { slow: SlowRequests { requests: [], threshold: 1, tied: 0 }, standings: [] }
}

test "a share that reaches down to requests of no ticks leaves them out, and not as ties" {
  built = index_of("thread t\n3 t begin 1\n3 t end 1\n3 t begin 2\n5 t end 2")
  expect rank(built, :slowest(100)).slow
    == SlowRequests { requests: built.requests[1..], threshold: 1, tied: 0 }
}

test "totals can be larger than any tick" {
  last = Int.max_value()
  built = index_of("thread t\n0 t begin 1\n0 t begin 2\n{last} t end 1\n{last} t end 2")
  expect rank(built, :slowest(100)).standings.map(standing => (standing.ticks, standing.votes))
    == [(i128(last) * 2, 2 * whole_vote)]
}

test "over several batches, every tick of every slow request is counted once" {
  file = workload.record(workload.Plan { requests: 900, cores: 2, loss: each(0, 5), seed: 3 })
  built = index.build(trace_file.open(file))
  standings = rank(built, :at_least(1200)).standings
  slow = built.requests.filter(request => request.end - request.begin >= 1200)
  expect slow.size > 2 * min_batch_size
  expect standings.sum(standing => standing.ticks) == slow.sum(request => request.duration())
  expect standings.map(standing => -standing.votes).is_sorted()

  var walker = Walker.new(built)
  groups = Groups.new(built.actors)
  tallies = slow.map(request => groups.tally(walker.walk(built, request)))
  for standing in standings {
    ticks = tallies.map(tally => tally.get(standing.cause) else 0)
    expect standing.ticks == ticks.sum() and standing.requests == ticks.count(n => n > 0)
    expect standing.votes
      == List.filled_by(slow.size, i => ticks[i] * whole_vote / slow[i].duration()).sum()
    expect standing.worst_ticks == ticks.max()
    expect standing.worst_request == ticks.find(standing.worst_ticks).map(i => slow[i].id)
  }
}
