import ./critical_path { Walker }
import ./index { Index, Losses }
import ./trace_file

const usual = Plan { requests: 300, cores: 4, loss: 0, seed: 1 }

fn index_of_run(plan: Plan) -> Index {
  file = record(plan)
  index.build(trace_file.open(file))
}

test "a seed repeats its run" {
  expect record(usual) == record(usual)
  expect record(usual) != record(Plan { ..usual, seed: 2 })
}

test "a whole trace has every request, no unknown time, and no blame for the metrics thread" {
  plan = Plan { ..usual, requests: each(0, 1, 300), cores: each(1, 4) }
  built = index_of_run(plan)
  expect built.requests.size == plan.requests and built.incomplete == []
  expect built.losses == Losses { events: 0, unstopped_actors: 0, damaged_pages: 0 }

  var walker = Walker.new(built)
  for request in built.requests {
    path = walker.walk(built, request)
    expect path.pieces.all(piece => piece.state is not :unknown)
    expect path.pieces.all(
      piece => path.chain(built, piece).all(actor => built.actors[actor].name != "metrics")
    )
  }
}

test "a lossy trace is of the same run" {
  whole = index_of_run(usual)
  lossy = index_of_run(Plan { ..usual, loss: 10 })
  expect lossy.losses.events > 0 and 200 < lossy.requests.size < 300
  expect lossy.requests.all(request => whole.requests.has(request))
  expect index_of_run(Plan { ..usual, loss: 100 }).requests == []
}
