import ./model {
  model_core_wait, model_held_core, model_occupancy, random_core_events, random_roster,
  thread_count, with_losses,
}
import ./samples { contents_of }
import ./trace_text

fn cores_of(actors: [Actor], all: [Event]) -> Cores {
  var builder = CoresBuilder.new(actors)
  for event in all { builder.add(event) }
  builder.finish()
}

// Core 0 at each of the first ten ticks: its holder's name, a dot if it's idle, or a question mark.
fn core_zero(events: Str) -> Text {
  trace = contents_of(trace_text.pack("thread a\nthread b\nthread c\nlock l\ndevice d\n{events}"))
  cores = cores_of(trace.actors, trace.events)
  ticks: List<Text> = List.filled_by(10, tick => match cores.occupancy_at(0, tick).0 {
    :taken_by(holder) => trace.actors[holder].name
    :idle => "."
    :unknown => "?"
  })

  ticks.join("")
}

test "a core is held from a run, through begins and ends, and other cores don't count" {
  expect core_zero("0 b run 1\n2 a alarm\n3 a run 0\n4 a begin 1\n5 a end 1\n7 a sleep\n9 stop")
    == "...aaaa..?"
}

test "two holders contradict each other, but one that holds for no ticks doesn't" {
  expect core_zero("""
    0 a run 0
    1 b alarm
    1 b run 0
    1 b preempt
    2 b run 0
    4 b preempt
    5 b run 0
    6 c alarm
    6 c run 0
    7 a sleep
    7 b sleep
    10 stop
    """)
    == "aa??a??ccc"
}

test "a thread that runs on no known core could have held any, unless another one holds it" {
  start = each(
    "0 a begin 1",
    "0 a run 0\n0 a lost 1\n0 a begin 1",
    "0 a run 1\n0 a lost 1\n0 a begin 1",
    "0 a run 0\n0 a preempt\n0 a begin 1",
  )

  expect core_zero("{start}\n2 b alarm\n2 b run 0\n4 b sleep\n6 a sleep\n10 stop") == "??bb??...."
}

test "a sleep that lasts until a stop leaves no doubt, unless an event is missing" {
  expect core_zero("0 a run 1\n2 a sleep\n6 a stop\n10 b stop\n10 c stop") == "......????"
  expect core_zero("0 a run 1\n2 a sleep\n3 a lost 1\n10 stop") == "..????????"
  expect core_zero("0 a run 1\n2 a sleep\n10 b stop\n10 c stop") == "..????????"
  expect core_zero("10 a stop\n10 b stop") == "??????????"
}

test "a lock's or a device's missing events leave no doubt" {
  expect core_zero("3 l lost 1\n4 l release\n10 a stop\n10 b stop\n10 c stop") == ".........."
}

test "every core and every wait matches a plain model, for as long as it's said to" (seed: Int) {
  all = with_losses(random_core_events(seed), seed, each(0, 10))
  cores = cores_of(random_roster().actors, all)
  end = all[all.size - 1].tick + 2
  for core in [0, 1, 2, u32.max_value()] {
    expected = List.filled_by(end, tick => model_occupancy(all, core, tick))
    for tick in 0..end {
      (occupancy, until) = cores.occupancy_at(core, tick)
      expect until > tick and expected[tick..min(until, end)].all(other => other == occupancy)
    }
  }

  for thread in 0..thread_count {
    for tick in 0..end {
      if model_core_wait(all, ActorId(thread), tick) is some(wait) {
        expect cores.wait_at(ActorId(thread), tick).0 == wait
      }
    }
  }
}

test "losing events makes a core unknown, or leaves one of its holders" (seed: Int) {
  all = random_core_events(seed)
  actors = random_roster().actors
  (whole, lossy) = (cores_of(actors, all), cores_of(actors, with_losses(all, seed, each(3, 30))))
  for core in [0, 1, u32.max_value()] {
    for tick in 0..=all[all.size - 1].tick {
      truth = whole.occupancy_at(core, tick).0
      match lossy.occupancy_at(core, tick).0 {
        :taken_by(holder) => {
          expect model_held_core(all, holder, tick) == core
          expect truth == :taken_by(holder) or truth is :unknown
        }
        :idle => { expect truth is :idle }
        :unknown => {}
      }
    }
  }
}
