import random
import ./events { Change, Event, Roster }
import ./samples { Blame, blame_by_tick, index_of, index_of_events }

// The path of the trace's first request, with a line such as "0-5 a>b running" for each piece.
fn path_of(text: Str) -> List<Text> {
  built = index_of(text)
  var walker = Walker.new(built)
  path = walker.walk(built, built.requests[0])
  path.pieces.map(piece => {
    names = path.chain(piece).map(actor => built.actors[actor].name)
    state = match piece.state {
      :serving(owner) => "serving {built.actors[owner].name}"
      else => "{piece.state}".trim_prefix(":")
    }

    "{piece.from}-{piece.to} {names.join(">")} {state}"
  })
}

test "a worker is blamed only while it's awaited, and a bystander never" {
  expect path_of("""
    thread a
    thread worker
    thread bystander
    device disk
    0 a run 0
    0 worker run 1
    0 bystander run 2
    5 a begin 1
    10 a sleep
    15 disk grant bystander
    20 worker sleep
    30 disk grant worker
    40 disk release
    42 worker wake disk
    45 worker run 1
    50 a wake worker
    55 a run 0
    60 a end 1
    99 stop
    """)
    == [
      "5-10 a running",
      "10-20 a>worker running",
      "20-30 a>worker>disk serving bystander",
      "30-40 a>worker>disk serving worker",
      "40-42 a>worker>disk idle",
      "42-45 a>worker waiting_for_core",
      "45-50 a>worker running",
      "50-55 a waiting_for_core",
      "55-60 a running",
    ]
}

test "a thread that jumps a lock's queue isn't blamed for what it did before" {
  expect path_of("""
    thread a
    thread first
    thread jumper
    lock l
    0 a run 0
    0 first run 1
    0 jumper run 2
    0 l grant first
    0 a begin 1
    10 a sleep
    20 first sleep
    30 first alarm
    30 first run 1
    35 jumper sleep
    40 l grant jumper
    40 jumper wake l
    40 jumper run 2
    50 l grant a
    50 a wake l
    50 a run 0
    50 a end 1
    99 stop
    """)
    == [
      "0-10 a running",
      "10-20 a>l>first running",
      "20-30 a>l>first on_timer",
      "30-40 a>l>first running",
      "40-50 a>l>jumper running",
    ]
}

test "a gap in the waker's events is unknown, and the rest is still explained" {
  expect path_of("""
    thread a
    thread worker
    0 a begin 1
    0 worker run 1
    10 a sleep
    20 worker preempt
    40 worker lost 2
    40 worker run 1
    50 a wake worker
    50 a run 0
    50 a end 1
    99 stop
    """)
    == [
      "0-10 a running",
      "10-20 a>worker running",
      "20-40 a>worker unknown",
      "40-50 a>worker running",
    ]
}

test "waits that form a circle are unknown" {
  expect path_of("""
    thread a
    thread b
    0 a begin 1
    0 a sleep
    9 a wake b
    9 b wake a
    9 a run 0
    9 a end 1
    """)
    == ["0-9 a>b unknown"]
}

test "a request of no ticks has no pieces, and the longest possible has one" {
  expect path_of("thread a\n0 a begin 1\n0 a end 1") == []
  expect path_of("thread a\n0 a begin 1\n9223372036854775807 a end 1")
    == ["0-9223372036854775807 a running"]
}

const thread_count = 4
const lock_ids: List<ActorId> = [4, 5]
const actor_count = 7  // The last is a device.

fn random_roster() -> Roster {
  var roster = Roster.new()
  for id in 0..thread_count { roster.add(:thread, "thread/{id}") }
  for id in lock_ids { roster.add(:lock, "lock/{id}") }
  roster.add(:device, "disk")
  roster
}

// A trace that no real machine need have made. It has ties, circles of waits, and a few events that
// can't follow each other.
fn random_events(seed: Int) -> List<Event> {
  var rng = random.new(seed), all = List<Event>(), tick = 0, request = 0
  var open_requests: List<Int?> = List.filled(thread_count, none)
  for _ in 0..200 {
    tick += rng.below(3)
    actor = ActorId(rng.below(actor_count))
    own = all.filter(event => event.actor == actor)
    previous: Change = if rng.chance(0.05) { :preempt } else { own.last()?.change else :sleep }
    change: Change = if actor >= thread_count {
      if rng.chance(0.2) { :release } else { :grant(ActorId(rng.below(thread_count))) }
    } else if previous is :sleep {
      if rng.chance(0.1) { :alarm } else { :wake(ActorId(rng.below(actor_count))) }
    } else if previous is :preempt | :wake(_) | :alarm {
      :run(0)
    } else if rng.chance(0.6) {
      if rng.chance(0.2) { :preempt } else { :sleep }
    } else if open_requests[actor].take() is some(id) {
      :end(id)
    } else {
      request += 1
      open_requests[actor] = request
      :begin(request)
    }

    all.push(Event { tick, actor, serial: own.size, change })
  }

  for actor in 0..actor_count {
    serial = all.count(event => event.actor == actor)
    all.push(Event { tick, actor: ActorId(actor), serial, change: :stop })
  }

  all
}

// The model looks at one tick at a time, in the events themselves.
fn model_state(all: [Event], actor: ActorId, tick: Int) -> State {
  before = all.last_where(event => event.actor == actor and event.tick <= tick)
  after = all.first_where(event => event.actor == actor and event.tick > tick) else return :unknown
  if after.serial != (before?.serial else -1) + 1 { return :unknown }

  if actor >= thread_count {
    :grant(owner) = before?.change else return :idle
    return if lock_ids.has(actor) { :waiting_for(owner) } else { :serving(owner) }
  }

  match (before?.change else :sleep, after.change) {
    (:sleep, :wake(waker)) => :waiting_for(waker)
    (:sleep, :alarm) => :on_timer
    (:sleep, _) => :unknown
    (:preempt | :wake(_) | :alarm, :run(_) | :stop) => :waiting_for_core
    (:preempt | :wake(_) | :alarm, _) | (_, :run(_) | :wake(_) | :alarm) => :unknown
    else => :running
  }
}

fn model_blame(all: [Event], thread: ActorId, tick: Int) -> Blame {
  var chain: List<ActorId> = [thread]
  loop {
    state = model_state(all, chain[chain.size - 1], tick)
    :waiting_for(next) = state else return Blame { chain, state }
    if chain.has(next) { return Blame { chain, state: :unknown } }
    chain.push(next)
  }
}

fn with_losses(all: [Event], seed: Int, percent: Int) -> List<Event> {
  var rng = random.stream(seed, 1)
  all.filter(_ => rng.below(100) >= percent)
}

test "every tick's blame matches a plain model" (seed: Int) {
  all = with_losses(random_events(seed), seed, each(0, 10))
  built = index_of_events(random_roster(), all)
  var walker = Walker.new(built)
  for request in built.requests {
    path = walker.walk(built, request)
    expect blame_by_tick(path) == List.filled_by(
      request.duration(),
      i => model_blame(all, request.thread, request.begin + i),
    )
    for piece in path.pieces {
      waiters = path.chain(piece).reversed()[1..].filter(actor => lock_ids.has(actor))
      expect path.links[piece.link].lock == waiters.first()
    }
  }
}

test "losing events only ever turns blame into unknown" (seed: Int) {
  all = random_events(seed)
  whole = index_of_events(random_roster(), all)
  lossy = index_of_events(random_roster(), with_losses(all, seed, each(3, 30)))
  var walker = Walker.new(whole)
  for request in lossy.requests {
    expect whole.requests.has(request)
    truth = blame_by_tick(walker.walk(whole, request))
    for i, blame in blame_by_tick(walker.walk(lossy, request)) {
      if blame.state is :unknown {
        expect blame.chain == truth[i].chain.first_items(blame.chain.size)
      } else {
        expect blame == truth[i]
      }
    }
  }
}
