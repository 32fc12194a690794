// Random traces, and a plain model of who's to blame in them.
import random
import ./cores { CoreWait, Occupancy }
import ./events { ActorId, Change, Event, Roster }
import ./index { Scope }
import ./requests { Request }
import ./samples { Blame }
import ./timeline { State }

pub const thread_count = 4
pub const lock_ids: List<ActorId> = [4, 5]
const disk: ActorId = 6
const actor_count = 7

pub fn random_roster() -> Roster {
  var roster = Roster.new()
  for id in 0..thread_count { roster.add(:thread, "thread/{id}") }
  for id in lock_ids { roster.add(:lock, "lock/{id}") }
  roster.add(:device, "disk")
  roster
}

// A trace that no real machine need have made. It has ties, circles of waits, and a few events that
// can't follow each other.
pub fn random_events(seed: Int) -> List<Event> {
  var rng = random.new(seed), all = List<Event>(), tick = 0, request = 0
  var open_requests: List<Int?> = List.filled(thread_count, none)
  for _ in 0..200 {
    tick += rng.below(3)
    actor = ActorId(rng.below(actor_count))
    own = all.filter(event => event.actor == actor)
    previous: Change = if rng.chance(0.05) { :preempt } else { own.last()?.change else :sleep }
    change: Change = if actor >= thread_count {
      if rng.chance(0.2) { :release } else { :grant(ActorId(rng.below(thread_count))) }
    } else if previous is :sleep {
      if rng.chance(0.1) { :alarm } else { :wake(ActorId(rng.below(actor_count))) }
    } else if previous is :preempt | :wake(_) | :alarm {
      :run(0)
    } else if rng.chance(0.6) {
      if rng.chance(0.2) { :preempt } else { :sleep }
    } else if open_requests[actor].take() is some(id) {
      :end(id)
    } else {
      request += 1
      open_requests[actor] = request
      :begin(request)
    }

    all.push(Event { tick, actor, serial: own.size, change })
  }

  for actor in 0..actor_count { record(edit all, tick, ActorId(actor), :stop) }
  all
}

// The threads mostly sleep on a busy disk, and go back to sleep in the tick at which they wake.
pub fn random_disk_events(seed: Int) -> List<Event> {
  var rng = random.stream(seed, 3), all = List<Event>(), tick = 0
  var open_requests: List<Int?> = List.filled(thread_count, none)
  for step in 0..100 {
    tick += rng.below(3)
    thread = ActorId(rng.below(thread_count))
    target = if rng.chance(0.7) { disk } else { ActorId(rng.below(actor_count)) }
    if target >= thread_count and rng.chance(0.7) {
      record(edit all, tick, target, if rng.chance(0.2) { :release } else { :grant(thread) })
      continue
    }

    record(edit all, tick, thread, :wake(target))
    record(edit all, tick, thread, :run(0))
    if open_requests[thread] is none {
      open_requests[thread] = step
      record(edit all, tick, thread, :begin(step))
    } else if rng.chance(0.3) and open_requests[thread].take() is some(id) {
      record(edit all, tick, thread, :end(id))
    }

    record(edit all, tick, thread, :sleep)
  }

  for actor in 0..actor_count { record(edit all, tick, ActorId(actor), :stop) }
  all
}

fn record(edit all: List<Event>, tick: Int, actor: ActorId, change: Change) {
  all.push(Event { tick, actor, serial: all.count(event => event.actor == actor), change })
}

// The model looks at one tick at a time, in the events themselves.
fn model_state(all: [Event], actor: ActorId, tick: Int) -> State {
  before = all.last_where(event => event.actor == actor and event.tick <= tick)
  after = all.first_where(event => event.actor == actor and event.tick > tick) else return :unknown
  if after.serial != (before?.serial else -1) + 1 { return :unknown }

  if actor >= thread_count {
    last = before else return if after.change is :stop { :idle } else { :unknown }
    :grant(owner) = last.change else return if after.change is :release { :unknown } else { :idle }
    return if lock_ids.has(actor) { :waiting_for(owner) } else { :serving(owner) }
  }

  match (before?.change else :sleep, after.change) {
    (:sleep, :wake(waker)) => :waiting_for(waker)
    (:sleep, :alarm) => :on_timer
    (:sleep, _) => :unknown
    (:preempt | :wake(_) | :alarm, :run(_) | :stop) => :waiting_for_core
    (:preempt | :wake(_) | :alarm, _) | (_, :run(_) | :wake(_) | :alarm) => :unknown
    else => :running
  }
}

// Whether the disk may have finished with a thread that's asleep on it.
fn model_is_done_with(all: [Event], sleeper: ActorId, tick: Int) -> Bool {
  slept = all.last_where(event => event.actor == sleeper and event.tick <= tick)?.tick else 0
  wakeup = all.first_where(event => event.actor == sleeper and event.tick > tick)
    else panic("the disk ends the sleep")
  earlier = List.filled_by(tick - slept, i => model_state(all, disk, slept + i))
  later = List.filled_by(wakeup.tick - tick - 1, i => model_state(all, disk, tick + 1 + i))
  (earlier.has(:serving(sleeper)) or earlier.has(:unknown)) and not later.has(:serving(sleeper))
}

fn model_blame(all: [Event], thread: ActorId, tick: Int) -> Blame {
  var chain: List<ActorId> = [thread]
  loop {
    state = model_state(all, chain[chain.size - 1], tick)
    if state is :serving(owner) and chain is [.., sleeper, _] and owner != sleeper {
      if model_is_done_with(all, sleeper, tick) { return Blame { chain, state: :unknown } }
    }

    :waiting_for(next) = state else return Blame { chain, state }
    if chain.has(next) { return Blame { chain, state: :unknown } }
    chain.push(next)
  }
}

// The same events on several cores. Two threads often have the same one, and each actor stops at a
// tick of its own, which for some is early.
pub fn random_core_events(seed: Int) -> List<Event> {
  var rng = random.stream(seed, 2), all = List<Event>()
  var serials: List<Size?> = List.filled(actor_count, 0)  // It's none once the actor has stopped.
  cores: List<u32> = [0, 1, 4_294_967_295]
  for event in random_events(seed) {
    serial = serials[event.actor] else continue
    change: Change = if rng.chance(0.005) {
      :stop
    } else if event.change is :run(_) {
      :run(cores[rng.below(cores.size)])
    } else {
      event.change
    }

    all.push(Event { ..event, change })
    serials[event.actor] = if change is :stop { none } else { serial + 1 }
  }

  all
}

pub fn model_held_core(all: [Event], thread: ActorId, tick: Int) -> u32? {
  if model_state(all, thread, tick) is not :running { return none }
  own = all.filter(event => event.actor == thread and event.tick <= tick)
  since_run = own[(try own.find_last_where(event => event.change is :run(_)))..]
  :run(core) = since_run[0].change else panic("it's a run")
  is_whole = since_run[since_run.size - 1].serial - since_run[0].serial == since_run.size - 1
  if is_whole and since_run[1..].all(event => event.change is :begin(_) | :end(_)) {
    core
  } else {
    none
  }
}

fn model_could_have_held(all: [Event], thread: ActorId, tick: Int) -> Bool {
  before = all.last_where(event => event.actor == thread and event.tick <= tick)
  after = all.first_where(event => event.actor == thread and event.tick > tick) else return true
  sleeps_until_stop = (before?.change else :sleep) is :sleep
    and after.change is :stop
    and after.serial == (before?.serial else -1) + 1

  match model_state(all, thread, tick) {
    :unknown => not sleeps_until_stop
    :running => model_held_core(all, thread, tick) is none
    else => false
  }
}

pub fn model_occupancy(all: [Event], core: u32, tick: Int) -> Occupancy {
  threads = List.filled_by(thread_count, id => ActorId(id))
  match threads.filter(thread => model_held_core(all, thread, tick) == core) {
    [holder] => :taken_by(holder)
    [] if not threads.any(thread => model_could_have_held(all, thread, tick)) => :idle
    else => :unknown
  }
}

pub fn model_core_wait(all: [Event], thread: ActorId, tick: Int) -> CoreWait? {
  if model_state(all, thread, tick) is not :waiting_for_core { return none }
  next = try all.first_where(event => event.actor == thread and event.tick > tick)
  :run(core) = next.change else return none
  CoreWait { core, occupancy: model_occupancy(all, core, tick) }
}

fn model_blame_with_cores(all: [Event], thread: ActorId, tick: Int) -> Blame {
  blame = model_blame(all, thread, tick)
  Blame { ..blame, core_wait: model_core_wait(all, blame.chain[blame.chain.size - 1], tick) }
}

// Returns the blame for each tick of a request.
pub fn model_blame_by_tick(all: [Event], request: Request, scope: Scope = Scope {}) -> List<Blame> {
  List.filled_by(request.end - request.begin, i => if scope.core_holders {
    model_blame_with_cores(all, request.thread, request.begin + i)
  } else {
    model_blame(all, request.thread, request.begin + i)
  })
}

// The requests that began once, and whose thread then had every one of its events up to a stop,
// none of them the request's end.
pub fn model_unfinished(all: [Event]) -> List<Request> {
  all.filter_map(first => {
    :begin(id) = first.change else return none
    if all.count(event => event.change is :begin(named) | :end(named) and named == id) > 1 {
      return none
    }

    since = all.filter(event => event.actor == first.actor and event.serial > first.serial)
    stop = try since.first_where(event => event.change is :stop)
    if since.size < stop.serial - first.serial { return none }
    Request { id, thread: first.actor, is_unfinished: true, begin: first.tick, end: stop.tick }
  })
}

pub fn with_losses(all: [Event], seed: Int, percent: Int) -> List<Event> {
  var rng = random.stream(seed, 1)
  all.filter(_ => rng.below(100) >= percent)
}
