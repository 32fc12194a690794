// Random traces, and a plain model of who's to blame in them.
import random
import ./events { ActorId, Change, Event, Roster }
import ./samples { Blame }
import ./timeline { State }

const thread_count = 4
pub const lock_ids: List<ActorId> = [4, 5]
const actor_count = 7  // The last is a device.

pub fn random_roster() -> Roster {
  var roster = Roster.new()
  for id in 0..thread_count { roster.add(:thread, "thread/{id}") }
  for id in lock_ids { roster.add(:lock, "lock/{id}") }
  roster.add(:device, "disk")
  roster
}

// A trace that no real machine need have made. It has ties, circles of waits, and a few events that
// can't follow each other.
pub fn random_events(seed: Int) -> List<Event> {
  var rng = random.new(seed), all = List<Event>(), tick = 0, request = 0
  var open_requests: List<Int?> = List.filled(thread_count, none)
  for _ in 0..200 {
    tick += rng.below(3)
    actor = ActorId(rng.below(actor_count))
    own = all.filter(event => event.actor == actor)
    previous: Change = if rng.chance(0.05) { :preempt } else { own.last()?.change else :sleep }
    change: Change = if actor >= thread_count {
      if rng.chance(0.2) { :release } else { :grant(ActorId(rng.below(thread_count))) }
    } else if previous is :sleep {
      if rng.chance(0.1) { :alarm } else { :wake(ActorId(rng.below(actor_count))) }
    } else if previous is :preempt | :wake(_) | :alarm {
      :run(0)
    } else if rng.chance(0.6) {
      if rng.chance(0.2) { :preempt } else { :sleep }
    } else if open_requests[actor].take() is some(id) {
      :end(id)
    } else {
      request += 1
      open_requests[actor] = request
      :begin(request)
    }

    all.push(Event { tick, actor, serial: own.size, change })
  }

  for actor in 0..actor_count {
    serial = all.count(event => event.actor == actor)
    all.push(Event { tick, actor: ActorId(actor), serial, change: :stop })
  }

  all
}

// The model looks at one tick at a time, in the events themselves.
fn model_state(all: [Event], actor: ActorId, tick: Int) -> State {
  before = all.last_where(event => event.actor == actor and event.tick <= tick)
  after = all.first_where(event => event.actor == actor and event.tick > tick) else return :unknown
  if after.serial != (before?.serial else -1) + 1 { return :unknown }

  if actor >= thread_count {
    :grant(owner) = before?.change
      else return if after.change is :release { :unknown } else { :idle }
    return if lock_ids.has(actor) { :waiting_for(owner) } else { :serving(owner) }
  }

  match (before?.change else :sleep, after.change) {
    (:sleep, :wake(waker)) => :waiting_for(waker)
    (:sleep, :alarm) => :on_timer
    (:sleep, _) => :unknown
    (:preempt | :wake(_) | :alarm, :run(_) | :stop) => :waiting_for_core
    (:preempt | :wake(_) | :alarm, _) | (_, :run(_) | :wake(_) | :alarm) => :unknown
    else => :running
  }
}

pub fn model_blame(all: [Event], thread: ActorId, tick: Int) -> Blame {
  var chain: List<ActorId> = [thread]
  loop {
    state = model_state(all, chain[chain.size - 1], tick)
    :waiting_for(next) = state else return Blame { chain, state }
    if chain.has(next) { return Blame { chain, state: :unknown } }
    chain.push(next)
  }
}

pub fn with_losses(all: [Event], seed: Int, percent: Int) -> List<Event> {
  var rng = random.stream(seed, 1)
  all.filter(_ => rng.below(100) >= percent)
}
