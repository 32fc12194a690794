// Who held each core at each tick, and which core each waiting thread got next.

part proofs/cores

import ./events { Actor, ActorId, Event, Tick, events_of, max_actors, next_serial, tick_of }
import ./timeline { recorded_state, state_before, state_up_to }
import ./track { Track }

pub type Occupancy = taken_by(ActorId) | idle | unknown

// The core that a thread was waiting for, and who had it.
pub data CoreWait { core: u32, occupancy: Occupancy }

// What a thread had to do with the cores, by its own events.
pub type Role =
  | holding(u32)
  | awaiting(u32?)  // There's no core if the wait ends in a stop.
  | asleep
  | in_doubt  // It could have held any core.

// The core of a thread's latest `run`, if it has had only begins and ends since, with none missing.
pub spec fn core_after(own: [Event]) -> u32? {
  last = try own.last()
  earlier = own[..own.size - 1]
  match last.change {
    :run(core) => core
    :begin(_) | :end(_) if earlier.last()?.serial == last.serial - 1 => core_after(earlier)
    else => none
  }
}

// A thread's role from the last of its earlier events up to the next.
pub spec fn role_up_to(earlier: [Event], next: Event) -> Role {
  previous = earlier.last()
  sleeps_until_stop = (previous?.change else :sleep) == :sleep
    and next.change == :stop
    and next.serial == (previous?.serial else -1) + 1

  match (state_up_to(:thread, previous, next), core_after(earlier), next.change) {
    (:running, some(core), _) => :holding(core)
    (:running, none, _) => :in_doubt
    (:waiting_for_core, _, :run(core)) => :awaiting(core)
    (:waiting_for_core, _, _) => :awaiting(none)
    (:unknown, _, _) if not sleeps_until_stop => :in_doubt
    else => :asleep
  }
}

// It's none for a lock or a device, and from a thread's last event on.
pub spec fn role_at(actors: [Actor], events: [Event], id: ActorId, tick: Int) -> Role? {
  opaque

  claim result is none or actors.get(id)?.kind == :thread

  if actors.get(id)?.kind != :thread { return none }
  own = events_of(events, id)
  next = try own.find_where(event => event.tick > tick)
  role_up_to(own[..next], own[next])
}

pub spec fn holds(actors: [Actor], events: [Event], id: ActorId, core: u32, tick: Int) -> Bool {
  role_at(actors, events, id, tick) == Role.holding(core)
}

pub spec fn could_hold(actors: [Actor], events: [Event], id: ActorId, tick: Int) -> Bool {
  actors.get(id)?.kind == :thread and role_at(actors, events, id, tick) is none | some(:in_doubt)
}

// Who the events say had a core at a tick. This is the rule, for claims to use.
pub spec fn recorded_occupancy(
  actors: [Actor],
  events: [Event],
  core: u32,
  tick: Int,
) -> Occupancy {
  opaque

  match holders_among(actors.size, actors, events, core, tick) {
    [holder] => :taken_by(holder)
    [] if every id: ActorId { not could_hold(actors, events, id, tick) } => :idle
    else => :unknown
  }
}

// The threads that hold a core, among the first `count` actors.
pub spec fn holders_among(
  count: Int,
  actors: [Actor],
  events: [Event],
  core: u32,
  tick: Int,
) -> [ActorId] {
  if count <= 0 { return [] }
  earlier = holders_among(count - 1, actors, events, core, tick)
  if ActorId.of(count - 1) is some(id) and holds(actors, events, id, core, tick) {
    earlier + [id]
  } else {
    earlier
  }
}

// It's none unless the thread is in a wait for a core that ends in a `run`.
pub spec fn recorded_wait(actors: [Actor], events: [Event], id: ActorId, tick: Int) -> CoreWait? {
  some(:awaiting(some(core))) = role_at(actors, events, id, tick) else return none
  CoreWait { core, occupancy: recorded_occupancy(actors, events, core, tick) }
}

// A thread's latest event, and the core that it has been on since its latest `run`, if that's
// known.
type Thread { last: Event? = none, core: u32? = none }

// Returns the thread's role from its latest event up to this one.
fn Thread.role_before(self, next: Event) -> Role {
  match state_before(:thread, @last, next) {
    :running => if @core is some(core) { :holding(core) } else { :in_doubt }
    :waiting_for_core => :awaiting(if next.change is :run(core) { core } else { none })
    // A timeline has no state for a sleep that never ends, but it takes no core.
    :unknown if @is_followed_by(next) and next.change is :stop and @is_asleep() => :asleep
    :unknown => :in_doubt
    else => :asleep
  }
}

fn Thread.is_followed_by(self, next: Event) -> Bool { next.serial == next_serial(@last) }
fn Thread.is_asleep(self) -> Bool { @last?.change is none | some(:sleep) }
fn Thread.now(self) -> Tick { tick_of(@last) }

fn Thread.after(self, event: Event) -> Thread {
  core: u32? = match event.change {
    :run(core) => core
    :begin(_) | :end(_) if @is_followed_by(event) => @core
    else => none
  }

  Thread { last: event, core }
}

// A thread that's in doubt could have held any core. That's kept once, and not in each core's
// track, which would take memory for every core at every loss.
pub type Cores {
  holders: Map<u32, Track<Occupancy>>,  // A core is idle here if no thread is known to hold it.
  doubt: Track<Bool>,                   // Whether any thread is in doubt.
  awaited: List<Track<u32?>>,           // For each actor. It only has a meaning during a wait.
}

// Whether each track says what these events do.
pub spec fn Cores.agrees_with(self, actors: [Actor], events: [Event]) -> Bool {
  has_holders(@holders, actors, events)
    and has_waits(@awaited, actors, events)
    and has_all_doubt(@doubt, actors, events)
}

pub spec fn Cores.actor_count(self) -> Int { @awaited.size }

// For a thread that's waiting for a core at this tick, returns that wait and a tick that it's the
// same up to, if the thread waits that long.
pub fn Cores.wait_at(self, thread: ActorId, tick: Tick) -> (CoreWait?, Tick) {
  proved require thread < @actor_count()

  claim never panics
  claim result.1 > tick or result.1 == Int.max_value()
  claim every later in tick..result.1 { @tracked_wait(thread, later) == result.0 }

  (awaited, wait_end) = @awaited[thread].stretch_at(tick)
  core = awaited else return (none, wait_end)
  (occupancy, end) = @occupancy_at(core, tick)
  (CoreWait { core, occupancy }, min(wait_end, end))
}

fn Cores.occupancy_at(self, core: u32, tick: Tick) -> (Occupancy, Tick) {
  claim result.1 > tick or result.1 == Int.max_value()
  claim every later in tick..result.1 { @tracked_occupancy(core, later) == result.0 }

  var end: Tick = Int.max_value()
  if @holders.get(core) is some(holders) {
    (occupancy, held_end) = holders.stretch_at(tick)
    if occupancy is not :idle { return (occupancy, held_end) }
    end = held_end
  }

  (is_in_doubt, doubt_end) = @doubt.stretch_at(tick)
  (if is_in_doubt { :unknown } else { :idle }, min(end, doubt_end))
}

// Builds Cores. Each event settles its thread's role since the one before it.
pub type CoresBuilder {
  cores: Cores,
  threads: List<Thread?>,  // For each actor. It's none for a lock or a device.
  pub readonly actors: ProofOnly<List<Actor>>,
  pub readonly events: ProofOnly<List<Event>> = proof_only([]),  // All that were added.
}
  claim has_threads(@threads, @actors, @events)
  claim has_holders(@cores.holders, @actors, @events)
  claim has_waits(@cores.awaited, @actors, @events)
  claim has_settled_doubt(@cores.doubt, @actors, @events)

pub fn CoresBuilder.new(actors: [Actor]) -> CoresBuilder {
  claim result.actors == actors and result.events.is_empty()

  awaited = List.filled(actors.size, Track<u32?>.new(none))
  CoresBuilder {
    cores: Cores { holders: Map(), doubt: Track.new(false), awaited },
    threads: actors.map(actor => if actor.kind == :thread { some(Thread {}) } else { none }),
    actors: proof_only(actors),
  }
}

pub fn CoresBuilder.add(edit self, event: Event) {
  proved require event.actor < @actors.size
  proved require every earlier in @events { earlier.tick <= event.tick }

  claim never panics
  claim terminates
  claim @events == old @events + [event] and @actors == old @actors

  spec before = @cores
  if @threads[event.actor] is some(thread) {
    (from, to) = (thread.now(), event.tick)
    spec role = role_up_to(events_of(@events, event.actor), event)
    proof event_settles_role(@actors, @events, event, thread)
    if from < to {
      @cores.settle(event.actor, thread.role_before(event), from, to)
    }

    proof tracks_follow(
      before,
      @cores,
      @actors,
      @events,
      @events + [event],
      event.actor,
      role,
      from,
      to,
    )
    @threads[event.actor] = thread.after(event)
  } else {
    proof event_settles_nothing(@cores, @actors, @events, event)
  }

  @events = proof_only(@events + [event])
}

// Records a thread's role for some ticks. Nothing has been recorded from `to` on.
fn Cores.settle(edit self, thread: ActorId, role: Role, from: Tick, to: Tick) {
  proved require thread < @awaited.size and from < to

  claim never panics
  claim terminates
  claim is_settled(old self, self, thread, role, from, to)

  match role {
    :holding(core) =>
      add_holder(edit @holders.get_or_insert(core, Track.new(:idle)), thread, from, to)
    :awaiting(core) => @awaited[thread].set_from(from, core)
    :asleep => {}
    :in_doubt => {
      @doubt.set_from(from, true)
      @doubt.set_from(to, false)
    }
  }
}

// A hold can reach back over many others, but a tick changes at most twice, and ticks that are
// unknown merge. So the work is in proportion to the holds.
fn add_holder(edit holders: Track<Occupancy>, thread: ActorId, from: Tick, to: Tick) {
  proved require from < to

  claim never panics
  claim terminates
  claim every tick: Tick {
    holders.value_at(tick) == with_holder((old holders).value_at(tick), thread, from, to, tick)
  }

  earlier = holders.since(from)
  var at = from
  while at < to {
    decreases to - at
    invariant every tick in 0..min(at, to) {
      holders.value_at(tick) == with_holder((old holders).value_at(tick), thread, from, to, tick)
    }

    (occupancy, end) = earlier.stretch_at(at)
    holders.set_from(at, if occupancy is :idle { :taken_by(thread) } else { :unknown })
    at = end
  }

  holders.set_from(to, :idle)
}

pub fn CoresBuilder.finish(take self) -> Cores {
  proved require @actors.size <= max_actors

  claim never panics
  claim terminates
  claim result.agrees_with(old @actors, old @events)

  spec (actors, events) = (@actors, @events)
  spec before = @cores
  threads = take @threads
  var cores = take @cores
  for done, entry in threads {
    // A thread is in doubt from its last event on.
    invariant every tick: Tick {
      cores.doubt.value_at(tick) == (before.doubt.value_at(tick) or has_ended(threads, done, tick))
    }

    if entry is some(thread) { cores.doubt.set_from(thread.now(), true) }
  }

  proof doubt_is_complete(before.doubt, cores.doubt, threads, actors, events)
  cores
}
