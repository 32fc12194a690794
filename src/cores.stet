// Who held each core at each tick, and which core each waiting thread got next.

import ./events { Actor, ActorId, Event, Tick }
import ./timeline { state_before }
import ./track { Track }

pub type Occupancy = taken_by(ActorId) | idle | unknown

// The core that a thread was waiting for, and who had it.
pub data CoreWait { core: u32, occupancy: Occupancy }

// What a thread had to do with the cores, by its own events.
type Role =
  | holding(u32)
  | awaiting(u32?)  // There's no core if the wait ends in a stop.
  | asleep
  | in_doubt  // It could have held any core.

// A thread's latest event, and the core that it has been on since its latest `run`, if that's
// known.
type Thread { last: Event? = none, core: u32? = none }

// Returns the thread's role from its latest event up to this one.
fn Thread.role_before(self, next: Event) -> Role {
  match state_before(:thread, @last, next) {
    :running => if @core is some(core) { :holding(core) } else { :in_doubt }
    :waiting_for_core => :awaiting(if next.change is :run(core) { core } else { none })
    // A timeline has no state for a sleep that never ends, but it takes no core.
    :unknown if @is_followed_by(next) and next.change is :stop and @is_asleep() => :asleep
    :unknown => :in_doubt
    else => :asleep
  }
}

fn Thread.is_followed_by(self, next: Event) -> Bool { next.serial == (@last?.serial else -1) + 1 }
fn Thread.is_asleep(self) -> Bool { @last?.change is none | some(:sleep) }
fn Thread.now(self) -> Tick { @last?.tick else 0 }

fn Thread.after(self, event: Event) -> Thread {
  core: u32? = match event.change {
    :run(core) => core
    :begin(_) | :end(_) if @is_followed_by(event) => @core
    else => none
  }

  Thread { last: event, core }
}

// A thread that's in doubt could have held any core. That's kept once, and not in each core's
// track, which would take memory for every core at every loss.
pub type Cores {
  holders: Map<u32, Track<Occupancy>>,  // A core is idle here if no thread is known to hold it.
  doubt: Track<Bool>,                   // Whether any thread is in doubt.
  awaited: List<Track<u32?>>,           // For each actor. It only has a meaning during a wait.
}

// For a thread that's waiting for a core at this tick, returns that wait and a tick that it's the
// same up to, if the thread waits that long.
pub fn Cores.wait_at(self, thread: ActorId, tick: Tick) -> (CoreWait?, Tick) {
  (awaited, wait_end) = @awaited[thread].stretch_at(tick)
  core = awaited else return (none, wait_end)
  (occupancy, end) = @occupancy_at(core, tick)
  (CoreWait { core, occupancy }, min(wait_end, end))
}

fn Cores.occupancy_at(self, core: u32, tick: Tick) -> (Occupancy, Tick) {
  var end: Tick = Int.max_value()
  if @holders.get(core) is some(holders) {
    (occupancy, held_end) = holders.stretch_at(tick)
    if occupancy is not :idle { return (occupancy, held_end) }
    end = held_end
  }

  (is_in_doubt, doubt_end) = @doubt.stretch_at(tick)
  (if is_in_doubt { :unknown } else { :idle }, min(end, doubt_end))
}

// Builds Cores. Each event settles its thread's role since the one before it.
pub type Tracker {
  cores: Cores,
  threads: List<Thread?>,  // For each actor. It's none for a lock or a device.
}

pub fn Tracker.new(actors: [Actor]) -> Tracker {
  awaited = List.filled(actors.size, Track<u32?>.new(none))
  Tracker {
    cores: Cores { holders: Map(), doubt: Track.new(false), awaited },
    threads: actors.map(actor => if actor.kind == :thread { some(Thread {}) } else { none }),
  }
}

// Events have to be added in order of time.
pub fn Tracker.add(edit self, event: Event) {
  thread = @threads[event.actor] else return
  (from, to) = (thread.now(), event.tick)
  if from < to {
    match thread.role_before(event) {
      :holding(core) =>
        add_holder(edit @cores.holders.get_or_insert(core, Track.new(:idle)), event.actor, from, to)
      :awaiting(core) => @cores.awaited[event.actor].set_from(from, core)
      :asleep => {}
      :in_doubt => {
        @cores.doubt.set_from(from, true)
        @cores.doubt.set_from(to, false)
      }
    }
  }

  @threads[event.actor] = thread.after(event)
}

// No tick from `to` on has a holder yet. A hold can reach back over many others, but a tick changes
// at most twice, and ticks that are unknown merge. So the work is in proportion to the holds.
fn add_holder(edit holders: Track<Occupancy>, thread: ActorId, from: Tick, to: Tick) {
  earlier = holders.since(from)
  var tick = from
  while tick < to {
    (occupancy, end) = earlier.stretch_at(tick)
    holders.set_from(tick, if occupancy is :idle { :taken_by(thread) } else { :unknown })
    tick = end
  }

  holders.set_from(to, :idle)
}

pub fn Tracker.finish(take self) -> Cores {
  var cores = take @cores
  for entry in @threads {
    if entry is some(thread) { cores.doubt.set_from(thread.now(), true) }
  }

  cores
}
