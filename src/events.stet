// What a trace records: a roster of threads, locks and devices, and the events that happen to them.

must not panic

pub type Tick = Int where it >= 0
pub type RequestId = Int where it >= 0

// A position in the roster.
pub type ActorId = u32
pub const max_actors = 1 << 32

pub type Kind = thread | lock | device
pub data Actor { kind: Kind, name: Text }

pub type Change =
  | run(u32)          // The thread gets this core.
  | preempt           // The thread loses its core, but could go on.
  | sleep             // The thread gives up its core to wait.
  | wake(ActorId)     // The thread's wait for this thread, lock or device is over.
  | alarm             // The thread's wait for a timer is over.
  | begin(RequestId)  // The thread begins a request.
  | end(RequestId)    // The thread finishes a request.
  | grant(ActorId)    // The lock or device now belongs to this thread.
  | release           // The lock or device now belongs to nobody.
  | stop              // The recording is over. Without this, losing the last events wouldn't show.

// Each actor's events are numbered 0, 1, 2… in `serial`, so a lost one leaves a gap in the numbers.
pub data Event { tick: Tick, actor: ActorId, serial: Size, change: Change }

// Before its first event, an actor has no last one. It's then at tick 0, and number 0 comes next.
pub fn tick_of(last: Event?) -> Tick { last?.tick else 0 }
pub fn next_serial(last: Event?) -> Int { (last?.serial else -1) + 1 }

// Whether time never goes back, and each actor's serial numbers rise.
pub spec fn are_in_order(events: [Event]) -> Bool {
  every j, later in events {
    every i in 0..j {
      events[i].tick <= later.tick
        and (events[i].actor != later.actor or events[i].serial < later.serial)
    }
  }
}

// Whether no actor has an event after its stop.
pub spec fn stops_come_last(events: [Event]) -> Bool {
  every stop in events {
    every event in events {
      if stop.change is :stop and event.actor == stop.actor {
        event == stop or event.serial < stop.serial
      }
    }
  }
}

// Whether all that the event names is in a roster of this size.
pub spec fn is_declared(event: Event, actor_count: Int) -> Bool {
  event.actor < actor_count
    and if event.change is :wake(other) | :grant(other) { other < actor_count }
}

pub spec fn events_of(events: [Event], actor: Int) -> [Event] {
  events.filter(event => event.actor == actor)
}

// The events that begin or end the request with this id.
pub spec fn events_for(events: [Event], id: Int) -> [Event] {
  events.filter(event => event.change is :begin(named) | :end(named) and named == id)
}

// The ways in which a trace can be wrong that no loss of events would explain.
pub table Fault   | message: Str {
  bad_name        | "a name begins with a letter, and has only letters, digits and _ - . : /"
  repeated_name   | "the name is already in use"
  too_many_actors | "there are too many threads, locks and devices"
  undeclared      | "the event names a thread, lock or device that wasn't declared"
  wrong_kind      | "the event doesn't suit the kind of thing that it names"
  time_reversed   | "the event is earlier than the one before it"
  serial_reversed | "the event's serial number is out of order"
  after_stop      | "the event comes after a stop"
}

pub type Roster { pub readonly actors: List<Actor> = [], ids: Map<Text, ActorId> = Map() }
  claim @actors.size <= max_actors

pub fn Roster.new() -> Roster { Roster {} }

pub fn Roster.add(edit self, kind: Kind, name: Str) -> ignorable ActorId {
  if not is_valid_name(name) { fail Fault.bad_name }
  if @ids.has(name) { fail Fault.repeated_name }
  id = ActorId.of(@actors.size) else fail Fault.too_many_actors
  @actors.push(Actor { kind, name })
  @ids[name] = id
  id
}

pub fn Roster.find(self, name: Str) -> ActorId? { @ids.get(name) }

// Names are printed as they are, so they mustn't be able to hold a terminal's control codes.
fn is_valid_name(name: Str) -> Bool {
  first = name.get(0) else return false
  first.is_letter()
    and name.bytes.all(c => c.is_letter() or c.is_digit() or c is '_' | '-' | '.' | ':' | '/')
}

type Progress { kind: Kind, last_serial: Size? = none, is_stopped: Bool = false }

// Checks a trace's events as they arrive, so that later stages can rely on their order and ids.
pub type Checker {
  progress: List<Progress>,
  pub readonly now: Tick = 0,
  pub readonly admitted: ProofOnly<List<Event>> = proof_only([]),
}
  claim are_in_order(@admitted) and stops_come_last(@admitted)
  claim every event in @admitted {
    is_declared(event, @progress.size)
      and event.tick <= @now
      and @progress[event.actor].last_serial is some(last)
      and event.serial <= last
      and if event.change is :stop { @progress[event.actor].is_stopped }
  }

pub spec fn Checker.actor_count(self) -> Int { @progress.size }

pub fn Checker.new(roster: Roster) -> Checker {
  claim result.admitted.is_empty() and result.actor_count() == roster.actors.size

  Checker { progress: roster.actors.map(actor => Progress { kind: actor.kind }) }
}

pub fn Checker.admit(edit self, event: Event) {
  claim @admitted == if succeeds { old @admitted + [event] } else { old @admitted }
  claim @actor_count() == old @actor_count()

  if event.tick < @now { fail Fault.time_reversed }
  kind = @kind_of(event.actor)
  is_suitable = match event.change {
    :run(_) | :preempt | :sleep | :alarm | :begin(_) | :end(_) => kind == :thread
    :wake(waker) => {
      _ = @kind_of(waker)
      kind == :thread
    }
    :grant(owner) => @kind_of(owner) == :thread and kind != :thread
    :release => kind != :thread
    :stop => true
  }

  if not is_suitable { fail Fault.wrong_kind }

  edit progress = @progress[event.actor]
  if progress.is_stopped { fail Fault.after_stop }
  if progress.last_serial is some(last) and event.serial <= last { fail Fault.serial_reversed }
  progress.last_serial = event.serial
  progress.is_stopped = event.change is :stop
  @now = event.tick
  @admitted = proof_only(@admitted + [event])
}

pub fn Checker.has_stopped(self, id: ActorId) -> Bool { @progress.get(id)?.is_stopped == true }

fn Checker.kind_of(self, id: ActorId) -> Kind {
  progress = @progress.get(id) else fail Fault.undeclared
  progress.kind
}
