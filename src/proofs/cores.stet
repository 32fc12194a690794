// Why the tracks say what the events do, as each event settles a role for some ticks.

part of cores

spec fn held(holders: Map<u32, Track<Occupancy>>, core: u32, tick: Int) -> Occupancy {
  if holders.get(core) is some(line) { line.value_at(tick) } else { :idle }
}

spec fn Cores.tracked_occupancy(self, core: u32, tick: Int) -> Occupancy {
  occupancy = held(@holders, core, tick)
  if occupancy is :idle and @doubt.value_at(tick) { :unknown } else { occupancy }
}

pub spec fn Cores.tracked_wait(self, thread: ActorId, tick: Int) -> CoreWait? {
  core = try (try @awaited.get(thread)).value_at(tick)
  CoreWait { core, occupancy: @tracked_occupancy(core, tick) }
}

// Whether no thread holds the core, or just this one does, or two do.
pub spec fn counts_holders(
  occupancy: Occupancy,
  actors: [Actor],
  events: [Event],
  core: u32,
  tick: Int,
) -> Bool {
  opaque

  match occupancy {
    :idle => every id: ActorId { not holds(actors, events, id, core, tick) }
    :taken_by(holder) => holds(actors, events, holder, core, tick)
      and every id: ActorId { id == holder or not holds(actors, events, id, core, tick) }
    :unknown => any one: ActorId {
      holds(actors, events, one, core, tick)
        and any other: ActorId { other != one and holds(actors, events, other, core, tick) }
    }
  }
}

spec fn has_holders(holders: Map<u32, Track<Occupancy>>, actors: [Actor], events: [Event]) -> Bool {
  opaque

  every core: u32 {
    every tick: Tick {
      counts_holders(held(holders, core, tick), actors, events, core, tick)
    }
  }
}

spec fn has_waits(awaited: [Track<u32?>], actors: [Actor], events: [Event]) -> Bool {
  awaited.size == actors.size and every id: ActorId {
    every tick: Tick {
      if id < awaited.size and role_at(actors, events, id, tick) is some(:awaiting(core)) {
        awaited[id].value_at(tick) == core
      } else {
        id >= awaited.size or actors[id].kind == :thread or awaited[id].value_at(tick) is none
      }
    }
  }
}

spec fn is_doubted(actors: [Actor], events: [Event], tick: Int) -> Bool {
  opaque

  any id: ActorId { role_at(actors, events, id, tick) is some(:in_doubt) }
}

spec fn has_settled_doubt(doubt: Track<Bool>, actors: [Actor], events: [Event]) -> Bool {
  opaque

  every tick: Tick { doubt.value_at(tick) == is_doubted(actors, events, tick) }
}

spec fn has_all_doubt(doubt: Track<Bool>, actors: [Actor], events: [Event]) -> Bool {
  every tick: Tick {
    doubt.value_at(tick) == any id: ActorId { could_hold(actors, events, id, tick) }
  }
}

spec fn Thread.suits(self, own: [Event]) -> Bool {
  @last == own.last() and @core == core_after(own) and every event in own { event.tick <= @now() }
}

spec fn has_threads(threads: [Thread?], actors: [Actor], events: [Event]) -> Bool {
  threads.size == actors.size and every id, entry in threads {
    (entry is not none) == (actors[id].kind == :thread)
      and if entry is some(thread) { thread.suits(events_of(events, id)) }
  }
}

spec fn with_holder(
  before: Occupancy,
  thread: ActorId,
  from: Int,
  to: Int,
  tick: Int,
) -> Occupancy {
  if tick < from { return before }
  if tick >= to { :idle } else if before is :idle { :taken_by(thread) } else { :unknown }
}

// What `settle` does to the tracks.
spec fn is_settled(
  before: Cores,
  after: Cores,
  thread: ActorId,
  role: Role,
  from: Int,
  to: Int,
) -> Bool {
  (every core: u32 {
    every tick: Tick {
      held(after.holders, core, tick)
        == if role == :holding(core) {
          with_holder(held(before.holders, core, tick), thread, from, to, tick)
        } else {
          held(before.holders, core, tick)
        }
    }
  })
    and (every tick: Tick {
      after.doubt.value_at(tick)
        == if role is :in_doubt and tick >= from { tick < to } else { before.doubt.value_at(tick) }
    })
    and after.awaited.size == before.awaited.size
    and (every id in 0..after.awaited.size {
      every tick: Tick {
        after.awaited[id].value_at(tick)
          == if id == thread and tick >= from and role is :awaiting(core) {
            core
          } else {
            before.awaited[id].value_at(tick)
          }
      }
    })
}

// Whether the later events differ just by this role, which ends no sooner than any other.
spec fn adds_role(
  actors: [Actor],
  events: [Event],
  later: [Event],
  thread: ActorId,
  role: Role,
  from: Int,
  to: Int,
  tick: Int,
) -> Bool {
  every id: ActorId {
    role_at(actors, later, id, tick)
        == (if id == thread and from <= tick < to {
          some(role)
        } else {
          role_at(actors, events, id, tick)
        })
      and if tick >= to or (id == thread and tick >= from) {
        role_at(actors, events, id, tick) is none
      }
  }
}

proof fn role_after_event(actors: [Actor], events: [Event], event: Event, id: ActorId, tick: Tick) {
  require every earlier in events { earlier.tick <= event.tick }

  spec own = events_of(events, id)
  claim role_at(actors, events + [event], id, tick)
    == if id == event.actor
        and actors.get(id)?.kind == :thread
        and role_at(actors, events, id, tick) is none
        and tick < event.tick {
          some(role_up_to(own, event))
        } else {
          role_at(actors, events, id, tick)
        }

  claim if tick >= event.tick { role_at(actors, events, id, tick) is none }
}

proof fn event_settles_role(actors: [Actor], events: [Event], event: Event, thread: Thread) {
  spec own = events_of(events, event.actor)

  require every earlier in events { earlier.tick <= event.tick }
  require actors.get(event.actor)?.kind == :thread and thread.suits(own)

  claim every tick: Tick {
    adds_role(
      actors,
      events,
      events + [event],
      event.actor,
      role_up_to(own, event),
      thread.now(),
      event.tick,
      tick,
    )
  } by {
    // The event settles its own thread's role, and no other's.
    role_after_event(actors, events, event, event.actor, tick)
    prove every id: ActorId {
      (id == event.actor
          or role_at(actors, events + [event], id, tick) == role_at(actors, events, id, tick))
        and (tick < event.tick or role_at(actors, events, id, tick) is none)
    }
  }
}

proof fn event_settles_nothing(cores: Cores, actors: [Actor], events: [Event], event: Event) {
  require every earlier in events { earlier.tick <= event.tick }
  require actors.get(event.actor)?.kind != :thread
  require has_holders(cores.holders, actors, events) and has_waits(cores.awaited, actors, events)
  require has_settled_doubt(cores.doubt, actors, events)

  spec later = events + [event]
  claim has_holders(cores.holders, actors, later) and has_waits(cores.awaited, actors, later)
  claim has_settled_doubt(cores.doubt, actors, later)

  prove every tick: Tick {
    adds_role(actors, events, later, event.actor, :asleep, event.tick, event.tick, tick)
  }
}

proof fn holders_follow(
  before: Occupancy,
  actors: [Actor],
  events: [Event],
  later: [Event],
  thread: ActorId,
  role: Role,
  from: Int,
  to: Int,
  core: u32,
  tick: Tick,
) {
  require adds_role(actors, events, later, thread, role, from, to, tick)
  require counts_holders(before, actors, events, core, tick)

  spec after = if role == :holding(core) and from < to {
    with_holder(before, thread, from, to, tick)
  } else {
    before
  }

  claim counts_holders(after, actors, later, core, tick)

  prove if role == :holding(core) and from <= tick < to {
    holds(actors, later, thread, core, tick) and not holds(actors, events, thread, core, tick)
  }
}

proof fn tracks_follow(
  before: Cores,
  after: Cores,
  actors: [Actor],
  events: [Event],
  later: [Event],
  thread: ActorId,
  role: Role,
  from: Tick,
  to: Int,
) {
  require every tick: Tick {
    adds_role(actors, events, later, thread, role, from, to, tick)
  }

  require if from < to {
    is_settled(before, after, thread, role, from, to)
  } else {
    identical(before, after)
  }

  require has_holders(before.holders, actors, events) and has_waits(before.awaited, actors, events)
  require has_settled_doubt(before.doubt, actors, events)

  claim has_holders(after.holders, actors, later)
  claim has_waits(after.awaited, actors, later)
  claim has_settled_doubt(after.doubt, actors, later)

  prove if from < to { role_at(actors, later, thread, from) is not none }
  prove every core: u32 {
    every tick: Tick {
      counts_holders(held(after.holders, core, tick), actors, later, core, tick)
    }
  } by {
    holders_follow(
      held(before.holders, core, tick),
      actors,
      events,
      later,
      thread,
      role,
      from,
      to,
      core,
      tick,
    )
  }
}

// Whether one of the first `count` threads has had its last event by this tick.
spec fn has_ended(threads: [Thread?], count: Int, tick: Int) -> Bool {
  entry = threads.get(count - 1) else return false
  (entry is some(thread) and thread.now() <= tick) or has_ended(threads, count - 1, tick)
}

proof fn ended_thread_has_no_role(
  threads: [Thread?],
  actors: [Actor],
  events: [Event],
  count: Int,
  tick: Tick,
) {
  require has_threads(threads, actors, events) and 0 <= count <= threads.size <= max_actors

  claim has_ended(threads, count, tick) == any id: ActorId {
    id < count and actors[id].kind == :thread and role_at(actors, events, id, tick) is none
  }

  if count > 0 {
    ended_thread_has_no_role(threads, actors, events, count - 1, tick)
  }
}

proof fn doubt_is_complete(
  before: Track<Bool>,
  after: Track<Bool>,
  threads: [Thread?],
  actors: [Actor],
  events: [Event],
) {
  require has_threads(threads, actors, events) and has_settled_doubt(before, actors, events)
  require threads.size <= max_actors
  require every tick: Tick {
    after.value_at(tick) == (before.value_at(tick) or has_ended(threads, threads.size, tick))
  }

  claim has_all_doubt(after, actors, events)

  prove every tick: Tick {
    after.value_at(tick) == any id: ActorId { could_hold(actors, events, id, tick) }
  } by {
    ended_thread_has_no_role(threads, actors, events, threads.size, tick)
  }
}

proof fn holders_are_listed(count: Int, actors: [Actor], events: [Event], core: u32, tick: Int) {
  spec found = holders_among(count, actors, events, core, tick)
  claim every id in found { id < count and holds(actors, events, id, core, tick) }
  claim every id: ActorId {
    if id < count and holds(actors, events, id, core, tick) { found.has(id) }
  }

  claim found.size < 2 or found[0] < found[1]

  if count > 0 { holders_are_listed(count - 1, actors, events, core, tick) }
}

// The rule for a core, without its list.
pub proof fn occupancy_counts_holders(actors: [Actor], events: [Event], core: u32, tick: Int) {
  spec occupancy = recorded_occupancy(actors, events, core, tick)
  claim every id: ActorId {
    (occupancy == :taken_by(id)) == counts_holders(:taken_by(id), actors, events, core, tick)
  }

  claim (occupancy is :idle)
    == (counts_holders(:idle, actors, events, core, tick)
      and every id: ActorId { not could_hold(actors, events, id, tick) })

  holders_are_listed(actors.size, actors, events, core, tick)
}

proof fn count_gives_occupancy(
  counted: Occupancy,
  actors: [Actor],
  events: [Event],
  core: u32,
  tick: Int,
) {
  require counts_holders(counted, actors, events, core, tick)

  spec is_in_doubt = any id: ActorId { could_hold(actors, events, id, tick) }
  claim recorded_occupancy(actors, events, core, tick)
    == if counted is :idle and is_in_doubt { :unknown } else { counted }
  claim if counted is :taken_by(holder) { holder < actors.size }

  occupancy_counts_holders(actors, events, core, tick)
}

pub proof fn tracks_give_wait(
  cores: Cores,
  actors: [Actor],
  events: [Event],
  id: ActorId,
  tick: Tick,
) {
  require cores.agrees_with(actors, events) and id < actors.size
  require recorded_state(actors[id].kind, events_of(events, id), tick) is :waiting_for_core

  claim cores.tracked_wait(id, tick) == recorded_wait(actors, events, id, tick)
  claim if cores.tracked_wait(id, tick)?.occupancy is some(:taken_by(holder)) {
    holder < actors.size
  }

  if role_at(actors, events, id, tick) is some(:awaiting(some(core))) {
    count_gives_occupancy(held(cores.holders, core, tick), actors, events, core, tick)
  }
}
