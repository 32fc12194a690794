// The promises on cores, for one thread and then for one core, at one tick.

part of promises

// Returns the position of the `run` that gave the thread its core.
spec fn latest_run(own: [Event], count: Int) -> Int {
  last = own.get(count - 1) else return 0
  if last.change is :run(_) { count - 1 } else { latest_run(own, count - 1) }
}

proof fn core_comes_from_run(own: [Event], count: Int, core: u32) {
  require 0 <= count <= own.size and core_after(own[..count]) == core

  spec start = latest_run(own, count)
  claim 0 <= start < count and own[start].change == :run(core) and every i in start + 1..count {
    own[i].change is :begin(_) | :end(_) and own[i].serial == own[i - 1].serial + 1
  }

  if own[count - 1].change is not :run(_) { core_comes_from_run(own, count - 1, core) }
}

// Whether these could be one actor's events.
spec fn rises(own: [Event]) -> Bool {
  every j, later in own {
    every i in 0..j { own[i].tick <= later.tick and own[i].serial < later.serial }
  }
}

proof fn own_events_rise(index: Index, actor: ActorId) {
  claim rises(events_of(index.events, actor))
}

proof fn holder_is_on_core(index: Index, thread: ActorId, core: u32, tick: Int) {
  require holds(index.actors, index.events, thread, core, tick)

  claim is_on_core(index, thread, core, tick)

  own = events_of(index.events, thread)
  own_events_rise(index, thread)
  if own.find_where(event => event.tick > tick) is some(next) {
    core_comes_from_run(own, next, core)
  }
}

proof fn other_thread_is_elsewhere(index: Index, thread: ActorId, core: u32, tick: Int) {
  require index.actors.get(thread)?.kind == :thread
  require not holds(index.actors, index.events, thread, core, tick)
  require not could_hold(index.actors, index.events, thread, tick)

  claim is_elsewhere(index, thread, core, tick)

  own = events_of(index.events, thread)
  if own.find_where(event => event.tick > tick) is some(next) {
    if role_up_to(own[..next], own[next]) is :holding(other) {
      holder_is_on_core(index, thread, other, tick)
    }
  }
}

proof fn core_wait_is_borne_out(index: Index, thread: ActorId, tick: Int) {
  claim if core_wait_at(index, thread, tick) is some(wait) {
    blame_at(index, thread, tick).chain.last() is some(waiter)
      and is_borne_out(index, waiter, wait, tick)
  }

  if core_wait_at(index, thread, tick) is some(wait)
      and blame_at(index, thread, tick).chain.last() is some(waiter) {
    occupancy_counts_holders(index.actors, index.events, wait.core, tick)
    if wait.occupancy is :taken_by(holder) { holder_is_on_core(index, holder, wait.core, tick) }
    if wait.occupancy is :idle {
      prove every id: ActorId {
        if index.actors.get(id)?.kind == :thread { is_elsewhere(index, id, wait.core, tick) }
      } by {
        other_thread_is_elsewhere(index, id, wait.core, tick)
      }
    }
  }
}

proof fn blame_is_the_same(one: Index, other: Index, start: [ActorId], tick: Int) {
  require other.actors == one.actors and other.events == one.events and not start.is_empty()
  decreases count_outside(start, one.actors.size)

  claim follow(one, start, tick) == follow(other, start, tick)

  last = start[start.size - 1]
  if state_at(one, last, tick) is :waiting_for(next) and not start.has(next) {
    chain_uses_up_actors(start, next, one.actors.size)
    blame_is_the_same(one, other, start + [next], tick)
  }
}

proof fn core_survives(whole: [Event], lossy: [Event], whole_at: Int, at: Int) {
  require rises(whole) and every event in lossy { whole.has(event) }
  require 0 <= at < lossy.size and 0 <= whole_at < whole.size and whole[whole_at] == lossy[at]
  require core_after(lossy[..at + 1]) is not none
  decreases at

  claim core_after(whole[..whole_at + 1]) == core_after(lossy[..at + 1])

  if lossy[at].change is not :run(_) { core_survives(whole, lossy, whole_at - 1, at - 1) }
}

proof fn known_role_survives(whole: [Event], lossy: [Event], whole_at: Int, at: Int) {
  require rises(whole) and every event in lossy { whole.has(event) }
  require 0 <= at < lossy.size and 0 <= whole_at < whole.size and whole[whole_at] == lossy[at]
  require role_up_to(lossy[..at], lossy[at]) is not :in_doubt

  claim whole.get(whole_at - 1) == lossy.get(at - 1)
  claim role_up_to(whole[..whole_at], whole[whole_at]) == role_up_to(lossy[..at], lossy[at])

  // A core is only known if no event since the thread's `run` was lost.
  if core_after(lossy[..at]) is not none { core_survives(whole, lossy, whole_at - 1, at - 1) }
}

proof fn role_survives(whole: Index, lossy: Index, id: ActorId, tick: Int) {
  require has_fewer_events(lossy, whole)

  spec found = role_at(lossy.actors, lossy.events, id, tick)
  claim found is none | some(:in_doubt) or found == role_at(whole.actors, whole.events, id, tick)

  (all, own) = (events_of(whole.events, id), events_of(lossy.events, id))
  prove every event in own { all.has(event) }
  if found is some(role)
      and role is not :in_doubt
      and own.find_where(event => event.tick > tick) is some(at) {
    if all.find(own[at]) is some(whole_at) { known_role_survives(all, own, whole_at, at) }
  }
}

proof fn occupancy_survives(whole: Index, lossy: Index, core: u32, tick: Int) {
  require has_fewer_events(lossy, whole)

  spec found = recorded_occupancy(lossy.actors, lossy.events, core, tick)
  spec truth = recorded_occupancy(whole.actors, whole.events, core, tick)
  claim is_left_of(
    CoreWait { core, occupancy: found },
    CoreWait { core, occupancy: truth },
    whole,
    tick,
  )

  occupancy_counts_holders(lossy.actors, lossy.events, core, tick)
  occupancy_counts_holders(whole.actors, whole.events, core, tick)

  // Every thread's role is known without the lost events, so it's the same with them.
  if found is :idle {
    prove every id: ActorId {
      not holds(whole.actors, whole.events, id, core, tick)
        and not could_hold(whole.actors, whole.events, id, tick)
    } by {
      role_survives(whole, lossy, id, tick)
    }
  }

  if found is :taken_by(holder) {
    role_survives(whole, lossy, holder, tick)
    holder_is_on_core(whole, holder, core, tick)
    prove every other: ActorId {
      if holds(whole.actors, whole.events, other, core, tick) {
        is_on_core(whole, other, core, tick)
      }
    }
  }
}

proof fn core_wait_survives(whole: Index, lossy: Index, thread: ActorId, tick: Int) {
  require has_fewer_events(lossy, whole) and whole.cores is not none

  claim if core_wait_at(lossy, thread, tick) is some(found) {
    core_wait_at(whole, thread, tick) is some(truth) and is_left_of(found, truth, whole, tick)
  }

  blame_survives(whole, lossy, [thread], tick)
  if core_wait_at(lossy, thread, tick) is some(found)
      and blame_at(lossy, thread, tick).chain.last() is some(waiter) {
    role_survives(whole, lossy, waiter, tick)
    occupancy_survives(whole, lossy, found.core, tick)
  }
}
