// The promises, for one actor and then for one chain, at one tick, and for one vote.

part of promises

spec fn next_event(events: [Event], tick: Int) -> Event? {
  at = try events.find_where(event => event.tick > tick)
  events[at]
}

spec fn previous_event(events: [Event], tick: Int) -> Event? {
  at = try events.find_where(event => event.tick > tick)
  events.get(at - 1)
}

// A state is only known between two events that have none missing between them.
proof fn known_state_is_surrounded(index: Index, actor: ActorId, tick: Int) {
  require state_at(index, actor, tick) is not :unknown

  spec own = events_of(index.events, actor)
  spec previous = previous_event(own, tick)
  claim actor < index.actors.size
    and next_event(own, tick) is some(next)
    and surround(index, actor, tick, previous, next)
    and state_at(index, actor, tick) == state_up_to(index.actors[actor].kind, previous, next)
  claim not is_hidden(index, actor, tick)
  claim if state_at(index, actor, tick) is :waiting_for(other) { awaits(index, actor, other, tick) }
}

// Two such events settle the state, whatever other events the index has.
proof fn surrounded_state_is_known(
  index: Index,
  actor: ActorId,
  tick: Int,
  previous: Event?,
  next: Event,
) {
  require actor < index.actors.size and surround(index, actor, tick, previous, next)

  claim state_at(index, actor, tick) == state_up_to(index.actors[actor].kind, previous, next)
}

spec fn has_fewer_events(lossy: Index, whole: Index) -> Bool {
  lossy.actors == whole.actors and every event in lossy.events { whole.events.has(event) }
}

proof fn state_survives(whole: Index, lossy: Index, actor: ActorId, tick: Int) {
  require has_fewer_events(lossy, whole)

  claim state_at(lossy, actor, tick) is :unknown
    or state_at(lossy, actor, tick) == state_at(whole, actor, tick)

  if state_at(lossy, actor, tick) is not :unknown {
    // The two events that settle it in the lossy index are in the whole one too.
    known_state_is_surrounded(lossy, actor, tick)
    own = events_of(lossy.events, actor)
    if next_event(own, tick) is some(next) {
      surrounded_state_is_known(whole, actor, tick, previous_event(own, tick), next)
    }
  }
}

spec fn follows_waits(index: Index, thread: ActorId, tick: Int) -> Bool {
  found = blame_at(index, thread, tick)
  found.chain.first() == thread
    and (every i in 1..found.chain.size { awaits(index, found.chain[i - 1], found.chain[i], tick) })
    and (found.state is :unknown
      or every actor in found.chain { not is_hidden(index, actor, tick) })
}

proof fn blame_follows_waits(index: Index, thread: ActorId, tick: Int) {
  claim follows_waits(index, thread, tick)

  following_adds_waits(index, [thread], tick)

  // Every actor on the chain but the last is known to be waiting.
  prove every actor: ActorId {
    if state_at(index, actor, tick) is not :unknown {
      not is_hidden(index, actor, tick)
        and if state_at(index, actor, tick) is :waiting_for(other) {
          awaits(index, actor, other, tick)
        }
    }
  } by {
    known_state_is_surrounded(index, actor, tick)  // This gives the two events that show it.
  }
}

// The sleeper's events on either side of a tick are the ends of that sleep.
proof fn surrounded_sleep_counts(
  index: Index,
  sleeper: ActorId,
  device: ActorId,
  tick: Int,
  previous: Event?,
  next: Event,
) {
  require surround(index, sleeper, tick, previous, next)

  spec sleep = Stretch { from: previous?.tick else 0, to: next.tick }
  spec (device_events, own) = (events_of(index.events, device), events_of(index.events, sleeper))
  claim is_past_last_turn(device_events, sleeper, own, tick)
    == is_past_turns_in(sleep, device_events, sleeper, tick)

  only_own_sleep_counts(sleep, device_events, sleeper, own)
}

proof fn last_turn_ends_blame(index: Index, sleeper: ActorId, device: ActorId, tick: Int) {
  require state_at(index, device, tick) is :serving(owner) and owner != sleeper

  claim if has_had_last_turn(index, sleeper, device, tick) {
    has_moved_on(index, device, sleeper, tick)
  }

  prove every other: Int {
    state_at(index, device, other)
      == recorded_state(:device, events_of(index.events, device), other)
  }

  prove every previous: Event? {
    every next: Event {
      if surround(index, sleeper, tick, previous, next) {
        has_moved_on(index, device, sleeper, tick) == is_past_turns_in(
          Stretch { from: previous?.tick else 0, to: next.tick },
          events_of(index.events, device),
          sleeper,
          tick,
        )
      }
    }
  } by {
    surrounded_sleep_counts(index, sleeper, device, tick, previous, next)
  }
}

proof fn blame_stops_at_last_turn(index: Index, thread: ActorId, tick: Int) {
  spec found = blame_at(index, thread, tick)
  claim if found.state is :serving(owner) and found.chain is [.., sleeper, device] {
    owner == sleeper or not has_had_last_turn(index, sleeper, device, tick)
  }

  following_adds_waits(index, [thread], tick)
  if found.state is :serving(owner) and found.chain is [.., sleeper, device] and owner != sleeper {
    last_turn_ends_blame(index, sleeper, device, tick)
  }
}

proof fn blame_is_borne_out(index: Index, thread: ActorId, tick: Int) {
  spec found = blame_at(index, thread, tick)
  claim found.state is :unknown
    or (found.chain.last() is some(actor)
      and next_event(events_of(index.events, actor), tick) is some(next)
      and can_precede(found.state, next.change))

  following_adds_waits(index, [thread], tick)
}

proof fn idle_is_shown(index: Index, thread: ActorId, tick: Int) {
  spec found = blame_at(index, thread, tick)
  claim if found.state is :idle {
    found.chain.last() is some(actor) and is_shown_unowned(index, actor, tick)
  }

  following_adds_waits(index, [thread], tick)
}

// A turn that's lost leaves unknown time, which counts as a turn but never as a later one.
proof fn moving_on_survives(
  whole: Index,
  lossy: Index,
  device: ActorId,
  sleeper: ActorId,
  tick: Int,
) {
  require has_fewer_events(lossy, whole) and state_at(lossy, sleeper, tick) == :waiting_for(device)
  require has_moved_on(whole, device, sleeper, tick)

  claim state_at(lossy, device, tick) is :unknown or has_moved_on(lossy, device, sleeper, tick)

  prove every other: Int {
    found = recorded_state(:device, events_of(lossy.events, device), other)
    found is :unknown or found == recorded_state(:device, events_of(whole.events, device), other)
  } by {
    state_survives(whole, lossy, device, other)
  }

  // The sleep has the same ends in both, since the lossy index has both of its events.
  known_state_is_surrounded(lossy, sleeper, tick)
  own = events_of(lossy.events, sleeper)
  if next_event(own, tick) is some(next) {
    surrounded_sleep_counts(lossy, sleeper, device, tick, previous_event(own, tick), next)
    surrounded_sleep_counts(whole, sleeper, device, tick, previous_event(own, tick), next)
  }
}

proof fn blame_survives(whole: Index, lossy: Index, start: [ActorId], tick: Int) {
  require has_fewer_events(lossy, whole) and not start.is_empty()
  require if start is [.., waiter, end] { state_at(lossy, waiter, tick) == :waiting_for(end) }
  decreases count_outside(start, lossy.actors.size)

  spec truth = follow(whole, start, tick)
  spec found = follow(lossy, start, tick)
  claim found == truth or (found.state is :unknown and found.chain.is_prefix_of(truth.chain))

  last = start[start.size - 1]
  state_survives(whole, lossy, last, tick)
  following_adds_waits(whole, start, tick)
  if start is [.., sleeper, _] {
    if has_moved_on(whole, last, sleeper, tick) {
      moving_on_survives(whole, lossy, last, sleeper, tick)
    }
  }

  if state_at(lossy, last, tick) is :waiting_for(next) and not start.has(next) {
    chain_uses_up_actors(start, next, lossy.actors.size)
    blame_survives(whole, lossy, start + [next], tick)
  }
}

proof fn vote_follows_share(cause: Cause, percent: Percent, index: Index, request: Request) {
  spec votes = votes_for(cause, index, request)
  claim 0 <= votes <= if ticks_due_to(cause, index, request) > 0 { whole_vote } else { 0 }
  claim if takes_share(cause, percent, index, request) { votes >= percent * (whole_vote / 100) }
}

proof fn votes_follow_shares(cause: Cause, percent: Percent, index: Index, slow: [Request]) {
  spec votes = slow.sum(request => votes_for(cause, index, request))
  claim votes <= whole_vote * slow.count(request => ticks_due_to(cause, index, request) > 0)
  claim votes
    >= (whole_vote / 100)
      * (percent * slow.count(request => takes_share(cause, percent, index, request)))

  if slow.last() is some(last) {
    votes_follow_shares(cause, percent, index, slow[..slow.size - 1])
    vote_follows_share(cause, percent, index, last)
  }
}

proof fn shares_earn_standing(
  cause: Cause,
  percent: Percent,
  index: Index,
  slow: [Request],
  standings: [Standing],
) {
  require percent * slow.count(request => takes_share(cause, percent, index, request)) > 100
  require every standing in standings { is_earned(standing, index, slow) }
  require standings.any(standing => standing.cause == cause)
    or every request in slow { ticks_due_to(cause, index, request) == 0 }

  claim standings.find_where(standing => standing.cause == cause) is some(at)
    and standings[at].votes > whole_vote

  votes_follow_shares(cause, percent, index, slow)
}
