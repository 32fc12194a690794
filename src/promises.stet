// What must never happen to someone who reads a critical path or a ranking. The code is proved to
// follow its rules, such as the one in blame.stet, and these claims check those rules in turn.

part proofs/core_promises, proofs/promises, proofs/unfinished_promises

import ./blame {
  blame_at, chain_uses_up_actors, core_wait_at, count_outside, follow, following_adds_waits,
  has_moved_on, state_at,
}
import ./causes { Cause, cause_at, ticks_due_to }
import ./cores {
  CoreWait, Role, core_after, could_hold, holds, occupancy_counts_holders, recorded_occupancy,
  role_at, role_up_to,
}
import ./critical_path { covers_exactly, path_for }
import ./devices { is_past_last_turn, is_past_turns_in, only_own_sleep_counts }
import ./events { ActorId, Change, Event, are_in_order, events_for, events_of }
import ./index { Index }
import ./ranking { Ranking, Standing, is_earned, rank, votes_for, whole_vote }
import ./requests { Request, has_serial }
import ./slow_requests { Percent, Slowness }
import ./timeline { State, Stretch, recorded_state, state_up_to }

// Whether these are an actor's events on either side of a tick, with none missing between them.
pub spec fn surround(
  index: Index,
  actor: ActorId,
  tick: Int,
  previous: Event?,
  next: Event,
) -> Bool {
  index.events.has(next) and next.actor == actor and tick < next.tick and match previous {
    some(last) => index.events.has(last)
      and last.actor == actor
      and last.tick <= tick
      and last.serial + 1 == next.serial
    none => next.serial == 0
  }
}

pub spec fn is_hidden(index: Index, actor: ActorId, tick: Int) -> Bool {
  every previous: Event? {
    every next: Event { not surround(index, actor, tick, previous, next) }
  }
}

// Whether the waiter was in a sleep that the other one ended, or is a lock that the other one held.
pub spec fn awaits(index: Index, waiter: ActorId, other: ActorId, tick: Int) -> Bool {
  any previous: Event? {
    any next: Event {
      surround(index, waiter, tick, previous, next) and match previous?.change {
        none | some(:sleep) => next.change == :wake(other)
        some(:grant(holder)) => holder == other and index.actors.get(waiter)?.kind == :lock
        else => false
      }
    }
  }
}

// At every tick of a piece, each actor on its chain was awaited by the one before it.
pub proof fn no_bystander_is_blamed(index: Index, request: Request) {
  require index.requests.has(request)

  spec path = path_for(index, request)
  claim every piece in path.pieces {
    chain = piece.link.chain
    chain.first() == request.thread and every tick in piece.from..piece.to {
      every i in 1..chain.size { awaits(index, chain[i - 1], chain[i], tick) }
    }
  } by {
    prove every tick in piece.from..piece.to { follows_waits(index, request.thread, tick) } by {
      blame_follows_waits(index, request.thread, tick)
    }
  }
}

// Whether the device served the sleeper before this tick, and not after it, in the same sleep.
pub spec fn has_had_last_turn(index: Index, sleeper: ActorId, device: ActorId, tick: Int) -> Bool {
  any previous: Event? {
    any next: Event {
      surround(index, sleeper, tick, previous, next)
        and (any turn in (previous?.tick else 0)..tick {
          state_at(index, device, turn) == :serving(sleeper)
        })
        and every later in tick + 1..next.tick {
          state_at(index, device, later) != :serving(sleeper)
        }
    }
  }
}

// A device's work for others after a sleeper's last turn gets no blame for that sleep.
pub proof fn no_blame_after_last_turn(index: Index, request: Request) {
  require index.requests.has(request)

  spec path = path_for(index, request)
  claim every piece in path.pieces {
    every tick in piece.from..piece.to {
      if piece.state is :serving(owner) and piece.link.chain is [.., sleeper, device] {
        owner == sleeper or not has_had_last_turn(index, sleeper, device, tick)
      }
    }
  } by {
    blame_stops_at_last_turn(index, request.thread, tick)
  }
}

// If missing events hide a tick of any actor on a piece's chain, the piece is unknown.
pub proof fn hidden_time_is_unknown(index: Index, request: Request) {
  require index.requests.has(request)

  spec path = path_for(index, request)
  claim every piece in path.pieces {
    every tick in piece.from..piece.to {
      every actor in piece.link.chain {
        if is_hidden(index, actor, tick) { piece.state is :unknown }
      }
    }
  } by {
    blame_follows_waits(index, request.thread, tick)
  }
}

// Whether an actor can have been in this state just before this happened to it.
pub spec fn can_precede(state: State, change: Change) -> Bool {
  match change {
    :run(_) => state is :waiting_for_core
    :preempt | :sleep | :begin(_) | :end(_) => state is :running
    :wake(waker) => state == :waiting_for(waker)
    :alarm => state is :on_timer
    :grant(_) => state is :idle | :waiting_for(_) | :serving(_)
    :release => state is :waiting_for(_) | :serving(_)
    :stop => true
  }
}

// A piece never says that an actor was doing something that its next event rules out. That could
// only be a guess at what a recorder missed without counting it.
pub proof fn next_event_bears_out_blame(index: Index, request: Request) {
  require index.requests.has(request)

  spec path = path_for(index, request)
  claim every piece in path.pieces {
    every tick in piece.from..piece.to {
      piece.state is :unknown
        or (piece.link.chain.last() is some(actor)
          and next_event(events_of(index.events, actor), tick) is some(next)
          and can_precede(piece.state, next.change))
    }
  } by {
    blame_is_borne_out(index, request.thread, tick)
  }
}

// Whether the actor had been released by this tick, or nothing happened to it before its stop.
pub spec fn is_shown_unowned(index: Index, actor: ActorId, tick: Int) -> Bool {
  own = events_of(index.events, actor)
  previous_event(own, tick)?.change == Change.release
    or (own.first() is some(first) and first.serial == 0 and first.change is :stop)
}

// No lock is called free, and no device idle, on a guess at how things stood before the recording.
pub proof fn nothing_is_free_on_a_guess(index: Index, request: Request) {
  require index.requests.has(request)

  spec path = path_for(index, request)
  claim every piece in path.pieces {
    every tick in piece.from..piece.to {
      if piece.state is :idle {
        piece.link.chain.last() is some(actor) and is_shown_unowned(index, actor, tick)
      }
    }
  } by {
    idle_is_shown(index, request.thread, tick)
  }
}

// Whichever events are lost, each tick keeps its chain and its state, or else becomes unknown.
pub proof fn losses_never_move_blame(whole: Index, lossy: Index, request: Request) {
  require whole.requests.has(request) and lossy.requests.has(request)
  require lossy.actors == whole.actors and every event in lossy.events { whole.events.has(event) }

  spec truth = path_for(whole, request)
  spec path = path_for(lossy, request)
  claim every piece in path.pieces {
    every true_piece in truth.pieces {
      if max(piece.from, true_piece.from) < min(piece.to, true_piece.to) {
        piece.link.chain.is_prefix_of(true_piece.link.chain)
          and (piece.state is :unknown
            or (piece.state == true_piece.state and piece.link.chain == true_piece.link.chain))
      }
    }
  } by {
    blame_survives(whole, lossy, [request.thread], max(piece.from, true_piece.from))
  }
}

// Nor do lost events change a request's ticks or its thread, if the whole trace explains it too.
// So one whose end was lost is never taken for unfinished.
pub proof fn losses_never_move_request(whole: Index, lossy: Index, truth: Request, found: Request) {
  require whole.requests.has(truth) and lossy.requests.has(found) and found.id == truth.id
  require every event in lossy.events { whole.events.has(event) }

  claim found == truth

  prove every event in events_for(lossy.events, found.id) {
    events_for(whole.events, found.id).has(event)
  }

  if found.is_unfinished { unfinished_survives(whole, lossy, truth, found) }
}

// Whether the thread is running after a `run` on this core, with only begins and ends since, and
// none missing.
pub spec fn is_on_core(index: Index, thread: ActorId, core: u32, tick: Int) -> Bool {
  own = events_of(index.events, thread)
  state_at(index, thread, tick) is :running and any start in 0..own.size {
    own[start].change == :run(core) and own[start].tick <= tick and every i in start + 1..own.size {
      own[i].tick > tick
        or (own[i].change is :begin(_) | :end(_) and own[i].serial == own[i - 1].serial + 1)
    }
  }
}

// Whether the waiter got this core next, a holder that's named was on it, and a core that's called
// idle had no thread that was hidden, or that was running anywhere but on another core.
pub spec fn is_borne_out(index: Index, waiter: ActorId, wait: CoreWait, tick: Int) -> Bool {
  next_event(events_of(index.events, waiter), tick)?.change == Change.run(wait.core)
    and match wait.occupancy {
      :taken_by(holder) => is_on_core(index, holder, wait.core, tick)
      :idle => every id: ActorId {
        index.actors.get(id)?.kind != :thread or is_elsewhere(index, id, wait.core, tick)
      }
      :unknown => true
    }
}

pub spec fn is_elsewhere(index: Index, thread: ActorId, core: u32, tick: Int) -> Bool {
  not is_hidden(index, thread, tick)
    and if state_at(index, thread, tick) is :running {
      any other: u32 { other != core and is_on_core(index, thread, other, tick) }
    }
}

// No thread is blamed for a core that it wasn't on, and no core is called idle on a guess.
pub proof fn events_bear_out_cores(index: Index, request: Request) {
  require index.requests.has(request)

  spec path = path_for(index, request)
  claim every piece in path.pieces {
    every tick in piece.from..piece.to {
      if piece.core_wait is some(wait) { is_borne_out(index, piece.link.actor, wait, tick) }
    }
  } by {
    core_wait_is_borne_out(index, request.thread, tick)
  }
}

// Following the cores changes no tick's chain or state, and only a wait for a core gets one.
pub proof fn cores_only_divide_waits(plain: Index, detailed: Index, request: Request) {
  require plain.requests.has(request) and detailed.requests.has(request)
  require detailed.actors == plain.actors and detailed.events == plain.events

  spec plain_path = path_for(plain, request)
  spec path = path_for(detailed, request)
  claim every piece in path.pieces {
    every plain_piece in plain_path.pieces {
      if max(piece.from, plain_piece.from) < min(piece.to, plain_piece.to) {
        piece.state == plain_piece.state and piece.link.chain == plain_piece.link.chain
      }
    }
  } by {
    blame_is_the_same(plain, detailed, [request.thread], max(piece.from, plain_piece.from))
  }

  claim every piece in path.pieces {
    piece.core_wait is none or (detailed.cores is not none and piece.state is :waiting_for_core)
  } by {
    prove core_wait_at(detailed, request.thread, piece.from) == piece.core_wait
  }
}

// Whether what's found with fewer events is the truth or unknown, or names one of two holders.
pub spec fn is_left_of(found: CoreWait, truth: CoreWait, whole: Index, tick: Int) -> Bool {
  found.core == truth.core and match (found.occupancy, truth.occupancy) {
    (:unknown, _) => true
    (:taken_by(holder), :unknown) => is_on_core(whole, holder, truth.core, tick)
      and any other: ActorId {
        other != holder and is_on_core(whole, other, truth.core, tick)
      }
    else => found.occupancy == truth.occupancy
  }
}

// Losses never turn a taken core into an idle one, an idle one into a taken one, or one holder or
// core into another.
pub proof fn losses_never_change_holder(whole: Index, lossy: Index, request: Request) {
  require whole.requests.has(request) and lossy.requests.has(request) and whole.cores is not none
  require lossy.actors == whole.actors and every event in lossy.events { whole.events.has(event) }

  spec truth = path_for(whole, request)
  spec path = path_for(lossy, request)
  claim every piece in path.pieces {
    every true_piece in truth.pieces {
      every tick in max(piece.from, true_piece.from)..min(piece.to, true_piece.to) {
        if piece.core_wait is some(found) {
          true_piece.core_wait is some(true_wait) and is_left_of(found, true_wait, whole, tick)
        }
      }
    }
  } by {
    core_wait_survives(whole, lossy, request.thread, tick)
  }
}

// The path of a request that has no end covers exactly the ticks from its begin to its own thread's
// stop. No other request is called unfinished, and none is unless that was asked for.
pub proof fn unfinished_path_ends_at_stop(index: Index, request: Request) {
  require index.requests.has(request)

  spec path = path_for(index, request)
  claim request.is_unfinished == every event in index.events { event.change != :end(request.id) }
  claim if request.is_unfinished {
    index.includes_unfinished
      and begin_and_stop(index, request) is some((begin, stop))
      and begin.change == :begin(request.id)
      and stop.change is :stop
      and begin.actor == path.thread
      and stop.actor == path.thread
      and covers_exactly(path.pieces, begin.tick, stop.tick)
  }
}

// Taking in the unfinished requests keeps each finished one, with the same chain, state and core at
// every tick of its path, and the same total for every cause.
pub proof fn finished_request_stays(plain: Index, wider: Index, request: Request) {
  require plain.requests.has(request) and not plain.includes_unfinished
  require wider.actors == plain.actors and wider.events == plain.events
  require (wider.cores is none) == (plain.cores is none)

  claim wider.requests.has(request)

  spec plain_path = path_for(plain, request)
  spec path = path_for(wider, request)
  claim every piece in path.pieces {
    every plain_piece in plain_path.pieces {
      if max(piece.from, plain_piece.from) < min(piece.to, plain_piece.to) {
        piece.state == plain_piece.state
          and piece.link.chain == plain_piece.link.chain
          and piece.core_wait == plain_piece.core_wait
      }
    }
  } by {
    tick_is_the_same(plain, wider, request.thread, max(piece.from, plain_piece.from))
  }

  claim every cause: Cause {
    ticks_due_to(cause, wider, request) == ticks_due_to(cause, plain, request)
  } by {
    prove every tick: Int {
      cause_at(wider, request.thread, tick) == cause_at(plain, request.thread, tick)
    }
  }
}

// No request that's left unranked is slower than one that's ranked.
pub proof fn no_slower_request_is_left_out(index: Index, slowness: Slowness, ranking: Ranking) {
  require rank(index, slowness) returns _ and rank(index, slowness) == ranking

  claim every ranked in ranking.slow.requests {
    every other in index.requests {
      ranking.slow.requests.has(other) or other.end - other.begin <= ranked.end - ranked.begin
    }
  }
}

// A cause that delayed just one slow request, for however long, comes below one that took a part of
// many, if those parts make up more than a whole request: say 2% of each of 51.
pub proof fn shared_cause_outranks_freak(
  index: Index,
  slowness: Slowness,
  ranking: Ranking,
  shared: Cause,
  freak: Cause,
  percent: Percent,
) {
  spec slow = ranking.slow.requests

  require rank(index, slowness) returns _ and rank(index, slowness) == ranking
  require slow.count(request => ticks_due_to(freak, index, request) > 0) <= 1
  require percent * slow.count(request => takes_share(shared, percent, index, request)) > 100

  claim every at, standing in ranking.standings {
    if standing.cause == freak {
      ranking.standings[..at].any(higher => higher.cause == shared)
    }
  }

  votes_follow_shares(freak, percent, index, slow)
  shares_earn_standing(shared, percent, index, slow, ranking.standings)
}

pub spec fn takes_share(cause: Cause, percent: Int, index: Index, request: Request) -> Bool {
  100 * ticks_due_to(cause, index, request) >= percent * (request.end - request.begin) > 0
}
