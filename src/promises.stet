// What must never happen to someone who reads a critical path or a ranking. The code is proved to
// follow its rules, such as the one in blame.stet, and these claims check those rules in turn.

part proofs/promises

import ./blame {
  blame_at, chain_uses_up_actors, count_outside, follow, following_adds_waits, state_at,
}
import ./causes { Cause, ticks_due_to }
import ./critical_path { path_for }
import ./events { ActorId, Change, Event, events_of }
import ./index { Index, Request, events_for }
import ./ranking {
  Percent, Ranking, Slowness, Standing, at_least, is_earned, rank, votes_for, whole_vote,
}
import ./timeline { State, state_up_to }

// Whether these are an actor's events on either side of a tick, with none missing between them.
pub spec fn surround(
  index: Index,
  actor: ActorId,
  tick: Int,
  previous: Event?,
  next: Event,
) -> Bool {
  index.events.has(next) and next.actor == actor and tick < next.tick and match previous {
    some(last) => index.events.has(last)
      and last.actor == actor
      and last.tick <= tick
      and last.serial + 1 == next.serial
    none => next.serial == 0
  }
}

pub spec fn is_hidden(index: Index, actor: ActorId, tick: Int) -> Bool {
  every previous: Event? {
    every next: Event { not surround(index, actor, tick, previous, next) }
  }
}

// Whether the waiter was in a sleep that the other one ended, or is a lock that the other one held.
pub spec fn awaits(index: Index, waiter: ActorId, other: ActorId, tick: Int) -> Bool {
  any previous: Event? {
    any next: Event {
      surround(index, waiter, tick, previous, next) and match previous?.change {
        none | some(:sleep) => next.change == :wake(other)
        some(:grant(holder)) => holder == other and index.actors.get(waiter)?.kind == :lock
        else => false
      }
    }
  }
}

// At every tick of a piece, each actor on its chain was awaited by the one before it.
pub proof fn no_bystander_is_blamed(index: Index, request: Request) {
  require index.requests.has(request)

  spec path = path_for(index, request)
  claim every piece in path.pieces {
    chain = piece.link.chain
    chain.first() == request.thread and every tick in piece.from..piece.to {
      every i in 1..chain.size { awaits(index, chain[i - 1], chain[i], tick) }
    }
  } by {
    prove every tick in piece.from..piece.to { follows_waits(index, request.thread, tick) } by {
      blame_follows_waits(index, request.thread, tick)
    }
  }
}

// If missing events hide a tick of any actor on a piece's chain, the piece is unknown.
pub proof fn hidden_time_is_unknown(index: Index, request: Request) {
  require index.requests.has(request)

  spec path = path_for(index, request)
  claim every piece in path.pieces {
    every tick in piece.from..piece.to {
      every actor in piece.link.chain {
        if is_hidden(index, actor, tick) { piece.state is :unknown }
      }
    }
  } by {
    blame_follows_waits(index, request.thread, tick)
  }
}

// Whether an actor can have been in this state just before this happened to it.
pub spec fn can_precede(state: State, change: Change) -> Bool {
  match change {
    :run(_) => state is :waiting_for_core
    :preempt | :sleep | :begin(_) | :end(_) => state is :running
    :wake(waker) => state == :waiting_for(waker)
    :alarm => state is :on_timer
    :grant(_) => state is :idle | :waiting_for(_) | :serving(_)
    :release => state is :waiting_for(_) | :serving(_)
    :stop => true
  }
}

// A piece never says that an actor was doing something that its next event rules out. That could
// only be a guess at what a recorder missed without counting it.
pub proof fn next_event_bears_out_blame(index: Index, request: Request) {
  require index.requests.has(request)

  spec path = path_for(index, request)
  claim every piece in path.pieces {
    every tick in piece.from..piece.to {
      piece.state is :unknown
        or (piece.link.chain.last() is some(actor)
          and next_event(events_of(index.events, actor), tick) is some(next)
          and can_precede(piece.state, next.change))
    }
  } by {
    blame_is_borne_out(index, request.thread, tick)
  }
}

// Whichever events are lost, each tick keeps its chain and its state, or else becomes unknown.
pub proof fn losses_never_move_blame(whole: Index, lossy: Index, request: Request) {
  require whole.requests.has(request) and lossy.requests.has(request)
  require lossy.actors == whole.actors and every event in lossy.events { whole.events.has(event) }

  spec truth = path_for(whole, request)
  spec path = path_for(lossy, request)
  claim every piece in path.pieces {
    every true_piece in truth.pieces {
      if max(piece.from, true_piece.from) < min(piece.to, true_piece.to) {
        piece.link.chain.is_prefix_of(true_piece.link.chain)
          and (piece.state is :unknown
            or (piece.state == true_piece.state and piece.link.chain == true_piece.link.chain))
      }
    }
  } by {
    blame_survives(whole, lossy, [request.thread], max(piece.from, true_piece.from))
  }
}

// Nor do lost events change a request's ticks or its thread, if the whole trace explains it too.
pub proof fn losses_never_move_request(whole: Index, lossy: Index, truth: Request, found: Request) {
  require whole.requests.has(truth) and lossy.requests.has(found) and found.id == truth.id
  require every event in lossy.events { whole.events.has(event) }

  claim found == truth

  prove every event in events_for(lossy.events, found.id) {
    events_for(whole.events, found.id).has(event)
  }
}

// A cause that delayed just one slow request, for however long, comes below one that took a part of
// many, if those parts make up more than a whole request: say 2% of each of 51.
pub proof fn shared_cause_outranks_freak(
  index: Index,
  slowness: Slowness,
  ranking: Ranking,
  shared: Cause,
  freak: Cause,
  percent: Percent,
) {
  spec slow = at_least(index.requests, ranking.threshold)

  require rank(index, slowness) returns _ and rank(index, slowness) == ranking
  require slow.count(request => ticks_due_to(freak, index, request) > 0) <= 1
  require percent * slow.count(request => takes_share(shared, percent, index, request)) > 100

  claim every at, standing in ranking.standings {
    if standing.cause == freak {
      ranking.standings[..at].any(higher => higher.cause == shared)
    }
  }

  votes_follow_shares(freak, percent, index, slow)
  shares_earn_standing(shared, percent, index, slow, ranking.standings)
}

pub spec fn takes_share(cause: Cause, percent: Int, index: Index, request: Request) -> Bool {
  100 * ticks_due_to(cause, index, request) >= percent * (request.end - request.begin) > 0
}
