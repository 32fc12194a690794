// What must never happen to someone who reads a critical path. The walk is proved to follow the
// rule in blame.stet, and these check that rule in turn, so they speak only of paths and of events.

part proofs/promises

import ./blame { blame_at, chain_uses_up_actors, count_outside, follow, state_at }
import ./critical_path { path_for }
import ./events { ActorId, Event, are_in_order, events_of }
import ./index { Index, Request }
import ./timeline { state_up_to }

// Whether these are an actor's events on either side of a tick, with none missing between them.
pub spec fn surround(
  index: Index,
  actor: ActorId,
  tick: Int,
  previous: Event?,
  next: Event,
) -> Bool {
  index.events.has(next) and next.actor == actor and tick < next.tick and match previous {
    some(last) => index.events.has(last)
      and last.actor == actor
      and last.tick <= tick
      and last.serial + 1 == next.serial
    none => next.serial == 0
  }
}

pub spec fn is_hidden(index: Index, actor: ActorId, tick: Int) -> Bool {
  every previous: Event? {
    every next: Event { not surround(index, actor, tick, previous, next) }
  }
}

// Whether the waiter was in a sleep that the other one ended, or is a lock that the other one held.
pub spec fn awaits(index: Index, waiter: ActorId, other: ActorId, tick: Int) -> Bool {
  any previous: Event? {
    any next: Event {
      surround(index, waiter, tick, previous, next) and match previous?.change {
        none | some(:sleep) => next.change == :wake(other)
        some(:grant(holder)) => holder == other and index.actors.get(waiter)?.kind == :lock
        else => false
      }
    }
  }
}

// At every tick of a piece, each actor on its chain was awaited by the one before it.
pub proof fn no_bystander_is_blamed(index: Index, request: Request) {
  require index.requests.has(request)

  spec path = path_for(index, request)
  claim every piece in path.pieces {
    chain = path.chain(piece)
    chain.first() == request.thread and every tick in piece.from..piece.to {
      every i in 1..chain.size { awaits(index, chain[i - 1], chain[i], tick) }
    }
  } by {
    prove every tick in piece.from..piece.to { follows_waits(index, request.thread, tick) } by {
      blame_follows_waits(index, request.thread, tick)
    }
  }
}

// If missing events hide a tick of any actor on a piece's chain, the piece is unknown.
pub proof fn hidden_time_is_unknown(index: Index, request: Request) {
  require index.requests.has(request)

  spec path = path_for(index, request)
  claim every piece in path.pieces {
    every tick in piece.from..piece.to {
      every actor in path.chain(piece) {
        if is_hidden(index, actor, tick) { piece.state is :unknown }
      }
    }
  } by {
    blame_follows_waits(index, request.thread, tick)
  }
}

// Whichever events are lost, each tick keeps its chain and its state, or else becomes unknown.
pub proof fn losses_never_move_blame(whole: Index, lossy: Index, request: Request) {
  require whole.requests.has(request) and lossy.requests.has(request)
  require lossy.actors == whole.actors and every event in lossy.events { whole.events.has(event) }

  spec truth = path_for(whole, request)
  spec path = path_for(lossy, request)
  claim every piece in path.pieces {
    every true_piece in truth.pieces {
      if max(piece.from, true_piece.from) < min(piece.to, true_piece.to) {
        path.chain(piece).is_prefix_of(truth.chain(true_piece))
          and (piece.state is :unknown
            or (piece.state == true_piece.state and path.chain(piece) == truth.chain(true_piece)))
      }
    }
  } by {
    blame_survives(whole, lossy, [request.thread], max(piece.from, true_piece.from))
  }
}
