// Sorts the pieces of a path into causes, which can be compared from one request to the next.

part proofs/causes

import ./blame { Blame, blame_at, core_wait_at }
import ./cores { CoreWait, Occupancy }
import ./critical_path {
  CriticalPath, Piece, covers_exactly, ends_its_chain, is_path_for, names_only_declared,
  nearest_lock,
}
import ./events { Actor, ActorId, Kind, max_actors }
import ./index { Index }
import ./requests { Request }
import ./timeline { State }

// Every actor in a cause is the first of its group, and stands for the whole group.
pub type Cause =
  | own(State)                       // The request's own thread was in this state.
  | other(ActorId, State, ActorId?)  // This actor was, and the request waited through this lock.
  | core(Occupancy, ActorId?)        // Any awaited core was taken or idle, behind this lock.
  | unknown

// The threads of a pool, such as worker/1 and worker/2, are one group, as are locks or devices that
// are named that way. Otherwise a cause would be split by which of them happened to be involved.
pub fn group_name(actor: Actor) -> Str { actor.name.cut('/').0 }

pub spec fn are_grouped(one: Actor, other: Actor) -> Bool {
  one.kind == other.kind and one.name.cut('/').0 == other.name.cut('/').0
}

pub spec fn first_of_group(actors: [Actor], id: ActorId) -> ActorId {
  actor = actors.get(id) else return id
  ActorId.of(actors.find_where(other => are_grouped(other, actor)) else id) else id
}

// The cause of a tick that has this blame and core wait. This is the rule, for claims to use.
pub spec fn cause_for(actors: [Actor], blame: Blame, core_wait: CoreWait?) -> Cause {
  if blame.state is :unknown { return :unknown }

  last = max(blame.chain.size - 1, 0)
  lock: ActorId? = if nearest_lock(actors, blame.chain[..last]) is some(id) {
    first_of_group(actors, id)
  } else {
    none
  }

  match core_wait?.occupancy {
    some(:taken_by(holder)) => return :core(:taken_by(first_of_group(actors, holder)), lock)
    some(:idle) => return :core(:idle, lock)
    some(:unknown) => return :unknown
    none => if last == 0 { return :own(blame.state) }
  }

  state = if blame.state is :serving(owner) {
    State.serving(first_of_group(actors, owner))
  } else {
    blame.state
  }

  :other(first_of_group(actors, blame.chain[last]), state, lock)
}

pub spec fn cause_at(index: Index, thread: ActorId, tick: Int) -> Cause {
  cause_for(index.actors, blame_at(index, thread, tick), core_wait_at(index, thread, tick))
}

// How many of a request's ticks the events put down to this cause.
pub spec fn ticks_due_to(cause: Cause, index: Index, request: Request) -> Int {
  claim 0 <= result <= request.end - request.begin

  range_list(request.begin, request.end)
    .count(tick => cause_at(index, request.thread, tick) == cause)
}

// Whether the totals have just the causes that delayed the request, each with its own ticks.
pub spec fn is_tally_for(totals: Map<Cause, Int>, index: Index, request: Request) -> Bool {
  totals.values().sum() == request.end - request.begin and every cause: Cause {
    match totals.get(cause) {
      some(ticks) => ticks > 0 and ticks == ticks_due_to(cause, index, request)
      none => ticks_due_to(cause, index, request) == 0
    }
  }
}

// For each actor, the first one of its group.
pub type Groups { firsts: List<ActorId>, pub readonly actors: ProofOnly<List<Actor>> }
  claim @firsts.size == @actors.size
  claim every id: ActorId {
    id >= @firsts.size or @firsts[id] == first_of_group(@actors, id)
  }

pub fn Groups.new(actors: [Actor]) -> Groups {
  proved require actors.size <= max_actors

  claim never panics
  claim result.actors == actors

  var seen = Map<(Kind, Text), ActorId>(), firsts = List<ActorId>()
  for id, actor in actors {
    invariant every done: ActorId { done >= id or firsts[done] == first_of_group(actors, done) }
    invariant every done in actors[..id] { seen.has((done.kind, group_name(done))) }
    invariant every key, first in seen {
      first < id
        and key.0 == actors[first].kind
        and key.1 == group_name(actors[first])
        and every earlier in 0..first { not are_grouped(actors[earlier], actors[first]) }
    }

    firsts.push(seen.get_or_insert((actor.kind, group_name(actor)), ActorId(id)))
  }

  Groups { firsts, actors: proof_only(actors) }
}

pub fn Groups.cause_of(self, piece: Piece) -> Cause {
  // Unknown time is never credited to a cause, and known time never becomes unknown.
  claim (result is :unknown)
    == (piece.state is :unknown or piece.core_wait?.occupancy is some(:unknown))
  claim if ends_its_chain(@actors, piece.link) { result == cause_of_piece(@actors, piece) }

  if piece.state is :unknown { return :unknown }
  link = piece.link
  lock = link.lock.map(id => @firsts[id])
  if piece.core_wait is some(wait) {
    return match wait.occupancy {
      :taken_by(holder) => :core(:taken_by(@firsts[holder]), lock)
      :idle => :core(:idle, lock)
      :unknown => :unknown
    }
  }

  if link.waiters == 0 { return :own(piece.state) }
  state = if piece.state is :serving(owner) { State.serving(@firsts[owner]) } else { piece.state }
  :other(@firsts[link.actor], state, lock)
}

// Returns the ticks that each cause took, in order of its first appearance.
pub fn Groups.tally(self, path: CriticalPath) -> Map<Cause, Int> {
  proved require every piece in path.pieces { names_only_declared(piece, @actors.size) }
  proved require path.pieces.is_empty()
    or covers_exactly(path.pieces, path.pieces[0].from, path.pieces[path.pieces.size - 1].to)

  claim never panics

  // Each piece's ticks are counted once.
  claim result.values().sum() == path.pieces.sum(piece => piece.to - piece.from)
  claim every index: Index {
    every request: Request {
      if index.actors == @actors and is_path_for(path, index, request) {
        is_tally_for(result, index, request)
      }
    }
  } by {
    pieces_add_up(index, request, path, result)
  }

  var totals = Map<Cause, Int>()
  for done, piece in path.pieces {
    invariant if has_sound_pieces(@actors, path) { are_totals(totals, @actors, path, done) }
    invariant every _, ticks in totals { done > 0 and 0 <= ticks <= path.pieces[done - 1].to }

    totals.get_or_insert(@cause_of(piece), 0) += piece.ticks()
  }

  totals
}
