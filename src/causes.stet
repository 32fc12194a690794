// Sorts the pieces of a path into causes, which can be compared from one request to the next.

import ./critical_path { CriticalPath, Piece }
import ./events { Actor, ActorId, Kind }
import ./timeline { State }

// Every actor in a cause is the first of its group, and stands for the whole group.
pub type Cause =
  | own(State)                       // The request's own thread was in this state.
  | other(ActorId, State, ActorId?)  // This actor was, and the request waited through this lock.
  | unknown

// The threads of a pool, such as worker/1 and worker/2, are one group, as are locks or devices that
// are named that way. Otherwise a cause would be split by which of them happened to be involved.
pub fn group_name(actor: Actor) -> Str { actor.name.cut('/').0 }

// For each actor, the first one of its group.
pub type Groups { firsts: List<ActorId> }

pub fn Groups.new(actors: [Actor]) -> Groups {
  var seen = Map<(Kind, Text), ActorId>(), firsts = List<ActorId>()
  for id, actor in actors {
    firsts.push(seen.get_or_insert((actor.kind, group_name(actor)), ActorId(id)))
  }

  Groups { firsts }
}

pub fn Groups.cause_of(self, path: CriticalPath, piece: Piece) -> Cause {
  // Unknown time is never credited to a cause, and known time never becomes unknown.
  claim (result is :unknown) == (piece.state is :unknown)

  if piece.state is :unknown { return :unknown }
  link = path.links[piece.link]
  if link.waiter is none { return :own(piece.state) }
  state = if piece.state is :serving(owner) { State.serving(@firsts[owner]) } else { piece.state }
  :other(@firsts[link.actor], state, link.lock.map(lock => @firsts[lock]))
}

// Returns the ticks that each cause took, in order of its first appearance.
pub fn Groups.tally(self, path: CriticalPath) -> Map<Cause, Int> {
  // Each piece's ticks are counted once.
  claim result.values().sum() == path.pieces.sum(piece => piece.to - piece.from)

  var totals = Map<Cause, Int>()
  for piece in path.pieces {
    totals.get_or_insert(@cause_of(path, piece), 0) += piece.ticks()
  }

  totals
}
