// Finds what held a request up at each tick, by following wakeups backward from its end.
//
// While a thread sleeps, the blame passes to whatever woke it, but only for the ticks of that
// sleep. A lock passes it on to whoever held the lock at each tick, which needn't be the last
// holder.

import ./events { ActorId, Tick }
import ./index { Index, Request }
import ./timeline { State }

// One step in a chain of waits. Pieces share the steps that their chains have in common.
pub data Link {
  actor: ActorId,
  waiter: Size?,   // The link that was waiting for this one, or none for the request's own thread.
  lock: ActorId?,  // The nearest lock among the links that were waiting for this one.
}

// From the tick `from` up to `to`, the chain ended at `link`, whose actor was in this state.
pub data Piece { from: Tick, to: Tick, link: Size, state: State }

pub fn Piece.ticks(self) -> Int { @to - @from }

pub data CriticalPath { links: List<Link>, pieces: List<Piece> }

// Returns who waited for whom during a piece, beginning with the request's own thread.
pub fn CriticalPath.chain(self, piece: Piece) -> List<ActorId> {
  var actors = List<ActorId>(), next: Size? = piece.link
  while next is some(at) {
    actors.push(@links[at].actor)
    next = @links[at].waiter
  }

  actors.reverse()
  actors
}

// Whether the pieces run from `begin` to `end`, each one starting where the one before it ends.
pub spec fn covers_exactly(pieces: [Piece], begin: Int, end: Int) -> Bool {
  if pieces.is_empty() { return begin == end }
  pieces[0].from == begin
    and pieces[pieces.size - 1].to == end
    and (every piece in pieces { begin <= piece.from < piece.to <= end })
    and (every i in 1..pieces.size { pieces[i - 1].to == pieces[i].from })
}

// An actor that takes the blame back to the tick `floor`, and the span that the walk has reached in
// its timeline.
data Frame { actor: ActorId, link: Size, floor: Tick, position: Int }

// Scratch space that can be reused for many requests in one index. It's all false between walks.
pub type Walker { is_on_stack: List<Bool> }

pub fn Walker.new(index: Index) -> Walker {
  Walker { is_on_stack: List.filled(index.actors.size, false) }
}

pub fn Walker.walk(edit self, index: Index, request: Request) -> CriticalPath {
  claim covers_exactly(result.pieces, request.begin, request.end)

  // Nobody is blamed for merely waiting: the chain is followed to its end.
  claim every piece in result.pieces { piece.state is not :waiting_for(_) }

  var links: List<Link> = [Link { actor: request.thread, waiter: none, lock: none }]
  var pieces = List<Piece>()  // The latest comes first, until the walk is over.
  var stack = List<Frame>()   // This isn't recursion, since a chain can be as long as the roster.
  var cursor = request.end    // Every tick from here on has been assigned.
  var frame = Frame {
    actor: request.thread,
    link: 0,
    floor: request.begin,
    position: index.timelines[request.thread].position_of(cursor),
  }

  @is_on_stack[frame.actor] = true
  loop {
    invariant request.begin <= frame.floor and request.begin <= cursor <= request.end
    invariant (if stack.is_empty() { frame.floor } else { stack[0].floor }) == request.begin
    invariant pieces.is_empty() == (cursor == request.end)
    invariant if not pieces.is_empty() {
      pieces[0].to == request.end and pieces[pieces.size - 1].from == cursor
    }

    invariant every piece in pieces { cursor <= piece.from < piece.to <= request.end }
    invariant every i in 1..pieces.size { pieces[i].to == pieces[i - 1].from }

    if cursor <= frame.floor {
      @is_on_stack[frame.actor] = false
      frame = stack.pop() else break
      continue
    }

    spans = index.timelines[frame.actor].spans
    while spans[frame.position].start >= cursor { frame.position -= 1 }
    span = spans[frame.position]
    from = max(span.start, frame.floor)

    if span.state is :waiting_for(actor) and not @is_on_stack[actor] {
      is_lock = index.actors[frame.actor].kind == :lock
      lock = if is_lock { frame.actor } else { links[frame.link].lock }
      links.push(Link { actor, waiter: frame.link, lock })
      stack.push(frame)
      @is_on_stack[actor] = true
      position = index.timelines[actor].position_of(cursor - 1)
      frame = Frame { actor, link: links.size - 1, floor: from, position }
      continue
    }

    // Waits that form a circle could never have ended, so the trace doesn't tell the whole story.
    state = if span.state is :waiting_for(_) { State.unknown } else { span.state }
    pieces.push(Piece { from, to: cursor, link: frame.link, state })
    cursor = from
  }

  pieces.reverse()
  CriticalPath { links, pieces }
}
