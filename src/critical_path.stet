// Finds what held a request up at each tick, by following wakeups backward from its end.
//
// While a thread sleeps, the blame passes to whatever woke it, but only for the ticks of that
// sleep. A lock passes it on to whoever held the lock at each tick, which needn't be the last
// holder.

import ./blame { blame_at, follow, includes, state_at }
import ./events { Actor, ActorId, Tick }
import ./index { Index, Request }
import ./timeline { State }

// One step in a chain of waits. Pieces share the steps that their chains have in common.
pub data Link {
  actor: ActorId,
  waiter: Size?,  // The link that was waiting for this one, or none for the request's own thread.
  lock: ActorId?,  // The nearest lock among the links that were waiting for this one.
  chain: ProofOnly<List<ActorId>>,  // Its waiters' actors, and then its own.
}

// From the tick `from` up to `to`, the chain ended at `link`, whose actor was in this state.
pub data Piece { from: Tick, to: Tick, link: Size, state: State }

pub fn Piece.ticks(self) -> Int { @to - @from }

pub type CriticalPath { pub readonly links: List<Link>, pub readonly pieces: List<Piece> }
  claim are_linked(@links) and every piece in @pieces { piece.link < @links.size }

// Whether each link's chain is the one that's found by going from waiter to waiter.
pub spec fn are_linked(links: [Link]) -> Bool {
  every at, link in links {
    match link.waiter {
      some(waiter) => waiter < at and link.chain == links[waiter].chain + [link.actor]
      none => link.chain == [link.actor]
    }
  }
}

// Returns who waited for whom during a piece, beginning with the request's own thread.
pub fn CriticalPath.chain(self, piece: Piece) -> List<ActorId> {
  require piece.link < @links.size

  claim never panics
  claim terminates
  claim result == @links[piece.link].chain

  var actors = List<ActorId>(), next: Size? = piece.link
  while next is some(at) {
    decreases if next is some(left) { left + 1 } else { 0 }
    invariant if next is some(left) {
      left < @links.size and @links[left].chain + actors.reversed() == @links[piece.link].chain
    } else {
      actors.reversed() == @links[piece.link].chain
    }

    actors.push(@links[at].actor)
    next = @links[at].waiter
  }

  actors.reverse()
  actors
}

// Whether the pieces run from `begin` to `end`, each one starting where the one before it ends.
pub spec fn covers_exactly(pieces: [Piece], begin: Int, end: Int) -> Bool {
  if pieces.is_empty() { return begin == end }
  pieces[0].from == begin
    and pieces[pieces.size - 1].to == end
    and (every piece in pieces { begin <= piece.from < piece.to <= end })
    and (every i in 1..pieces.size { pieces[i - 1].to == pieces[i].from })
}

// Whether the piece has the chain and the state that the events give to each one of its ticks.
pub spec fn is_blamed_rightly(index: Index, thread: ActorId, links: [Link], piece: Piece) -> Bool {
  piece.link < links.size and every tick in piece.from..piece.to {
    blame_at(index, thread, tick).chain == links[piece.link].chain
      and blame_at(index, thread, tick).state == piece.state
  }
}

pub spec fn nearest_lock(actors: [Actor], waiters: [ActorId]) -> ActorId? {
  last = try waiters.last()
  if actors.get(last)?.kind == :lock {
    last
  } else {
    nearest_lock(actors, waiters[..waiters.size - 1])
  }
}

pub spec fn has_nearest_lock(actors: [Actor], link: Link) -> Bool {
  not link.chain.is_empty() and link.lock == nearest_lock(actors, link.chain[..link.chain.size - 1])
}

// Whether all that the links and the pieces name is in a roster of this size.
pub spec fn names_only_declared(links: [Link], pieces: [Piece], actor_count: Int) -> Bool {
  (every link in links {
    link.actor < actor_count and (link.lock else link.actor) < actor_count
  })
    and every piece in pieces {
      if piece.state is :serving(owner) { owner < actor_count }
    }
}

pub spec fn is_path_for(path: CriticalPath, index: Index, request: Request) -> Bool {
  covers_exactly(path.pieces, request.begin, request.end)
    and (every piece in path.pieces { is_blamed_rightly(index, request.thread, path.links, piece) })
    and (every link in path.links { has_nearest_lock(index.actors, link) })
    and names_only_declared(path.links, path.pieces, index.actors.size)
}

// An actor that takes the blame back to the tick `floor`, and the span that the walk has reached in
// its timeline.
data Frame { actor: ActorId, link: Size, floor: Tick, position: Int }

// Whether the request's waits lead to this frame at every tick from its floor up to the cursor.
spec fn is_reached(
  index: Index,
  thread: ActorId,
  links: [Link],
  frame: Frame,
  cursor: Int,
) -> Bool {
  frame.link < links.size
    and links[frame.link].actor == frame.actor
    and frame.actor < index.timelines.size
    and 0 <= frame.position < index.timelines[frame.actor].spans.size
    and cursor <= (index.timelines[frame.actor].spans.get(frame.position + 1)?.start else cursor)
    and every tick in frame.floor..cursor {
      blame_at(index, thread, tick) == follow(index, links[frame.link].chain, tick)
    }
}

// Scratch space that can be reused for many requests in one index.
pub type Walker { is_on_stack: List<Bool> }
  claim every flag in @is_on_stack { not flag }

pub spec fn Walker.suits(self, index: Index) -> Bool { @is_on_stack.size == index.actors.size }

pub fn Walker.new(index: Index) -> Walker {
  claim result.suits(index)

  Walker { is_on_stack: List.filled(index.actors.size, false) }
}

pub fn Walker.walk(edit self, index: Index, request: Request) -> CriticalPath {
  proved require @suits(index) and request.thread < index.actors.size

  claim never panics
  claim terminates
  claim @suits(index)
  claim is_path_for(result, index, request)

  // Nobody is blamed for merely waiting: the chain is followed to its end.
  claim every piece in result.pieces { piece.state is not :waiting_for(_) }

  var links: List<Link> = [
    Link { actor: request.thread, waiter: none, lock: none, chain: proof_only([request.thread]) },
  ]
  var pieces = List<Piece>()  // The latest comes first, until the walk is over.
  var stack = List<Frame>()   // This isn't recursion, since a chain can be as long as the roster.
  var cursor = request.end    // Every tick from here on has been assigned.
  var frame = Frame {
    actor: request.thread,
    link: 0,
    floor: request.begin,
    position: index.timelines[request.thread].position_of(cursor),
  }

  @is_on_stack[frame.actor] = true
  loop {
    // While the cursor stands still, frames are first popped, and then pushed for new actors.
    decreases (
      cursor,
      if cursor <= frame.floor {
        index.actors.size + 1 + stack.size
      } else {
        @is_on_stack.count(flag => not flag)
      },
    )

    // The pieces cover the ticks from the cursor on.
    invariant request.begin <= frame.floor and request.begin <= cursor <= request.end
    invariant (if stack.is_empty() { frame.floor } else { stack[0].floor }) == request.begin
    invariant pieces.is_empty() == (cursor == request.end)
    invariant if not pieces.is_empty() {
      pieces[0].to == request.end and pieces[pieces.size - 1].from == cursor
    }

    invariant every piece in pieces { cursor <= piece.from < piece.to <= request.end }
    invariant every i in 1..pieces.size { pieces[i].to == pieces[i - 1].from }

    // They're blamed rightly, and so will be the ticks that each frame has left.
    invariant are_linked(links) and @is_on_stack.size == index.actors.size
    invariant every piece in pieces { is_blamed_rightly(index, request.thread, links, piece) }
    invariant every link in links { has_nearest_lock(index.actors, link) }
    invariant names_only_declared(links, pieces, index.actors.size)
    invariant is_reached(index, request.thread, links, frame, cursor)
    invariant every waiter in stack {
      request.begin <= waiter.floor and is_reached(index, request.thread, links, waiter, cursor)
    }

    // The stack is the frame's chain, which has no actor twice, and the flags mark its actors.
    invariant links[frame.link].chain == stack.map(waiter => waiter.actor) + [frame.actor]
    invariant every depth, waiter in stack {
      links[waiter.link].chain == links[frame.link].chain[..depth + 1]
    }

    invariant every j, later in links[frame.link].chain {
      every i in 0..j { links[frame.link].chain[i] != later }
    }

    invariant every id, flag in @is_on_stack { flag == includes(links[frame.link].chain, id) }

    if cursor <= frame.floor {
      @is_on_stack[frame.actor] = false
      frame = stack.pop() else break
      continue
    }

    spans = index.timelines[frame.actor].spans
    while spans[frame.position].start >= cursor {
      invariant 0 <= frame.position < spans.size
        and cursor <= (spans.get(frame.position + 1)?.start else cursor)

      frame.position -= 1
    }

    span = spans[frame.position]
    from = max(span.start, frame.floor)
    prove every tick in from..cursor { state_at(index, frame.actor, tick) == span.state }

    if span.state is :waiting_for(actor) and not @is_on_stack[actor] {
      is_lock = index.actors[frame.actor].kind == :lock
      lock = if is_lock { frame.actor } else { links[frame.link].lock }
      spec chain = links[frame.link].chain + [actor]
      links.push(Link { actor, waiter: frame.link, lock, chain: proof_only(chain) })
      stack.push(frame)
      @is_on_stack[actor] = true
      position = index.timelines[actor].position_of(cursor - 1)
      frame = Frame { actor, link: links.size - 1, floor: from, position }
      continue
    }

    // Waits that form a circle could never have ended, so the trace doesn't tell the whole story.
    state = if span.state is :waiting_for(_) { State.unknown } else { span.state }
    pieces.push(Piece { from, to: cursor, link: frame.link, state })
    cursor = from
  }

  pieces.reverse()
  CriticalPath { links, pieces }
}

pub fn path_for(index: Index, request: Request) -> CriticalPath {
  proved require index.requests.has(request)

  claim never panics
  claim terminates
  claim is_path_for(result, index, request)

  var walker = Walker.new(index)
  walker.walk(index, request)
}
