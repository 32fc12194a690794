// Finds what held a request up at each tick, by following wakeups backward from its end.
//
// While a thread sleeps, the blame passes to whatever woke it, but only for the ticks of that
// sleep. A lock passes it on to whoever held the lock at each tick, which needn't be the last
// holder. A device takes the blame for its work for others only up to the sleeper's last turn. If
// the index has cores, a wait for one is then divided among those who held it.

part proofs/critical_path

import ./blame {
  blame_at, core_wait_at, follow, following_adds_waits, has_moved_on, includes, state_at,
}
import ./cores { CoreWait, Cores, tracks_give_wait }
import ./devices { only_own_sleep_counts }
import ./events { Actor, ActorId, Tick, events_of }
import ./index { Index, Request }
import ./timeline { State, sleep_is_between_events }

// The last step in a chain of waits. The steps before it aren't kept, since there can be as many
// as there are actors, for each one of a path's pieces.
pub data Link {
  actor: ActorId,
  waiters: Size,  // How many come before it in the chain. It's 0 for the request's own thread.
  lock: ActorId?,  // The nearest lock among those.
  chain: ProofOnly<List<ActorId>>,  // Its waiters, and then its own actor.
}

// From the tick `from` up to `to`, the chain ended at `link`, whose actor was in this state.
pub data Piece {
  from: Tick,
  to: Tick,
  link: Link,
  state: State,
  core_wait: CoreWait? = none,  // Who had the core, if this is a wait that was followed to one.
}

pub fn Piece.ticks(self) -> Int { @to - @from }

pub type CriticalPath { pub readonly thread: ActorId, pub readonly pieces: List<Piece> }

// Returns who waited for whom during a piece, beginning with the request's own thread.
pub fn CriticalPath.chain(self, index: Index, piece: Piece) -> List<ActorId> {
  proved require @thread < index.actors.size and piece.from < piece.to
  proved require is_blamed_rightly(index, @thread, piece)
    and ends_its_chain(index.actors, piece.link)

  claim never panics
  claim terminates
  claim result == piece.link.chain

  proof following_adds_waits(index, [@thread], piece.from)
  var actors: List<ActorId> = [@thread]
  for depth in 0..piece.link.waiters {
    invariant actors == piece.link.chain[..depth + 1] and actors[depth] < index.actors.size

    line = index.timelines[actors[depth]]
    state = line.spans[line.position_of(piece.from)].state
    prove state == state_at(index, actors[depth], piece.from)
    :waiting_for(next) = state else panic("all but the last in a chain are waiting")
    actors.push(next)
  }

  actors
}

// Whether the pieces run from `begin` to `end`, each one starting where the one before it ends.
pub spec fn covers_exactly(pieces: [Piece], begin: Int, end: Int) -> Bool {
  if pieces.is_empty() { return begin == end }
  pieces[0].from == begin
    and pieces[pieces.size - 1].to == end
    and (every piece in pieces { begin <= piece.from < piece.to <= end })
    and (every i in 1..pieces.size { pieces[i - 1].to == pieces[i].from })
}

// Whether the piece has the chain and the state that the events give to each one of its ticks.
pub spec fn is_blamed_rightly(index: Index, thread: ActorId, piece: Piece) -> Bool {
  every tick in piece.from..piece.to {
    blame_at(index, thread, tick).chain == piece.link.chain
      and blame_at(index, thread, tick).state == piece.state
  }
}

pub spec fn nearest_lock(actors: [Actor], waiters: [ActorId]) -> ActorId? {
  last = try waiters.last()
  if actors.get(last)?.kind == :lock {
    last
  } else {
    nearest_lock(actors, waiters[..waiters.size - 1])
  }
}

// Whether the link's actor, waiters and lock are those of its chain.
pub spec fn ends_its_chain(actors: [Actor], link: Link) -> Bool {
  link.chain.size == link.waiters + 1
    and link.chain[link.waiters] == link.actor
    and link.lock == nearest_lock(actors, link.chain[..link.waiters])
}

// Whether all that the piece names is in a roster of this size.
pub spec fn names_only_declared(piece: Piece, actor_count: Int) -> Bool {
  piece.link.actor < actor_count
    and (piece.link.lock else piece.link.actor) < actor_count
    and (if piece.state is :serving(owner) { owner < actor_count })
    and if piece.core_wait?.occupancy is some(:taken_by(holder)) { holder < actor_count }
}

spec fn has_pieces_for(path: CriticalPath, index: Index, request: Request) -> Bool {
  path.thread == request.thread
    and covers_exactly(path.pieces, request.begin, request.end)
    and (every piece in path.pieces { is_blamed_rightly(index, request.thread, piece) })
    and (every piece in path.pieces { ends_its_chain(index.actors, piece.link) })
    and (every piece in path.pieces { names_only_declared(piece, index.actors.size) })
}

// Whether the events give the piece's core and occupancy, or none, to each one of its ticks.
pub spec fn has_core_wait(index: Index, thread: ActorId, piece: Piece) -> Bool {
  every tick in piece.from..piece.to { core_wait_at(index, thread, tick) == piece.core_wait }
}

pub spec fn is_path_for(path: CriticalPath, index: Index, request: Request) -> Bool {
  has_pieces_for(path, index, request)
    and every piece in path.pieces { has_core_wait(index, request.thread, piece) }
}

// A link whose actor takes the blame back to the tick `floor`, and the span that the walk has
// reached in that actor's timeline.
data Frame { link: Link, floor: Tick, position: Int }

// Whether the request's waits lead to this frame at every tick from its floor up to the cursor.
spec fn is_reached(index: Index, thread: ActorId, frame: Frame, cursor: Int) -> Bool {
  actor = frame.link.actor
  ends_its_chain(index.actors, frame.link)
    and actor < index.timelines.size
    and (frame.link.lock else actor) < index.timelines.size
    and 0 <= frame.position < index.timelines[actor].spans.size
    and cursor <= (index.timelines[actor].spans.get(frame.position + 1)?.start else cursor)
    and every tick in frame.floor..cursor {
      blame_at(index, thread, tick) == follow(index, frame.link.chain, tick)
    }
}

// Scratch space that can be reused for many requests in one index.
pub type Walker { is_on_stack: List<Bool> }
  claim every flag in @is_on_stack { not flag }

pub spec fn Walker.suits(self, index: Index) -> Bool { @is_on_stack.size == index.actors.size }

pub fn Walker.new(index: Index) -> Walker {
  claim result.suits(index)

  Walker { is_on_stack: List.filled(index.actors.size, false) }
}

pub fn Walker.walk(edit self, index: Index, request: Request) -> CriticalPath {
  proved require @suits(index) and request.thread < index.actors.size

  claim never panics
  claim terminates
  claim @suits(index)
  claim is_path_for(result, index, request)

  // Nobody is blamed for merely waiting: the chain is followed to its end.
  claim every piece in result.pieces { piece.state is not :waiting_for(_) }

  path = @follow_wakeups(index, request)
  proof only_core_waits_divide(index, request, path)
  cores = index.cores else return path
  var divided = CriticalPath { thread: path.thread, pieces: [] }
  for done, piece in path.pieces {
    invariant is_divided_up_to(
      divided,
      index,
      request,
      path.pieces.get(done - 1)?.to else request.begin,
    )

    spec before = divided
    if piece.state is :waiting_for_core {
      divided.add_wait(cores, piece)
      proof parts_continue_path(before, divided, index, request, cores, piece)
    } else {
      divided.pieces.push(piece)
    }
  }

  divided
}

// Adds the parts of a wait for a core. Two waits that touch are already one piece if they have the
// same chain, so only parts of this piece can need joining.
fn CriticalPath.add_wait(edit self, cores: Cores, whole: Piece) {
  proved require whole.link.actor < cores.actor_count() and whole.from < whole.to

  claim never panics
  claim terminates
  claim adds_parts(old self, self, cores, whole, whole.to)

  var from = whole.from
  while from < whole.to {
    decreases whole.to - from

    // The parts so far cover the wait up to `from`.
    invariant whole.from <= from <= whole.to and adds_parts(old self, self, cores, whole, from)

    (core_wait, end) = cores.wait_at(whole.link.actor, from)
    to = min(end, whole.to)
    last = @pieces.size - 1
    if from > whole.from and @pieces[last].core_wait == core_wait {
      @pieces[last].to = to
    } else {
      @pieces.push(Piece { ..whole, from, to, core_wait })
    }

    from = to
  }
}

fn Walker.follow_wakeups(edit self, index: Index, request: Request) -> CriticalPath {
  proved require @suits(index) and request.thread < index.actors.size

  claim never panics
  claim terminates
  claim @suits(index)
  claim has_pieces_for(result, index, request)
  claim every piece in result.pieces { piece.core_wait is none }

  // Nobody is blamed for merely waiting: the chain is followed to its end.
  claim every piece in result.pieces { piece.state is not :waiting_for(_) }

  var pieces = List<Piece>()  // The latest comes first, until the walk is over.
  var stack = List<Frame>()   // This isn't recursion, since a chain can be as long as the roster.
  var cursor = request.end    // Every tick from here on has been assigned.
  var frame = Frame {
    link: Link {
      actor: request.thread,
      waiters: 0,
      lock: none,
      chain: proof_only([request.thread]),
    },
    floor: request.begin,
    position: index.timelines[request.thread].position_of(cursor),
  }

  @is_on_stack[frame.link.actor] = true
  loop {
    // While the cursor stands still, frames are first popped, and then pushed for new actors.
    decreases (
      cursor,
      if cursor <= frame.floor {
        index.actors.size + 1 + stack.size
      } else {
        @is_on_stack.count(flag => not flag)
      },
    )

    // The pieces cover the ticks from the cursor on.
    invariant request.begin <= frame.floor and request.begin <= cursor <= request.end
    invariant (if stack.is_empty() { frame.floor } else { stack[0].floor }) == request.begin
    invariant pieces.is_empty() == (cursor == request.end)
    invariant if not pieces.is_empty() {
      pieces[0].to == request.end and pieces[pieces.size - 1].from == cursor
    }

    invariant every piece in pieces { cursor <= piece.from < piece.to <= request.end }
    invariant every i in 1..pieces.size { pieces[i].to == pieces[i - 1].from }

    // They're blamed rightly, and so will be the ticks that each frame has left.
    invariant @is_on_stack.size == index.actors.size
    invariant every piece in pieces { is_blamed_rightly(index, request.thread, piece) }
    invariant every piece in pieces { ends_its_chain(index.actors, piece.link) }
    invariant every piece in pieces { names_only_declared(piece, index.actors.size) }
    invariant is_reached(index, request.thread, frame, cursor)
    invariant every waiter in stack {
      request.begin <= waiter.floor and is_reached(index, request.thread, waiter, cursor)
    }

    // The stack is the frame's chain, which has no actor twice, and the flags mark its actors.
    invariant frame.link.chain == stack.map(waiter => waiter.link.actor) + [frame.link.actor]
    invariant every depth, waiter in stack { waiter.link.chain == frame.link.chain[..depth + 1] }

    invariant every j, later in frame.link.chain {
      every i in 0..j { frame.link.chain[i] != later }
    }

    invariant every id, flag in @is_on_stack { flag == includes(frame.link.chain, id) }

    if cursor <= frame.floor {
      @is_on_stack[frame.link.actor] = false
      frame = stack.pop() else break
      continue
    }

    if index.actors[frame.link.actor].kind == :device and stack.last() is some(sleeper) {
      proof device_ends_chain(index, request.thread, sleeper.link.actor, frame, cursor)
      spec kept = pieces.size
      add_device_wait(edit pieces, index, sleeper.link.actor, frame, cursor)
      prove every at in kept..pieces.size {
        pieces[at].state
          == device_state(index, frame.link.actor, sleeper.link.actor, pieces[at].from)
      }

      cursor = frame.floor
      continue
    }

    spans = index.timelines[frame.link.actor].spans
    while spans[frame.position].start >= cursor {
      invariant 0 <= frame.position < spans.size
        and cursor <= (spans.get(frame.position + 1)?.start else cursor)

      frame.position -= 1
    }

    span = spans[frame.position]
    from = max(span.start, frame.floor)
    prove every tick in from..cursor { state_at(index, frame.link.actor, tick) == span.state }

    if span.state is :waiting_for(actor) and not @is_on_stack[actor] {
      is_lock = index.actors[frame.link.actor].kind == :lock
      lock = if is_lock { frame.link.actor } else { frame.link.lock }
      spec chain = frame.link.chain + [actor]
      stack.push(frame)
      link = Link { actor, waiters: stack.size, lock, chain: proof_only(chain) }
      @is_on_stack[actor] = true
      position = index.timelines[actor].position_of(cursor - 1)
      frame = Frame { link, floor: from, position }
      continue
    }

    // Waits that form a circle could never have ended, so the trace doesn't tell the whole story.
    state = if span.state is :waiting_for(_) { State.unknown } else { span.state }
    pieces.push(Piece { from, to: cursor, link: frame.link, state })
    cursor = from
  }

  pieces.reverse()
  CriticalPath { thread: request.thread, pieces }
}

// Adds the pieces of a wait for the frame's device, from the tick `end` back to the frame's floor.
// The wait may be several sleeps, and only a part of the first and the last.
fn add_device_wait(
  edit pieces: List<Piece>,
  index: Index,
  sleeper: ActorId,
  frame: Frame,
  end: Tick,
) {
  proved require is_device_wait(index, sleeper, frame, end)

  claim never panics
  claim terminates
  claim adds_device_pieces(old pieces, pieces, index, sleeper, frame.link, frame.floor, end)

  spans = index.timelines[frame.link.actor].spans
  turns = index.turns.get(frame.link.actor) else panic("every device has its turns")
  var cursor = end, position = frame.position
  var sleep_start = end, cutoff = end  // Of the sleep that was last looked up.
  while cursor > frame.floor {
    decreases cursor
    invariant frame.floor <= cursor <= end
      and adds_device_pieces(old pieces, pieces, index, sleeper, frame.link, cursor, end)
    invariant 0 <= position < spans.size and cursor <= (spans.get(position + 1)?.start else cursor)
    invariant is_cutoff(cutoff, index, frame.link.actor, sleeper, sleep_start, cursor)

    while spans[position].start >= cursor {
      invariant 0 <= position < spans.size
        and cursor <= (spans.get(position + 1)?.start else cursor)

      position -= 1
    }

    var from = max(spans[position].start, frame.floor), state = spans[position].state
    prove every tick in from..cursor { state_at(index, frame.link.actor, tick) == state }
    if state is :serving(owner) and owner != sleeper {
      if cursor <= sleep_start {
        sleep = index.timelines[sleeper].sleep_at(cursor - 1)
        sleep_start = sleep.from
        cutoff = turns.cutoff(sleeper, sleep)
        proof turns_give_cutoff(index, frame.link.actor, sleeper, cursor - 1)
      }

      from = max(from, sleep_start)
      if cutoff < cursor {
        from = max(from, cutoff)
        state = :unknown
      }
    }

    last = pieces.size - 1
    if cursor < end and pieces[last].state == state {
      pieces[last].from = from
    } else {
      pieces.push(Piece { from, to: cursor, link: frame.link, state })
    }

    cursor = from
  }
}

pub fn path_for(index: Index, request: Request) -> CriticalPath {
  proved require index.requests.has(request)

  claim never panics
  claim terminates
  claim is_path_for(result, index, request)

  var walker = Walker.new(index)
  walker.walk(index, request)
}
