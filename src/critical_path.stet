// Finds what held a request up at each tick. There are three jobs, each in a part of its own:
// - wakeups.stet follows each sleep back to its waker, as far as the end of the chain.
// - device_waits.stet divides a wait for a device, whose blame stops at the sleeper's last turn.
// - core_waits.stet divides a wait for a core among those who held it, if the index has cores.

part critical_path/wakeups, critical_path/device_waits, critical_path/core_waits
part proofs/critical_path

import ./blame {
  blame_at, chain_uses_up_actors, core_wait_at, count_outside, follow, following_adds_waits,
  has_moved_on, includes, state_at,
}
import ./cores { CoreWait, Cores, tracks_give_wait }
import ./devices { only_own_sleep_counts }
import ./events { Actor, ActorId, Tick, events_of, max_actors }
import ./index { Index }
import ./requests { Request }
import ./timeline { State, sleep_is_between_events }

// The last step in a chain of waits. The steps before it aren't kept, since there can be as many
// as there are actors, for each one of a path's pieces.
pub data Link {
  actor: ActorId,
  waiters: u32,  // How many come before it in the chain. It's 0 for the request's own thread.
  lock: ActorId?,  // The nearest lock among those.
  chain: ProofOnly<List<ActorId>>,  // Its waiters, and then its own actor.
}

fn Link.followed_by(self, next: ActorId, actors: [Actor]) -> Link {
  proved require is_declared_link(actors, self) and not @chain.has(next)
  proved require next < actors.size <= max_actors

  claim never panics
  claim is_declared_link(actors, result)
    and result.actor == next
    and result.chain == @chain + [next]

  proof chain_uses_up_actors(@chain, next, actors.size)
  lock = if actors[@actor].kind == :lock { @actor } else { @lock }
  Link { actor: next, waiters: @waiters + 1, lock, chain: proof_only(@chain + [next]) }
}

// From the tick `from` up to `to`, the chain ended at `link`, whose actor was in this state.
pub data Piece {
  from: Tick,
  to: Tick,
  link: Link,
  state: State,
  core_wait: CoreWait? = none,  // Who had the core, if this is a wait that was followed to one.
}

pub fn Piece.ticks(self) -> Int { @to - @from }

pub type CriticalPath { pub readonly thread: ActorId, pub readonly pieces: List<Piece> }

// Returns who waited for whom during a piece, beginning with the request's own thread.
pub fn CriticalPath.chain(self, index: Index, piece: Piece) -> List<ActorId> {
  proved require @thread < index.actors.size and piece.from < piece.to
  proved require is_blamed_rightly(index, @thread, piece)
    and ends_its_chain(index.actors, piece.link)

  claim never panics
  claim terminates
  claim result == piece.link.chain

  proof following_adds_waits(index, [@thread], piece.from)
  var actors: List<ActorId> = [@thread]
  for depth in 0..piece.link.waiters {
    invariant actors == piece.link.chain[..depth + 1] and actors[depth] < index.actors.size

    line = index.timelines[actors[depth]]
    state = line.spans[line.position_of(piece.from)].state
    prove state == state_at(index, actors[depth], piece.from)
    :waiting_for(next) = state else panic("all but the last in a chain are waiting")
    actors.push(next)
  }

  actors
}

// Whether the pieces run from `begin` to `end`, each one starting where the one before it ends.
pub spec fn covers_exactly(pieces: [Piece], begin: Int, end: Int) -> Bool {
  if pieces.is_empty() { return begin == end }
  pieces[0].from == begin
    and pieces[pieces.size - 1].to == end
    and (every piece in pieces { begin <= piece.from < piece.to <= end })
    and (every i in 1..pieces.size { pieces[i - 1].to == pieces[i].from })
}

// Whether the piece has the chain and the state that the events give to each one of its ticks.
pub spec fn is_blamed_rightly(index: Index, thread: ActorId, piece: Piece) -> Bool {
  every tick in piece.from..piece.to {
    blame_at(index, thread, tick).chain == piece.link.chain
      and blame_at(index, thread, tick).state == piece.state
  }
}

pub spec fn nearest_lock(actors: [Actor], waiters: [ActorId]) -> ActorId? {
  last = try waiters.last()
  if actors.get(last)?.kind == :lock {
    last
  } else {
    nearest_lock(actors, waiters[..waiters.size - 1])
  }
}

// Whether the link's actor, waiters and lock are those of its chain.
pub spec fn ends_its_chain(actors: [Actor], link: Link) -> Bool {
  link.chain.size == link.waiters + 1
    and link.chain[link.waiters] == link.actor
    and link.lock == nearest_lock(actors, link.chain[..link.waiters])
}

// Whether all that the piece names is in a roster of this size.
pub spec fn names_only_declared(piece: Piece, actor_count: Int) -> Bool {
  piece.link.actor < actor_count
    and (piece.link.lock else piece.link.actor) < actor_count
    and (if piece.state is :serving(owner) { owner < actor_count })
    and if piece.core_wait?.occupancy is some(:taken_by(holder)) { holder < actor_count }
}

// Whether the events give the piece's core and occupancy, or none, to each one of its ticks.
pub spec fn has_core_wait(index: Index, thread: ActorId, piece: Piece) -> Bool {
  every tick in piece.from..piece.to { core_wait_at(index, thread, tick) == piece.core_wait }
}

// Whether the piece could be in a path for this thread. Nobody is blamed for merely waiting: the
// chain is followed to its end.
pub spec fn is_sound(index: Index, thread: ActorId, piece: Piece) -> Bool {
  is_blamed_rightly(index, thread, piece)
    and has_core_wait(index, thread, piece)
    and ends_its_chain(index.actors, piece.link)
    and names_only_declared(piece, index.actors.size)
    and piece.state is not :waiting_for(_)
}

pub spec fn CriticalPath.explains(self, index: Index, begin: Int, end: Int) -> Bool {
  covers_exactly(@pieces, begin, end) and every piece in @pieces { is_sound(index, @thread, piece) }
}

pub spec fn is_path_for(path: CriticalPath, index: Index, request: Request) -> Bool {
  path.thread == request.thread and path.explains(index, request.begin, request.end)
}

// Reads the timeline of a link's actor as pieces. The ticks from `from` up to `to` are left, and
// the span at `position` has the first of them.
data Cursor { link: Link, from: Tick, to: Tick, position: Int }

fn Cursor.new(index: Index, link: Link, from: Tick, to: Tick) -> Cursor {
  proved require link.actor < index.actors.size

  Cursor { link, from, to, position: index.timelines[link.actor].position_of(from) }
}

fn Cursor.is_done(self) -> Bool { @from == @to }

// Returns what's left of the span that the cursor is in, and moves on to the next.
fn Cursor.next_piece(edit self, index: Index) -> Piece {
  proved require @is_in_place(index) and not @is_done()

  claim @is_in_place(index) and is_recorded_piece(index, result)
  claim if result.state is :waiting_for(other) | :serving(other) { other < index.actors.size }

  spans = index.timelines[@link.actor].spans
  (from, state) = (@from, spans[@position].state)
  @position += 1
  @from = min(spans.get(@position)?.start else @to, @to)
  Piece { from, to: @from, link: @link, state }
}

// Puts back the end of the last piece, from this tick on, if it reached that far.
fn Cursor.put_back(edit self, from: Tick) {
  proved require @position > 0

  if from < @from {
    @from = from
    @position -= 1
  }
}

// Adds a piece whose chain has been followed to its end, or as far as a device.
inline fn CriticalPath.add(edit self, index: Index, piece: Piece) {
  spec begin = (old @pieces).first()?.from else piece.from

  proved require @explains(index, begin, piece.from)
  proved require if piece.state is :waiting_for(device) {
    is_device_wait(index, @thread, device, piece)
  } else {
    is_undivided(index, @thread, piece)
  }

  claim never panics
  claim terminates
  claim @explains(index, begin, piece.to) and @thread == old @thread

  if piece.state is :waiting_for(device) {
    @add_device_wait(index, device, piece)
  } else if piece.state is :waiting_for_core and index.cores is not none {
    @add_core_wait(index, piece)
  } else {
    @pieces.push(piece)
  }
}

// Adds one of the pieces that a wait is divided into, or lengthens the one before it if they'd read
// the same. Two waits that touch are already one if they have the same chain, so only pieces of the
// same wait can need joining.
inline fn CriticalPath.add_piece_of(edit self, wait: Piece, piece: Piece) {
  if piece.from > wait.from {
    edit last = @pieces[@pieces.size - 1]
    if last.state == piece.state and last.core_wait == piece.core_wait {
      last.to = piece.to
      return
    }
  }

  @pieces.push(piece)
}

pub fn path_for(index: Index, request: Request) -> CriticalPath {
  proved require index.requests.has(request)

  claim never panics
  claim terminates
  claim is_path_for(result, index, request)

  var walker = Walker.new(index)
  walker.walk(index, request)
}
