// Why a path is right where it waits for a device, and once its waits for a core are divided.

part of critical_path

// What a device's tick is put down to, for a thread that's asleep on it.
spec fn device_state(index: Index, device: ActorId, sleeper: ActorId, tick: Int) -> State {
  if has_moved_on(index, device, sleeper, tick) { :unknown } else { state_at(index, device, tick) }
}

// Whether the sleeper waits for the frame's device from its floor up to the tick `end`.
spec fn is_device_wait(index: Index, sleeper: ActorId, frame: Frame, end: Int) -> Bool {
  device = frame.link.actor
  sleeper < index.actors.size
    and index.actors.get(device)?.kind == :device
    and frame.floor < end
    and 0 <= frame.position < index.timelines[device].spans.size
    and end <= (index.timelines[device].spans.get(frame.position + 1)?.start else end)
    and every tick in frame.floor..end { state_at(index, sleeper, tick) == :waiting_for(device) }
}

// Whether, among these ticks, the device has moved on just when it serves others from the cutoff
// on.
spec fn is_cutoff(
  cutoff: Int,
  index: Index,
  device: ActorId,
  sleeper: ActorId,
  from: Int,
  to: Int,
) -> Bool {
  every tick in from..to {
    if state_at(index, device, tick) is :serving(owner) and owner != sleeper {
      has_moved_on(index, device, sleeper, tick) == (tick >= cutoff)
    }
  }
}

// Whether `after` is `before` and then the pieces of a wait for a device, from `end` back to
// `from`.
spec fn adds_device_pieces(
  before: [Piece],
  after: [Piece],
  index: Index,
  sleeper: ActorId,
  link: Link,
  from: Int,
  end: Int,
) -> Bool {
  (kept, size) = (before.size, after.size)
  kept <= size
    and (every at in 0..kept { identical(after[at], before[at]) })
    and (every at in kept..size {
      piece = after[at]
      from <= piece.from < piece.to <= end
        and identical(piece.link, link)
        and every tick in piece.from..piece.to {
          device_state(index, link.actor, sleeper, tick) == piece.state
        }
    })
    and (every at in kept + 1..size { after[at].to == after[at - 1].from })
    and if size == kept {
      from == end
    } else {
      after[kept].to == end and after[size - 1].from == from
    }
}

proof fn turns_give_cutoff(index: Index, device: ActorId, sleeper: ActorId, tick: Tick) {
  require sleeper < index.actors.size and index.actors.get(device)?.kind == :device
  require state_at(index, sleeper, tick) == :waiting_for(device)

  spec sleep = index.timelines[sleeper].sleep_at(tick)
  claim index.turns.get(device) is some(turns)
    and is_cutoff(turns.cutoff(sleeper, sleep), index, device, sleeper, sleep.from, sleep.to)

  own = events_of(index.events, sleeper)
  sleep_is_between_events(index.timelines[sleeper], index.actors[sleeper].kind, own, tick)
  only_own_sleep_counts(sleep, events_of(index.events, device), sleeper, own)
}

proof fn device_ends_chain(
  index: Index,
  thread: ActorId,
  sleeper: ActorId,
  frame: Frame,
  end: Int,
) {
  require is_reached(index, thread, frame, end) and index.actors[frame.link.actor].kind == :device
  require frame.link.waiters > 0 and frame.link.chain[frame.link.waiters - 1] == sleeper

  claim every tick in frame.floor..end {
    state = device_state(index, frame.link.actor, sleeper, tick)
    state_at(index, sleeper, tick) == :waiting_for(frame.link.actor)
      and state is not :waiting_for(_)
      and (if state is :serving(owner) { owner < index.actors.size })
      and blame_at(index, thread, tick).chain == frame.link.chain
      and blame_at(index, thread, tick).state == state
  } by {
    prove state_at(index, frame.link.actor, tick) is not :waiting_for(_)
    following_adds_waits(index, [thread], tick)
  }
}

// Whether the piece could be in a path for this thread.
spec fn is_sound(index: Index, thread: ActorId, piece: Piece) -> Bool {
  is_blamed_rightly(index, thread, piece)
    and ends_its_chain(index.actors, piece.link)
    and names_only_declared(piece, index.actors.size)
    and piece.state is not :waiting_for(_)
    and has_core_wait(index, thread, piece)
}

spec fn is_divided_up_to(path: CriticalPath, index: Index, request: Request, end: Int) -> Bool {
  path.thread == request.thread
    and covers_exactly(path.pieces, request.begin, end)
    and every piece in path.pieces { is_sound(index, request.thread, piece) }
}

spec fn is_part(piece: Piece, cores: Cores, whole: Piece, end: Int) -> Bool {
  whole.from <= piece.from < piece.to <= end
    and identical(piece.link, whole.link)
    and piece.state == whole.state
    and every tick in piece.from..piece.to {
      cores.tracked_wait(whole.link.actor, tick) == piece.core_wait
    }
}

// Whether `after` is `before` and then the parts of `whole`, as far as the tick `end`.
spec fn adds_parts(
  before: CriticalPath,
  after: CriticalPath,
  cores: Cores,
  whole: Piece,
  end: Int,
) -> Bool {
  (kept, size) = (before.pieces.size, after.pieces.size)
  after.thread == before.thread
    and kept <= size
    and (every at in 0..kept { identical(after.pieces[at], before.pieces[at]) })
    and (every at in kept..size { is_part(after.pieces[at], cores, whole, end) })
    and (every at in kept + 1..size { after.pieces[at - 1].to == after.pieces[at].from })
    and if size == kept {
      end == whole.from
    } else {
      after.pieces[kept].from == whole.from and after.pieces[size - 1].to == end
    }
}

proof fn only_core_waits_divide(index: Index, request: Request, path: CriticalPath) {
  require has_pieces_for(path, index, request)

  claim every piece in path.pieces {
    if index.cores is none or piece.state is not :waiting_for_core {
      has_core_wait(index, request.thread, Piece { ..piece, core_wait: none })
    }
  }
}

proof fn tick_has_tracked_wait(
  index: Index,
  thread: ActorId,
  cores: Cores,
  whole: Piece,
  tick: Tick,
) {
  require index.cores is some(tracked) and identical(tracked, cores)
  require is_blamed_rightly(index, thread, whole) and ends_its_chain(index.actors, whole.link)
  require whole.state is :waiting_for_core and whole.from <= tick < whole.to

  spec wait = cores.tracked_wait(whole.link.actor, tick)
  claim core_wait_at(index, thread, tick) == wait
  claim if wait?.occupancy is some(:taken_by(holder)) { holder < index.actors.size }

  following_adds_waits(index, [thread], tick)
  tracks_give_wait(cores, index.actors, index.events, whole.link.actor, tick)
}

proof fn part_is_sound(index: Index, thread: ActorId, cores: Cores, whole: Piece, piece: Piece) {
  require index.cores is some(tracked) and identical(tracked, cores)
  require is_blamed_rightly(index, thread, whole) and ends_its_chain(index.actors, whole.link)
  require names_only_declared(whole, index.actors.size) and whole.state is :waiting_for_core
  require is_part(piece, cores, whole, whole.to)

  claim is_sound(index, thread, piece)

  tick_has_tracked_wait(index, thread, cores, whole, piece.from)
}

proof fn parts_continue_path(
  before: CriticalPath,
  after: CriticalPath,
  index: Index,
  request: Request,
  cores: Cores,
  whole: Piece,
) {
  require index.cores is some(tracked) and identical(tracked, cores)
  require is_blamed_rightly(index, request.thread, whole)
    and ends_its_chain(index.actors, whole.link)
  require names_only_declared(whole, index.actors.size) and whole.state is :waiting_for_core
  require is_divided_up_to(before, index, request, whole.from) and whole.from < whole.to
  require adds_parts(before, after, cores, whole, whole.to)

  claim is_divided_up_to(after, index, request, whole.to)

  prove every at in before.pieces.size..after.pieces.size {
    is_sound(index, request.thread, after.pieces[at])
  } by {
    part_is_sound(index, request.thread, cores, whole, after.pieces[at])
  }
}
