// Why the walk finds each piece's chain, and why a wait is still right once it's divided.

part of critical_path

// Whether the link ends its chain, names only declared actors, and can't outgrow the roster.
spec fn is_declared_link(actors: [Actor], link: Link) -> Bool {
  ends_its_chain(actors, link)
    and link.actor < actors.size
    and (link.lock else link.actor) < actors.size
    and link.waiters + count_outside(link.chain, actors.size) < actors.size
}

// Whether the thread's waits lead to this chain at each of these ticks.
spec fn leads_to(index: Index, thread: ActorId, chain: [ActorId], from: Int, to: Int) -> Bool {
  every tick in from..to { blame_at(index, thread, tick) == follow(index, chain, tick) }
}

spec fn has_no_repeats(chain: [ActorId]) -> Bool {
  every j, later in chain {
    every i in 0..j { chain[i] != later }
  }
}

// Whether the span at the cursor's position has the first of the ticks that are left, if any are.
spec fn Cursor.is_in_place(self, index: Index) -> Bool {
  @link.actor < index.timelines.size
    and @from <= @to
    and if @from < @to {
      spans = index.timelines[@link.actor].spans
      0 <= @position < spans.size
        and spans[@position].start <= @from < (spans.get(@position + 1)?.start else @to)
    }
}

// Whether the piece has the state that its last actor's own events give.
spec fn is_recorded_piece(index: Index, piece: Piece) -> Bool {
  piece.core_wait is none and every tick in piece.from..piece.to {
    state_at(index, piece.link.actor, tick) == piece.state
  }
}

// Whether the request's waits lead to this cursor at each of the ticks that it has left.
spec fn is_reached(index: Index, request: Request, cursor: Cursor) -> Bool {
  is_declared_link(index.actors, cursor.link)
    and cursor.is_in_place(index)
    and cursor.to <= request.end
    and (cursor.link.waiters == 0 or index.actors[cursor.link.actor].kind != :device)
    and leads_to(index, request.thread, cursor.link.chain, cursor.from, cursor.to)
}

// Whether the piece is right, apart from any core that it was waiting for.
spec fn is_undivided(index: Index, thread: ActorId, piece: Piece) -> Bool {
  piece.from < piece.to
    and piece.core_wait is none
    and is_blamed_rightly(index, thread, piece)
    and ends_its_chain(index.actors, piece.link)
    and names_only_declared(piece, index.actors.size)
}

// Whether the path has a wait's pieces up to this tick, and they end at this link.
spec fn CriticalPath.has_divided(
  self,
  index: Index,
  begin: Int,
  wait: Piece,
  link: Link,
  end: Int,
) -> Bool {
  wait.from <= end <= wait.to
    and @explains(index, begin, end)
    and if end > wait.from { @pieces.last() is some(last) and identical(last.link, link) }
}

// Whether the last in the piece's chain is asleep on this device throughout.
spec fn is_device_wait(index: Index, thread: ActorId, device: ActorId, wait: Piece) -> Bool {
  wait.from < wait.to
    and index.actors.get(device)?.kind == :device
    and is_declared_link(index.actors, wait.link)
    and not wait.link.chain.has(device)
    and leads_to(index, thread, wait.link.chain, wait.from, wait.to)
    and every tick in wait.from..wait.to {
      state_at(index, wait.link.actor, tick) == :waiting_for(device)
    }
}

// What a device's tick is put down to, for a thread that's asleep on it.
spec fn device_state(index: Index, device: ActorId, sleeper: ActorId, tick: Int) -> State {
  if has_moved_on(index, device, sleeper, tick) { :unknown } else { state_at(index, device, tick) }
}

// Whether, for the rest of the sleep, the device has moved on just when it serves others from the
// cutoff on.
spec fn has_cutoff(
  sleep: Sleep,
  index: Index,
  device: ActorId,
  sleeper: ActorId,
  from: Int,
) -> Bool {
  every tick in from..sleep.to {
    if state_at(index, device, tick) is :serving(owner) and owner != sleeper {
      has_moved_on(index, device, sleeper, tick) == (tick >= sleep.cutoff)
    }
  }
}

proof fn turns_give_cutoff(index: Index, device: ActorId, sleeper: ActorId, tick: Tick) {
  require sleeper < index.actors.size and index.actors.get(device)?.kind == :device
  require state_at(index, sleeper, tick) == :waiting_for(device)

  spec sleep = index.timelines[sleeper].sleep_at(tick)
  claim index.turns.get(device) is some(turns)
    and has_cutoff(
      Sleep { cutoff: turns.cutoff(sleeper, sleep), to: sleep.to },
      index,
      device,
      sleeper,
      tick,
    )

  own = events_of(index.events, sleeper)
  sleep_is_between_events(index.timelines[sleeper], index.actors[sleeper].kind, own, tick)
  only_own_sleep_counts(sleep, events_of(index.events, device), sleeper, own)
}

proof fn device_piece_is_sound(
  index: Index,
  thread: ActorId,
  device: ActorId,
  wait: Piece,
  piece: Piece,
) {
  require is_device_wait(index, thread, device, wait)
    and wait.from <= piece.from < piece.to <= wait.to
  require is_declared_link(index.actors, piece.link)
    and piece.link.chain == wait.link.chain + [device]
  require piece.core_wait is none and every tick in piece.from..piece.to {
    device_state(index, device, wait.link.actor, tick) == piece.state
  }

  claim is_sound(index, thread, piece)

  prove device_state(index, device, wait.link.actor, piece.from) == piece.state
  prove every tick in piece.from..piece.to {
    blame_at(index, thread, tick).chain == piece.link.chain
      and blame_at(index, thread, tick).state == piece.state
  } by {
    prove state_at(index, device, tick) is not :waiting_for(_)
    prove blame_at(index, thread, tick) == follow(index, piece.link.chain, tick)
  }
}

proof fn tick_has_tracked_wait(
  index: Index,
  thread: ActorId,
  cores: Cores,
  wait: Piece,
  tick: Tick,
) {
  require index.cores is some(tracked) and identical(tracked, cores)
  require is_blamed_rightly(index, thread, wait) and ends_its_chain(index.actors, wait.link)
  require wait.state is :waiting_for_core and wait.from <= tick < wait.to

  spec found = cores.tracked_wait(wait.link.actor, tick)
  claim core_wait_at(index, thread, tick) == found
  claim if found?.occupancy is some(:taken_by(holder)) { holder < index.actors.size }

  following_adds_waits(index, [thread], tick)
  tracks_give_wait(cores, index.actors, index.events, wait.link.actor, tick)
}

proof fn core_piece_is_sound(
  index: Index,
  thread: ActorId,
  cores: Cores,
  wait: Piece,
  piece: Piece,
) {
  require index.cores is some(tracked) and identical(tracked, cores)
  require is_undivided(index, thread, wait) and wait.state is :waiting_for_core
  require wait.from <= piece.from < piece.to <= wait.to
  require identical(piece.link, wait.link) and piece.state == wait.state
  require every tick in piece.from..piece.to {
    cores.tracked_wait(wait.link.actor, tick) == piece.core_wait
  }

  claim is_sound(index, thread, piece)

  tick_has_tracked_wait(index, thread, cores, wait, piece.from)
  prove every tick in piece.from..piece.to {
    core_wait_at(index, thread, tick) == piece.core_wait
  } by {
    tick_has_tracked_wait(index, thread, cores, wait, tick)
  }
}
