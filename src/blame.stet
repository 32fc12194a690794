// The rule for who's to blame, one tick at a time and straight from the events. It's only for
// claims.

import ./cores { CoreWait, recorded_wait }
import ./devices { is_past_last_turn }
import ./events { ActorId, events_of }
import ./index { Index }
import ./timeline { State, recorded_state }

// What an actor's own events say that it was doing.
pub spec fn state_at(index: Index, actor: ActorId, tick: Int) -> State {
  opaque

  claim if result is :waiting_for(other) | :serving(other) { other < index.actors.size }

  declared = index.actors.get(actor) else return :unknown
  recorded_state(declared.kind, events_of(index.events, actor), tick)
}

// Whether a device is working for another thread, and may have finished with the sleeper.
pub spec fn has_moved_on(index: Index, device: ActorId, sleeper: ActorId, tick: Int) -> Bool {
  state_at(index, device, tick) is :serving(owner)
    and owner != sleeper
    and is_past_last_turn(
      events_of(index.events, device),
      sleeper,
      events_of(index.events, sleeper),
      tick,
    )
}

// Who waited for whom, beginning with a request's own thread, and what the last of them was doing.
pub spec data Blame { chain: List<ActorId>, state: State }

pub spec fn blame_at(index: Index, thread: ActorId, tick: Int) -> Blame {
  follow(index, [thread], tick)
}

// If the index has cores and the chain ends in a wait for one, which core that was and who had it.
pub spec fn core_wait_at(index: Index, thread: ActorId, tick: Int) -> CoreWait? {
  opaque

  found = blame_at(index, thread, tick)
  if index.cores is none or found.state is not :waiting_for_core { return none }
  recorded_wait(index.actors, index.events, try found.chain.last(), tick)
}

// Follows the waits onward from the end of a chain, until one of them leads back into it.
pub spec fn follow(index: Index, chain: [ActorId], tick: Int) -> Blame {
  decreases count_outside(chain, index.actors.size)

  last = chain.last() else return Blame { chain, state: :unknown }
  match state_at(index, last, tick) {
    :waiting_for(next) if chain.has(next) => Blame { chain, state: :unknown }
    :waiting_for(next) => {
      proof chain_uses_up_actors(chain, next, index.actors.size)
      follow(index, chain + [next], tick)
    }
    _ if chain.size > 1 and has_moved_on(index, last, chain[chain.size - 2], tick) => Blame {
      chain,
      state: :unknown,
    }
    state => Blame { chain, state }
  }
}

pub spec fn includes(chain: [ActorId], id: Int) -> Bool {
  any actor in chain { actor == id }
}

pub spec fn count_outside(chain: [ActorId], actor_count: Int) -> Int {
  claim 0 <= result <= max(actor_count, 0)

  if actor_count <= 0 { return 0 }
  count_outside(chain, actor_count - 1) + if includes(chain, actor_count - 1) { 0 } else { 1 }
}

pub proof fn chain_uses_up_actors(chain: [ActorId], next: ActorId, actor_count: Int) {
  require not chain.has(next)

  claim count_outside(chain + [next], actor_count)
    == count_outside(chain, actor_count) - if next < actor_count { 1 } else { 0 }
}

// Each actor that `follow` adds to a chain is the one that the actor before it was waiting for.
pub proof fn following_adds_waits(index: Index, start: [ActorId], tick: Int) {
  require not start.is_empty()
  decreases count_outside(start, index.actors.size)

  spec found = follow(index, start, tick)
  claim start.is_prefix_of(found.chain)
  claim every i in start.size..found.chain.size {
    state_at(index, found.chain[i - 1], tick) == :waiting_for(found.chain[i])
  }

  claim found.state is :unknown
    or found.state == state_at(index, found.chain[found.chain.size - 1], tick)
  claim if found.chain is [.., sleeper, device] and has_moved_on(index, device, sleeper, tick) {
    found.state is :unknown
  }

  if state_at(index, start[start.size - 1], tick) is :waiting_for(next) and not start.has(next) {
    chain_uses_up_actors(start, next, index.actors.size)
    following_adds_waits(index, start + [next], tick)
  }
}
