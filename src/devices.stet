// When a device may have finished with a thread that's still asleep on it.
//
// Its work for others from then on gets no blame. A turn may be hidden in the device's unknown
// time, so that counts as one, or losing a turn's events would bring the blame back.

import ./events { ActorId, Event, Tick }
import ./timeline {
  State, Stretch, Timeline, agrees_with, has_event_at, is_between_events, recorded_state,
}

// Whether a thread that's asleep at the earlier tick is in the same sleep at the later one.
pub spec fn is_same_sleep(own: [Event], earlier: Int, later: Int) -> Bool {
  every tick in earlier + 1..later + 1 { not has_event_at(own, tick) }
}

// Whether the device served the sleeper at this tick, or its events leave that open.
pub spec fn may_be_turn(device_events: [Event], sleeper: ActorId, tick: Int) -> Bool {
  state = recorded_state(:device, device_events, tick)
  state == :serving(sleeper) or state is :unknown
}

// Whether the sleeper may have had a turn earlier in this sleep, and isn't shown to have one later.
// This is the rule, for claims to use.
pub spec fn is_past_last_turn(
  device_events: [Event],
  sleeper: ActorId,
  own: [Event],
  tick: Int,
) -> Bool {
  opaque

  (any earlier in 0..tick {
    is_same_sleep(own, earlier, tick) and may_be_turn(device_events, sleeper, earlier)
  })
    and every later: Int {
      if later > tick and is_same_sleep(own, tick, later) {
        recorded_state(:device, device_events, later) != :serving(sleeper)
      }
    }
}

// The same, for a sleep whose ends are known.
pub spec fn is_past_turns_in(
  sleep: Stretch,
  device_events: [Event],
  sleeper: ActorId,
  tick: Int,
) -> Bool {
  (any earlier in sleep.from..tick { may_be_turn(device_events, sleeper, earlier) })
    and every later in tick + 1..sleep.to {
      recorded_state(:device, device_events, later) != :serving(sleeper)
    }
}

pub proof fn only_own_sleep_counts(
  sleep: Stretch,
  device_events: [Event],
  sleeper: ActorId,
  own: [Event],
) {
  require is_between_events(sleep, own)

  claim every tick in sleep.from..sleep.to {
    is_past_last_turn(device_events, sleeper, own, tick)
      == is_past_turns_in(sleep, device_events, sleeper, tick)
  }
}

// Whether these are in order, and have just those ticks before `end` that were in this state.
spec fn are_stretches_of(stretches: [Stretch], state: State, events: [Event], end: Int) -> Bool {
  (every stretch in stretches {
    stretch.to <= end
      and (stretch.from < stretch.to or stretch.from == stretch.to == Int.max_value())
  })
    and (every j, later in stretches {
      every i in 0..j { stretches[i].to <= later.from }
    })
    and every tick in 0..end {
      (recorded_state(:device, events, tick) == state)
        == any stretch in stretches { stretch.from <= tick < stretch.to }
    }
}

// When one device served each thread, and when it's unknown. A sleep can last through any number of
// other threads' turns, so these are kept apart, to be searched.
pub type Turns {
  by_state: Map<State, List<Stretch>>,
  pub readonly events: ProofOnly<List<Event>>,  // The device's own.
}
  claim every state: State {
    state is :idle
      or are_stretches_of(@by_state.get(state) else [], state, @events, Int.max_value())
  }

pub fn Turns.new(line: Timeline, events: ProofOnly<List<Event>>) -> Turns {
  proved require agrees_with(line.spans, Int.max_value(), :device, events)

  claim never panics
  claim terminates
  claim result.events == events

  var by_state = Map<State, List<Stretch>>()
  for at, span in line.spans {
    invariant every state: State {
      state is :idle
        or are_stretches_of(
          by_state.get(state) else [],
          state,
          events,
          line.spans.get(at)?.start else Int.max_value(),
        )
    }

    if span.state is :idle { continue }
    to = line.spans.get(at + 1)?.start else Int.max_value()
    by_state.get_or_insert(span.state, []).push(Stretch { from: span.start, to })
  }

  Turns { by_state, events }
}

// Returns the tick from which the device's work for others gets no blame for this sleep.
pub fn Turns.cutoff(self, sleeper: ActorId, sleep: Stretch) -> Tick {
  proved require sleep.from < sleep.to

  claim never panics
  claim terminates
  claim every tick in sleep.from..sleep.to {
    if recorded_state(:device, @events, tick) is :serving(owner) and owner != sleeper {
      (tick >= result) == is_past_turns_in(sleep, @events, sleeper, tick)
    }
  }

  @last_tick(:serving(sleeper), sleep) else @first_tick(:unknown, sleep) else sleep.to
}

fn Turns.first_tick(self, state: State, within: Stretch) -> Tick? {
  proved require state is not :idle and within.from < within.to

  claim if result is some(first) {
    within.from <= first < within.to and recorded_state(:device, @events, first) == state
  }

  claim every tick in within.from..(result else within.to) {
    recorded_state(:device, @events, tick) != state
  }

  stretches = try @by_state.get(state)
  first = try stretches.get(stretches.partition_point(stretch => stretch.to <= within.from))
  if first.from < within.to { max(first.from, within.from) } else { none }
}

fn Turns.last_tick(self, state: State, within: Stretch) -> Tick? {
  proved require state is not :idle and within.from < within.to

  claim if result is some(last) {
    within.from <= last < within.to and recorded_state(:device, @events, last) == state
  }

  claim every tick in (result else within.from - 1) + 1..within.to {
    recorded_state(:device, @events, tick) != state
  }

  stretches = try @by_state.get(state)
  last = try stretches.get(stretches.partition_point(stretch => stretch.from < within.to) - 1)
  if last.to > within.from { min(last.to, within.to) - 1 } else { none }
}
