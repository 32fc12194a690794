// What one thread, lock or device was doing at each tick, worked out from its own events.

import ./events { ActorId, Change, Event, Kind, Tick, next_serial, tick_of }

pub type State =
  | running
  | waiting_for_core
  | on_timer
  | waiting_for(ActorId)  // A sleeping thread waits for its waker, and a lock for its holder.
  | serving(ActorId)      // A device works for this thread.
  | idle                  // A lock is free, or a device has no work.
  | unknown

// A span lasts until the next one starts, and the last one lasts forever.
pub data Span { start: Tick, state: State }

// What an actor's own events say that it was doing at a tick. This is the rule, for claims to use.
pub spec fn recorded_state(kind: Kind, events: [Event], tick: Int) -> State {
  next = events.find_where(event => event.tick > tick) else return :unknown
  state_up_to(kind, if next == 0 { none } else { events[next - 1] }, events[next])
}

// The state from the previous event that was seen, if there's one, up to the next.
pub spec fn state_up_to(kind: Kind, previous: Event?, next: Event) -> State {
  if next.serial != (previous?.serial else -1) + 1 { return :unknown }

  if previous is none and kind != :thread {
    return if next.change is :stop { :idle } else { :unknown }
  }

  last: Change = previous?.change else :sleep
  match (last, next.change) {
    (:run(_) | :begin(_) | :end(_), :preempt | :sleep | :begin(_) | :end(_) | :stop) => :running
    (:preempt | :wake(_) | :alarm, :run(_) | :stop) => :waiting_for_core
    (:sleep, :wake(waker)) if kind == :thread => :waiting_for(waker)
    (:sleep, :alarm) => :on_timer
    (:grant(holder), :grant(_) | :release | :stop) if kind == :lock => :waiting_for(holder)
    (:grant(owner), :grant(_) | :release | :stop) if kind == :device => :serving(owner)
    (:release, :grant(_) | :stop) => :idle
    else => :unknown
  }
}

// Whether every tick of every span, up to the tick `end`, has the state that the events give it.
pub spec fn agrees_with(spans: [Span], end: Int, kind: Kind, events: [Event]) -> Bool {
  every at, span in spans {
    every tick in span.start..(spans.get(at + 1)?.start else end) {
      span.state == recorded_state(kind, events, tick)
    }
  }
}

spec fn rises_from_zero(spans: [Span]) -> Bool {
  (spans.is_empty() or spans[0].start == 0) and every later in 0..spans.size {
    every earlier in 0..later { spans[earlier].start < spans[later].start }
  }
}

// The ticks from `from` up to, but not including, `to`.
pub data Stretch { from: Tick, to: Tick }

pub spec fn has_event_at(events: [Event], tick: Int) -> Bool {
  any event in events { event.tick == tick }
}

// Whether the stretch runs from one event, or from the start of the recording, up to the next.
pub spec fn is_between_events(stretch: Stretch, events: [Event]) -> Bool {
  (stretch.from == 0 or has_event_at(events, stretch.from))
    and has_event_at(events, stretch.to)
    and every tick in stretch.from + 1..stretch.to { not has_event_at(events, tick) }
}

// Whether each span of waiting has an event at either end, and a seam for each one inside it.
pub spec fn are_seams_of(seams: [Tick], spans: [Span], end: Int, events: [Event]) -> Bool {
  every at, span in spans {
    span_end = spans.get(at + 1)?.start else end
    if span.state is :waiting_for(_) {
      (span.start == 0 or has_event_at(events, span.start))
        and has_event_at(events, span_end)
        and every tick in span.start + 1..span_end { seams.has(tick) == has_event_at(events, tick) }
    }
  }
}

// Each span has a different state from the one before it. So a thread that goes back to sleep in
// the tick at which it woke may stay in one span, and then that tick is a seam.
pub type Timeline { pub readonly spans: List<Span>, pub readonly seams: List<Tick> }
  claim not @spans.is_empty() and rises_from_zero(@spans) and @seams.is_sorted()

// Returns the position of the span that has this tick.
pub fn Timeline.position_of(self, tick: Tick) -> Int {
  claim 0 <= result < @spans.size and @spans[result].start <= tick
  claim if @spans.get(result + 1) is some(next) { tick < next.start }

  @spans.partition_point(span => span.start <= tick) - 1
}

// For a thread that's waiting for another actor at this tick, returns the whole of that one sleep.
pub fn Timeline.sleep_at(self, tick: Tick) -> Stretch {
  claim result.from <= tick and (tick < result.to or tick == Int.max_value())

  position = @position_of(tick)
  count = @seams.partition_point(seam => seam <= tick)
  span_end = @spans.get(position + 1)?.start else Int.max_value()
  Stretch {
    from: max(@spans[position].start, @seams.get(count - 1) else 0),
    to: min(span_end, @seams.get(count) else span_end),
  }
}

pub proof fn sleep_is_between_events(line: Timeline, kind: Kind, events: [Event], tick: Tick) {
  require agrees_with(line.spans, Int.max_value(), kind, events)
  require are_seams_of(line.seams, line.spans, Int.max_value(), events)
  require recorded_state(kind, events, tick) is :waiting_for(_)

  claim is_between_events(line.sleep_at(tick), events)

  prove line.spans[line.position_of(tick)].state is :waiting_for(_)
}

// Builds a Timeline. Its spans cover the ticks before that of the latest event.
pub type TimelineBuilder {
  pub readonly kind: Kind,
  last: Event? = none,
  spans: List<Span> = [],
  seams: List<Tick> = [],
  pub readonly lost_events: Int = 0,
  pub readonly events: ProofOnly<List<Event>> = proof_only([]),  // All that were added.
}
  claim @last == @events.last()
  claim 0 <= @lost_events <= next_serial(@last)
  claim every event in @events { event.tick <= tick_of(@last) }
  claim every span in @spans { span.start < tick_of(@last) }
  claim rises_from_zero(@spans) and (tick_of(@last) == 0 or not @spans.is_empty())
  claim agrees_with(@spans, tick_of(@last), @kind, @events)
  claim @seams.is_sorted() and every seam in @seams { seam < tick_of(@last) }
  claim are_seams_of(@seams, @spans, tick_of(@last), @events)

pub fn TimelineBuilder.new(kind: Kind) -> TimelineBuilder {
  claim result.kind == kind and result.events.is_empty()

  TimelineBuilder { kind }
}

pub fn TimelineBuilder.add(edit self, event: Event) {
  proved require event.tick >= tick_of(@last), event.serial >= next_serial(@last)

  claim @events == old @events + [event] and @kind == old @kind

  // If events are missing, the ticks since the last one that was seen end up in an unknown span.
  claim if event.serial > next_serial(old @last) and event.tick > tick_of(old @last) {
    @spans.last() is some(last) and last.state is :unknown and last.start <= tick_of(old @last)
  }

  // What was already recorded stays as it was.
  claim @spans.size >= (old @spans).size and @spans[..(old @spans).size] == old @spans

  proof one_more_event(@kind, @events, event)
  now = tick_of(@last)
  if event.tick > now {
    state = state_before(@kind, @last, event)
    if state is :waiting_for(_) and @spans.last()?.state == state { @seams.push(now) }
    continue_as(edit @spans, now, state)
  }

  @lost_events += event.serial - next_serial(@last)
  @last = event
  @events = proof_only(@events + [event])
}

// A new event settles the ticks since the one before it, and no others.
proof fn one_more_event(kind: Kind, events: [Event], event: Event) {
  spec now = events.last()?.tick else 0

  require every earlier in events { earlier.tick <= now }

  claim every tick in 0..now {
    recorded_state(kind, events + [event], tick) == recorded_state(kind, events, tick)
  }

  claim every tick in now..event.tick {
    recorded_state(kind, events + [event], tick) == state_up_to(kind, events.last(), event)
  }
}

pub fn TimelineBuilder.has_stopped(self) -> Bool { @last?.change is some(:stop) }

pub fn TimelineBuilder.finish(take self) -> Timeline {
  claim agrees_with(result.spans, Int.max_value(), old @kind, old @events)
  claim are_seams_of(result.seams, result.spans, Int.max_value(), old @events)

  var spans = take @spans
  continue_as(edit spans, tick_of(@last), :unknown)
  Timeline { spans, seams: take @seams }
}

// Returns an actor's state from its previous event, if there's one, up to the next.
pub fn state_before(kind: Kind, previous: Event?, next: Event) -> State {
  claim result == state_up_to(kind, previous, next)

  // If even one event is missing, anything could have happened since the last one that we saw.
  if next.serial != next_serial(previous) { return :unknown }
  phase = if previous is some(last) { phase_after(last.change) } else { first_phase(kind) }
  state_between(kind, phase, next.change)
}

fn continue_as(edit spans: List<Span>, now: Tick, state: State) {
  if spans.last() is some(last) and last.state == state { return }
  spans.push(Span { start: now, state })
}

// What an actor's latest event left it doing. Why a thread slept isn't known until it wakes.
type Phase = asleep | runnable | running | owned(ActorId) | unowned | unseen | stopped

// A thread is taken to sleep until its first event, so waiting for one that doesn't exist yet means
// waiting for whoever starts it. A lock or a device may have been in use before the recording.
fn first_phase(kind: Kind) -> Phase {
  if kind == :thread { :asleep } else { :unseen }
}

table phase_after(change: Change) -> Phase {
  :run(_) or :begin(_) or :end(_) => :running
  :preempt or :wake(_) or :alarm  => :runnable
  :sleep                          => :asleep
  :grant(owner)                   => :owned(owner)
  :release                        => :unowned
  :stop                           => :stopped
}

// The state between two events with consecutive serial numbers. If the second can't follow the
// first, then the recorder missed something without counting it.
table state_between(kind: Kind, phase: Phase, next: Change) -> State {
  _       | :running      | :preempt or :sleep or :begin(_) or :end(_) or :stop => :running
  _       | :runnable     | :run(_) or :stop               => :waiting_for_core
  :thread | :asleep       | :wake(waker)                   => :waiting_for(waker)
  _       | :asleep       | :alarm                         => :on_timer
  :lock   | :owned(owner) | :grant(_) or :release or :stop => :waiting_for(owner)
  :device | :owned(owner) | :grant(_) or :release or :stop => :serving(owner)
  _       | :unowned      | :grant(_) or :stop             => :idle
  _       | :unseen       | :stop                          => :idle
  _       | _             | _                              => :unknown
}
