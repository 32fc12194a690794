// What one thread, lock or device was doing at each tick, worked out from its own events.

import ./events { ActorId, Change, Event, Kind, Tick }

pub type State =
  | running
  | waiting_for_core
  | on_timer
  | waiting_for(ActorId)  // A sleeping thread waits for its waker, and a lock for its holder.
  | serving(ActorId)      // A device works for this thread.
  | idle                  // A lock is free, or a device has no work.
  | unknown

// A span lasts until the next one starts, and the last one lasts forever.
pub data Span { start: Tick, state: State }

// The first span starts at 0, and each later one starts later and has a different state.
pub type Timeline { pub readonly spans: List<Span> }

// Returns the position of the span that has this tick.
pub fn Timeline.position_of(self, tick: Tick) -> Int {
  @spans.partition_point(span => span.start <= tick) - 1
}

// What an actor's latest event left it doing. Why a thread slept isn't known until it wakes.
type Phase = asleep | runnable | running | owned(ActorId) | unowned | stopped

// Builds a Timeline. Its spans cover the ticks before `now`, which is that of the latest event.
pub type Builder {
  kind: Kind,
  phase: Phase,
  now: Tick = 0,
  next_serial: Int = 0,
  spans: List<Span> = [],
  pub readonly lost_events: Int = 0,
}
  claim every span in @spans { span.start <= @now }

// A thread is taken to sleep until its first event, so waiting for one that doesn't exist yet means
// waiting for whoever starts it.
pub fn Builder.new(kind: Kind) -> Builder {
  Builder { kind, phase: if kind == :thread { :asleep } else { :unowned } }
}

pub fn Builder.add(edit self, event: Event) {
  require event.tick >= @now, event.serial >= @next_serial

  // If events are missing, the ticks since the last one that was seen end up in an unknown span.
  claim if event.serial > old @next_serial and event.tick > old @now {
    @spans.last() is some(last) and last.state is :unknown and last.start <= old @now
  }

  // What was already recorded stays as it was.
  claim @spans.size >= (old @spans).size and @spans[..(old @spans).size] == old @spans

  if event.tick > @now {
    // If even one event is missing, anything could have happened since the last one that we saw.
    is_next = event.serial == @next_serial
    @continue_as(if is_next { state_between(@kind, @phase, event.change) } else { :unknown })
  }

  @lost_events += event.serial - @next_serial
  @next_serial = event.serial + 1
  @phase = phase_after(event.change)
  @now = event.tick
}

pub fn Builder.has_stopped(self) -> Bool { @phase is :stopped }

pub fn Builder.finish(take self) -> Timeline {
  @continue_as(:unknown)
  Timeline { spans: take @spans }
}

fn Builder.continue_as(edit self, state: State) {
  if @spans.last() is some(last) and last.state == state { return }
  @spans.push(Span { start: @now, state })
}

table phase_after(change: Change) -> Phase {
  :run(_) or :begin(_) or :end(_) => :running
  :preempt or :wake(_) or :alarm  => :runnable
  :sleep                          => :asleep
  :grant(owner)                   => :owned(owner)
  :release                        => :unowned
  :stop                           => :stopped
}

// The state between two events with consecutive serial numbers. If the second can't follow the
// first, then the recorder missed something without counting it.
table state_between(kind: Kind, phase: Phase, next: Change) -> State {
  _       | :running      | :preempt or :sleep or :begin(_) or :end(_) or :stop => :running
  _       | :runnable     | :run(_) or :stop => :waiting_for_core
  _       | :asleep       | :wake(waker)     => :waiting_for(waker)
  _       | :asleep       | :alarm           => :on_timer
  :lock   | :owned(owner) | _                => :waiting_for(owner)
  :device | :owned(owner) | _                => :serving(owner)
  _       | :unowned      | _                => :idle
  _       | _             | _                => :unknown
}
