// Finds the requests that were still going when their thread's recording stopped.
//
// It isn't enough that a request has no end. If its thread has lost an event since the begin, that
// may have been the end, and what the thread did afterward would be no part of the request.

import ./events { Event, RequestId, Tick, are_in_order, events_for, events_of }

spec fn has_serial(own: [Event], serial: Int) -> Bool {
  any event in own { event.serial == serial }
}

// The tick at which this event's actor stopped, if it did, with none of its events missing in
// between. This is the rule, for claims to use.
pub spec fn stop_after(first: Event, events: [Event]) -> Tick? {
  own = events_of(events, first.actor)
  last = try own.last()
  is_whole = every serial in first.serial..last.serial { has_serial(own, serial) }
  if last.change is :stop and is_whole { last.tick } else { none }
}

// How far an actor's recording has got. No event is missing from `whole_from` up to `next_serial`.
data Recording { whole_from: Size = 0, next_serial: Int = 0, stop: Tick? = none }

// Keeps the begin of each request until its end is seen.
pub type Watcher {
  recordings: List<Recording>,  // For each actor.
  begins: Map<RequestId, Event> = Map(),
}

pub fn Watcher.new(actor_count: Size) -> Watcher {
  Watcher { recordings: List.filled(actor_count, Recording {}) }
}

pub fn Watcher.add(edit self, event: Event) {
  edit recording = @recordings[event.actor]
  if event.serial != recording.next_serial { recording.whole_from = event.serial }
  recording.next_serial = event.serial + 1
  recording.stop = if event.change is :stop { event.tick } else { none }

  match event.change {
    :begin(id) => @begins[id] = event
    :end(id) => _ = @begins.swap_remove(id)
    else => {}
  }
}

// Returns the tick at which the request's thread stopped, if the request is known to have been
// going then.
pub fn Watcher.stop_of(self, id: RequestId) -> Tick? {
  begin = try @begins.get(id)
  recording = @recordings[begin.actor]
  if recording.whole_from <= begin.serial { recording.stop } else { none }
}
