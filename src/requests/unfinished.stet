// Finds the requests that were still going when their thread's recording stopped.
//
// It isn't enough that a request has no end. If its thread has lost an event since the begin, that
// may have been the end, and what the thread did afterward would be no part of the request.

part of requests

pub spec fn has_serial(own: [Event], serial: Int) -> Bool {
  any event in own { event.serial == serial }
}

// The tick at which this event's actor stopped, if it did, with none of its events missing in
// between. This is the rule, for claims to use.
pub spec fn stop_after(first: Event, events: [Event]) -> Tick? {
  own = events_of(events, first.actor)
  last = try own.last()
  is_whole = every serial in first.serial..last.serial { has_serial(own, serial) }
  if last.change is :stop and is_whole { last.tick } else { none }
}

// How far an actor's recording has got. No event is missing from `whole_from` up to `next_serial`.
data Recording { whole_from: Size = 0, next_serial: Int = 0, stop: Tick? = none }

// Whether this is how far one actor's events have got.
spec fn is_recording_of(recording: Recording, own: [Event]) -> Bool {
  Recording { whole_from, next_serial, stop } = recording
  last = own.last() else return recording == Recording {}
  next_serial == last.serial + 1
    and whole_from < next_serial
    and stop == (if last.change is :stop { some(last.tick) } else { none })
    and (every event in own { event.serial < next_serial })
    and (every serial in whole_from..next_serial { has_serial(own, serial) })
    and (whole_from == 0 or not has_serial(own, whole_from - 1))
}

// A request's latest event, if that's a begin.
spec fn open_begin(events: [Event], id: Int) -> Event? {
  last = try events_for(events, id).last()
  if last.change is :begin(_) { last } else { none }
}

// The requests that have begun and not yet ended.
type OpenRequests {
  recordings: List<Recording>,  // For each actor.
  begins: Map<RequestId, Event> = Map(),
  events: ProofOnly<List<Event>> = proof_only([]),  // All that were added.
}
  claim every event in @events { event.actor < @recordings.size }
  claim every id, recording in @recordings { is_recording_of(recording, events_of(@events, id)) }
  claim every id: RequestId { @begins.get(id) == open_begin(@events, id) }

spec fn OpenRequests.actor_count(self) -> Int { @recordings.size }

fn OpenRequests.new(actor_count: Size) -> OpenRequests {
  claim result.actor_count() == actor_count and result.events.is_empty()

  OpenRequests { recordings: List.filled(actor_count, Recording {}) }
}

fn OpenRequests.add(edit self, event: Event) {
  proved require event.actor < @actor_count()
  proved require every earlier in events_of(@events, event.actor) { earlier.serial < event.serial }

  claim never panics
  claim terminates
  claim @events == old @events + [event] and @actor_count() == old @actor_count()

  edit recording = @recordings[event.actor]
  if event.serial != recording.next_serial { recording.whole_from = event.serial }
  recording.next_serial = event.serial + 1
  recording.stop = if event.change is :stop { event.tick } else { none }

  match event.change {
    :begin(id) => @begins[id] = event
    :end(id) => _ = @begins.swap_remove(id)
    else => {}
  }

  @events = proof_only(@events + [event])
}

// Returns the tick at which the request's thread stopped, if the request is known to have been
// going then.
fn OpenRequests.stop_of(self, id: RequestId) -> Tick? {
  claim never panics
  claim if events_for(@events, id) is [first] and first.change is :begin(_) {
    result == stop_after(first, @events)
  }

  begin = try @begins.get(id)
  recording = @recordings[begin.actor]
  if recording.whole_from <= begin.serial { recording.stop } else { none }
}
