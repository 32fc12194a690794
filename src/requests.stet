// Finds a trace's requests, by pairing each begin with its end. If unfinished requests count, a
// begin that has no end may be paired with its thread's stop, which requests/unfinished.stet finds.

part requests/unfinished, proofs/requests

import ./events { ActorId, Event, RequestId, Tick, are_in_order, events_for, events_of }

// A request lasts from the tick `begin` up to, but not including, the tick `end`.
pub data Request {
  id: RequestId,
  thread: ActorId,
  is_unfinished: Bool = false,  // If so, `end` is the tick of its thread's stop.
  begin: Tick,
  end: Tick,
} where begin <= end

pub fn Request.duration(self) -> Tick {
  claim @begin + result == @end

  @end - @begin
}

// Whether the events begin this request once and then end it once, at its ticks and on its thread.
// If unfinished requests count, its thread's stop can stand for an end that never came.
pub spec fn is_recorded(request: Request, events: [Event], unfinished: Bool) -> Bool {
  match events_for(events, request.id) {
    [first, last] => not request.is_unfinished
      and first.change is :begin(_)
      and last.change is :end(_)
      and (first.tick, first.actor) == (request.begin, request.thread)
      and (last.tick, last.actor) == (request.end, request.thread)
    [first] if unfinished => request.is_unfinished
      and first.change is :begin(_)
      and (first.tick, first.actor) == (request.begin, request.thread)
      and stop_after(first, events) == request.end
    else => false
  }
}

// Whether these are all the requests that the events record and no others, once each, by rising id.
pub spec fn are_requests_of(requests: [Request], events: [Event], unfinished: Bool) -> Bool {
  (every request in requests { is_recorded(request, events, unfinished) })
    and (every request: Request {
      if is_recorded(request, events, unfinished) { requests.has(request) }
    })
    and have_rising_ids(requests)
}

pub spec fn have_rising_ids(requests: [Request]) -> Bool {
  every j, later in requests {
    every i in 0..j { requests[i].id < later.id }
  }
}

// Why a request's duration isn't known.
pub table Defect | message: Str {
  no_begin       | "its begin event is missing"
  no_end         | "its end event is missing"
  mismatched     | "it doesn't begin once and then end once, on the same thread"
}

// A request's begin or end event.
data Mark { id: RequestId, tick: Tick, thread: ActorId, is_end: Bool }

// Builds the list of requests, and that of the ids which are left out.
pub type RequestsBuilder {
  marks: List<Mark> = [],
  open: OpenRequests?,  // Only if unfinished requests count.
  pub readonly actor_count: Size,
  pub readonly events: ProofOnly<List<Event>> = proof_only([]),  // All that were added.
}
  claim @marks == marks_in(@events)
  claim if @open is some(open) {
    open.actor_count() == @actor_count and open.events == @events
  }

pub spec fn RequestsBuilder.includes_unfinished(self) -> Bool { @open is not none }

pub fn RequestsBuilder.new(actor_count: Size, includes_unfinished: Bool) -> RequestsBuilder {
  claim result.actor_count == actor_count and result.events.is_empty()
  claim result.includes_unfinished() == includes_unfinished

  open: OpenRequests? = if includes_unfinished { OpenRequests.new(actor_count) } else { none }
  RequestsBuilder { open, actor_count }
}

// This is inline because a call for every event adds a quarter to the work of building an index.
pub inline fn RequestsBuilder.add(edit self, event: Event) {
  proved require event.actor < @actor_count
  proved require every earlier in events_of(@events, event.actor) { earlier.serial < event.serial }

  claim never panics
  claim terminates
  claim @events == old @events + [event] and @actor_count == old @actor_count
  claim @includes_unfinished() == old @includes_unfinished()

  if edit @open is some(open) { open.add(event) }
  if event.change is :begin(id) | :end(id) {
    is_end = event.change is :end(_)
    @marks.push(Mark { id, tick: event.tick, thread: event.actor, is_end })
  }

  @events = proof_only(@events + [event])
}

pub fn RequestsBuilder.finish(take self) -> (List<Request>, List<(RequestId, Defect)>) {
  spec events = old @events
  spec unfinished = old @includes_unfinished()

  proved require are_in_order(events)

  claim never panics
  claim terminates
  claim are_requests_of(result.0, events, unfinished)

  var marks = take @marks
  open = take @open

  // The sort is stable, so each request's marks stay in the trace's order.
  spec unsorted = marks
  marks.sort_by_int(mark => mark.id)
  prove every id: Int { are_alike(marks_for(marks, id), marks_for(unsorted, id)) } by {
    sorting_keeps_marks(marks, unsorted, id)
  }

  groups = marks.chunks_by(mark => mark.id)
  proof groups_are_by_id(marks)
  prove every request: Request {
    if is_recorded(request, events, unfinished) {
      any group in groups { group[0].id == request.id }
    }
  } by {
    marks_match_events(events, request.id)
    prove marks_for(marks, request.id).size >= 1
    prove marks.has(marks_for(marks, request.id)[0])
  }

  var requests = List<Request>(), incomplete = List<(RequestId, Defect)>()
  for done, group in groups {
    invariant every request in requests { is_recorded(request, events, unfinished) }
    invariant every request in requests { done > 0 and request.id <= groups[done - 1][0].id }
    invariant every j, later in requests {
      every i in 0..j { requests[i].id < later.id }
    }

    invariant every request: Request {
      if is_recorded(request, events, unfinished)
          and done > 0
          and request.id <= groups[done - 1][0].id {
        requests.has(request)
      }
    }

    proof marks_match_events(events, group[0].id)
    proof stop_follows_begin(events, group[0].id)
    prove are_alike(group, events_for(events, group[0].id).map(event => mark_of(event)))
    prove if group is [only] {
      events_for(events, only.id) is [first] and only == mark_of(first)
    }

    requests.push(pair_up(group, open) catch defect {
      incomplete.push((group[0].id, defect))
      continue
    })
  }

  (requests, incomplete)
}

fn pair_up(marks: [Mark], open: OpenRequests?) -> Request fails Defect {
  match marks {
    [only] if only.is_end => fail :no_begin
    [only] => {
      stop = open?.stop_of(only.id) else fail :no_end
      Request { id: only.id, thread: only.thread, is_unfinished: true, begin: only.tick, end: stop }
    }
    [first, last] if not first.is_end and last.is_end and first.thread == last.thread => Request {
      id: first.id,
      thread: first.thread,
      begin: first.tick,
      end: last.tick,
    }
    else => fail :mismatched
  }
}
