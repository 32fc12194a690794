// The index of a trace: a timeline for each actor, and when each request began and ended.

import ./events { Actor, ActorId, Event, RequestId, Tick, are_in_order, events_of, is_declared }
import ./timeline { Builder, Timeline, agrees_with }
import ./trace_file { Reader, Trace }

// A request lasts from the tick `begin` up to, but not including, the tick `end`.
pub data Request { id: RequestId, thread: ActorId, begin: Tick, end: Tick } where begin <= end

pub fn Request.duration(self) -> Tick { @end - @begin }

// Why a request's duration isn't known.
pub table Defect | message: Str {
  no_begin       | "its begin event is missing"
  no_end         | "its end event is missing"
  mismatched     | "it doesn't begin once and then end once, on the same thread"
}

// What the trace is known to lack.
pub data Losses {
  events: i128,           // Those that left gaps in the serial numbers.
  unstopped_actors: Int,  // Those with no stop event, whose last events may be missing too.
  damaged_pages: Int,
}

pub type Index {
  pub readonly actors: List<Actor>,
  pub readonly timelines: List<Timeline>,  // In the same order as `actors`.
  pub readonly requests: List<Request>,    // In order of id.
  pub readonly incomplete: List<(RequestId, Defect)>,
  pub readonly losses: Losses,
  pub readonly events: ProofOnly<List<Event>>,  // All that were read from the trace.
}
  claim are_in_order(@events) and every event in @events { is_declared(event, @actors.size) }
  claim @timelines.size == @actors.size and every id, line in @timelines {
    agrees_with(line.spans, Int.max_value(), @actors[id].kind, events_of(@events, id))
  }

pub type NoRequest = absent(RequestId) | incomplete(RequestId, Defect) | none_complete

NoRequest is Shown {
  fn text(self) -> Text {
    match self {
      :absent(id) => "the trace has no request {id}"
      :incomplete(id, defect) => "request {id} can't be explained, because {defect.message}"
      :none_complete => "the trace has no complete request"
    }
  }
}

pub fn Index.request(self, id: RequestId) -> Request fails NoRequest {
  if @requests.first_where(request => request.id == id) is some(request) { return request }
  (_, defect) = @incomplete.first_where(entry => entry.0 == id) else fail :absent(id)
  fail :incomplete(id, defect)
}

// Of several that are equally slow, this returns the one with the lowest id.
pub fn Index.slowest(self) -> Request fails NoRequest {
  @requests.min_by(request => (-request.duration(), request.id)) else fail :none_complete
}

// A request's begin or end event.
data Mark { id: RequestId, tick: Tick, thread: ActorId, is_end: Bool }

pub fn build(trace: Trace) -> Index {
  claim terminates
  claim if succeeds { result.actors == trace.roster.actors }

  actors = trace.roster.actors
  var builders = actors.map(actor => Builder.new(actor.kind)), marks = List<Mark>()
  var reader = trace.reader()
  while reader.next() is some(event) {
    decreases reader.bytes_left()
    invariant builders.size == actors.size and reader.checker.actor_count() == actors.size
    invariant every id, builder in builders {
      builder.kind == actors[id].kind and builder.events == events_of(reader.checker.admitted, id)
    }

    builders[event.actor].add(event)
    if event.change is :begin(id) | :end(id) {
      is_end = event.change is :end(_)
      marks.push(Mark { id, tick: event.tick, thread: event.actor, is_end })
    }
  }

  losses = Losses {
    events: builders.sum(builder => i128(builder.lost_events)),
    unstopped_actors: builders.count(builder => not builder.has_stopped()),
    damaged_pages: reader.damaged_pages,
  }

  all = all_events(reader)
  var timelines = List<Timeline>()
  for done, builder in take builders {
    invariant timelines.size == done and every id, line in timelines {
      agrees_with(line.spans, Int.max_value(), actors[id].kind, events_of(all, id))
    }

    timelines.push(builder.finish())
  }

  // The sort is stable, so each request's marks stay in the trace's order.
  marks.sort_by_int(mark => mark.id)
  var requests = List<Request>(), incomplete = List<(RequestId, Defect)>()
  for group in marks.chunks_by(mark => mark.id) {
    requests.push(pair_up(group) catch defect {
      incomplete.push((group[0].id, defect))
      continue
    })
  }

  Index { actors, timelines, requests, incomplete, losses, events: all }
}

fn all_events(reader: Reader) -> ProofOnly<List<Event>> {
  proved require reader.is_finished()

  proof_only(reader.checker.admitted)
}

fn pair_up(marks: [Mark]) -> Request fails Defect {
  match marks {
    [only] => fail if only.is_end { Defect.no_begin } else { Defect.no_end }
    [first, last] if not first.is_end and last.is_end and first.thread == last.thread => Request {
      id: first.id,
      thread: first.thread,
      begin: first.tick,
      end: last.tick,
    }
    else => fail :mismatched
  }
}
