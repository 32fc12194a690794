// The index of a trace: a timeline for each actor, and when each request began and ended.

part proofs/index

import cli
import ./cores { Cores, CoresBuilder }
import ./devices { Turns }
import ./events {
  Actor, ActorId, Event, RequestId, Tick, are_in_order, events_for, events_of, is_declared,
  max_actors, stops_come_last,
}
import ./timeline { TimelineBuilder, Timeline, agrees_with, are_seams_of }
import ./trace_file { Reader, Trace }
import ./unfinished { Watcher, stop_after }

// A request lasts from the tick `begin` up to, but not including, the tick `end`.
pub data Request {
  id: RequestId,
  thread: ActorId,
  is_unfinished: Bool = false,  // If so, `end` is the tick of its thread's stop.
  begin: Tick,
  end: Tick,
} where begin <= end

pub fn Request.duration(self) -> Tick {
  claim @begin + result == @end

  @end - @begin
}

// Whether the events begin this request once and then end it once, at its ticks and on its thread.
// If unfinished requests count, its thread's stop can stand for an end that never came.
pub spec fn is_recorded(request: Request, events: [Event], unfinished: Bool) -> Bool {
  match events_for(events, request.id) {
    [first, last] => not request.is_unfinished
      and first.change is :begin(_)
      and last.change is :end(_)
      and (first.tick, first.actor) == (request.begin, request.thread)
      and (last.tick, last.actor) == (request.end, request.thread)
    [first] if unfinished => request.is_unfinished
      and first.change is :begin(_)
      and (first.tick, first.actor) == (request.begin, request.thread)
      and stop_after(first, events) == request.end
    else => false
  }
}

// Whether these are all the requests that the events record and no others, once each, by rising id.
pub spec fn are_requests_of(requests: [Request], events: [Event], unfinished: Bool) -> Bool {
  (every request in requests { is_recorded(request, events, unfinished) })
    and (every request: Request {
      if is_recorded(request, events, unfinished) { requests.has(request) }
    })
    and (every j, later in requests {
      every i in 0..j { requests[i].id < later.id }
    })
}

// Whether each device among these actors has the turns that its own events give.
pub spec fn has_turns(turns: Map<ActorId, Turns>, actors: [Actor], events: [Event]) -> Bool {
  every id: ActorId {
    if actors.get(id)?.kind == :device {
      turns.get(id) is some(found) and found.events == events_of(events, id)
    }
  }
}

// Why a request's duration isn't known.
pub table Defect | message: Str {
  no_begin       | "its begin event is missing"
  no_end         | "its end event is missing"
  mismatched     | "it doesn't begin once and then end once, on the same thread"
}

// What the trace is known to lack.
pub data Losses {
  events: i128,           // Those that left gaps in the serial numbers.
  unstopped_actors: Int,  // Those with no stop event, whose last events may be missing too.
  damaged_pages: Int,
}

// What an index takes in beyond the finished requests and their wakeups. Each field is also an
// option of `explain` and `rank`, and the comment beside it is that option's help.
pub data Scope {
  core_holders: Bool = false,  // say who had the core that a thread was waiting for
  unfinished: Bool = false,    // include requests that were still going when the recording stopped
}

pub Scope is cli.Cli

pub type Index {
  pub readonly actors: List<Actor>,
  pub readonly timelines: List<Timeline>,   // In the same order as `actors`.
  pub readonly turns: Map<ActorId, Turns>,  // For each device.
  pub readonly requests: List<Request>,     // In order of id.
  pub readonly includes_unfinished: Bool,   // Whether those count as requests, or are left out.
  pub readonly incomplete: List<(RequestId, Defect)>,
  pub readonly losses: Losses,
  pub readonly cores: Cores?,  // Only if waits for a core are to be followed to its holders.
  pub readonly events: ProofOnly<List<Event>>,  // All that were read from the trace.
}
  claim @actors.size <= max_actors
  claim are_in_order(@events) and every event in @events { is_declared(event, @actors.size) }
  claim stops_come_last(@events)
  claim @timelines.size == @actors.size and every id, line in @timelines {
    agrees_with(line.spans, Int.max_value(), @actors[id].kind, events_of(@events, id))
  }
  claim every id, line in @timelines {
    are_seams_of(line.seams, line.spans, Int.max_value(), events_of(@events, id))
  }
  claim has_turns(@turns, @actors, @events)
  claim if @cores is some(tracked) { tracked.agrees_with(@actors, @events) }
  claim are_requests_of(@requests, @events, @includes_unfinished)
  claim every request in @requests { request.thread < @actors.size }

pub type NoRequest = absent(RequestId) | incomplete(RequestId, Defect) | none_complete

NoRequest is Shown {
  fn text(self) -> Text {
    match self {
      :absent(id) => "the trace has no request {id}"
      :incomplete(id, defect) => "request {id} can't be explained, because {defect.message}"
      :none_complete => "the trace has no complete request"
    }
  }
}

pub fn Index.request(self, id: RequestId) -> Request fails NoRequest {
  claim succeeds == @requests.any(request => request.id == id)
  claim if succeeds { result.id == id and @requests.has(result) }

  if @requests.first_where(request => request.id == id) is some(request) { return request }
  (_, defect) = @incomplete.first_where(entry => entry.0 == id) else fail :absent(id)
  fail :incomplete(id, defect)
}

// Of several that are equally slow, this returns the one with the lowest id.
pub fn Index.slowest(self) -> Request fails NoRequest {
  claim fails == @requests.is_empty()
  claim if succeeds {
    @requests.has(result) and every other in @requests {
      other.duration() < result.duration()
        or (other.duration() == result.duration() and result.id <= other.id)
    }
  }

  @requests.min_by(request => (-request.duration(), request.id)) else fail :none_complete
}

pub fn Index.unfinished_count(self) -> Int {
  claim result == @requests.count(request => request.is_unfinished)

  if @includes_unfinished { @requests.count(request => request.is_unfinished) } else { 0 }
}

// A request's begin or end event.
data Mark { id: RequestId, tick: Tick, thread: ActorId, is_end: Bool }

pub fn build(trace: Trace, scope: Scope = Scope {}) -> Index {
  claim never panics
  claim terminates
  claim if succeeds { result.actors == trace.roster.actors }
  claim if succeeds { (result.cores is not none) == scope.core_holders }
  claim if succeeds { result.includes_unfinished == scope.unfinished }

  actors = trace.roster.actors
  var timeline_builders = actors.map(actor => TimelineBuilder.new(actor.kind)), marks = List<Mark>()
  var cores_builder: CoresBuilder? = if scope.core_holders {
    CoresBuilder.new(actors)
  } else {
    none
  }

  var watcher: Watcher? = if scope.unfinished { Watcher.new(actors.size) } else { none }
  var reader = trace.reader()
  while reader.next() is some(event) {
    decreases reader.bytes_left()
    invariant timeline_builders.size == actors.size and reader.checker.actor_count() == actors.size
    invariant every id, builder in timeline_builders {
      builder.kind == actors[id].kind and builder.events == events_of(reader.checker.admitted, id)
    }

    invariant marks == marks_in(reader.checker.admitted)
    invariant (cores_builder is not none) == scope.core_holders
    invariant if cores_builder is some(active) {
      active.actors == actors and active.events == reader.checker.admitted
    }

    invariant (watcher is not none) == scope.unfinished
    invariant if watcher is some(active) {
      active.actor_count() == actors.size and active.events == reader.checker.admitted
    }

    timeline_builders[event.actor].add(event)
    if edit cores_builder is some(active) { active.add(event) }
    if edit watcher is some(active) { active.add(event) }
    if event.change is :begin(id) | :end(id) {
      is_end = event.change is :end(_)
      marks.push(Mark { id, tick: event.tick, thread: event.actor, is_end })
    }
  }

  losses = Losses {
    events: timeline_builders.sum(builder => i128(builder.lost_events)),
    unstopped_actors: timeline_builders.count(builder => not builder.has_stopped()),
    damaged_pages: reader.damaged_pages,
  }

  all = all_events(reader)
  var timelines = List<Timeline>()
  for done, builder in take timeline_builders {
    invariant timelines.size == done and every id, line in timelines {
      agrees_with(line.spans, Int.max_value(), actors[id].kind, events_of(all, id))
    }

    invariant every id, line in timelines {
      are_seams_of(line.seams, line.spans, Int.max_value(), events_of(all, id))
    }

    timelines.push(builder.finish())
  }

  turns = turns_of(actors, timelines, all)
  cores: Cores? = if take cores_builder is some(active) { active.finish() } else { none }
  (requests, incomplete) = pair_all(marks, watcher, all)
  Index {
    actors,
    timelines,
    turns,
    requests,
    includes_unfinished: scope.unfinished,
    incomplete,
    losses,
    cores,
    events: all,
  }
}

fn all_events(reader: Reader) -> ProofOnly<List<Event>> {
  proved require reader.is_finished()

  proof_only(reader.checker.admitted)
}

fn turns_of(
  actors: [Actor],
  timelines: [Timeline],
  events: ProofOnly<List<Event>>,
) -> Map<ActorId, Turns> {
  proved require timelines.size == actors.size <= max_actors and every id, line in timelines {
    agrees_with(line.spans, Int.max_value(), actors[id].kind, events_of(events, id))
  }

  claim never panics
  claim terminates
  claim has_turns(result, actors, events)

  var turns = Map<ActorId, Turns>()
  for id, actor in actors {
    if actor.kind == :device {
      turns[ActorId(id)] = Turns.new(timelines[id], proof_only(events_of(events, id)))
    }
  }

  turns
}

fn pair_all(
  take marks: List<Mark>,
  watcher: Watcher?,
  events: ProofOnly<List<Event>>,
) -> (List<Request>, List<(RequestId, Defect)>) {
  spec unfinished = watcher is not none

  proved require marks == marks_in(events) and are_in_order(events)
  proved require if watcher is some(active) { active.events == events }

  claim never panics
  claim are_requests_of(result.0, events, unfinished)

  // The sort is stable, so each request's marks stay in the trace's order.
  spec unsorted = marks
  marks.sort_by_int(mark => mark.id)
  prove every id: Int { are_alike(marks_for(marks, id), marks_for(unsorted, id)) } by {
    sorting_keeps_marks(marks, unsorted, id)
  }

  groups = marks.chunks_by(mark => mark.id)
  proof groups_are_by_id(marks)
  prove every request: Request {
    if is_recorded(request, events, unfinished) {
      any group in groups { group[0].id == request.id }
    }
  } by {
    marks_match_events(events, request.id)
    prove marks_for(marks, request.id).size >= 1
    prove marks.has(marks_for(marks, request.id)[0])
  }

  var requests = List<Request>(), incomplete = List<(RequestId, Defect)>()
  for done, group in groups {
    invariant every request in requests { is_recorded(request, events, unfinished) }
    invariant every request in requests { done > 0 and request.id <= groups[done - 1][0].id }
    invariant every j, later in requests {
      every i in 0..j { requests[i].id < later.id }
    }

    invariant every request: Request {
      if is_recorded(request, events, unfinished)
          and done > 0
          and request.id <= groups[done - 1][0].id {
        requests.has(request)
      }
    }

    proof marks_match_events(events, group[0].id)
    proof stop_follows_begin(events, group[0].id)
    prove are_alike(group, events_for(events, group[0].id).map(event => mark_of(event)))
    requests.push(pair_up(group, watcher) catch defect {
      incomplete.push((group[0].id, defect))
      continue
    })
  }

  (requests, incomplete)
}

fn pair_up(marks: [Mark], watcher: Watcher?) -> Request fails Defect {
  match marks {
    [only] if only.is_end => fail :no_begin
    [only] => {
      stop = watcher?.stop_of(only.id) else fail :no_end
      Request { id: only.id, thread: only.thread, is_unfinished: true, begin: only.tick, end: stop }
    }
    [first, last] if not first.is_end and last.is_end and first.thread == last.thread => Request {
      id: first.id,
      thread: first.thread,
      begin: first.tick,
      end: last.tick,
    }
    else => fail :mismatched
  }
}
