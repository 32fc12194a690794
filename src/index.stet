// The index of a trace: a timeline for each actor, and when each request began and ended.

import cli
import ./cores { Cores, CoresBuilder }
import ./devices { Turns }
import ./events {
  Actor, ActorId, Event, RequestId, Tick, are_in_order, events_of, is_declared, max_actors,
  stops_come_last,
}
import ./requests { Defect, Request, RequestsBuilder, are_requests_of }
import ./timeline { Timeline, TimelineBuilder, agrees_with, are_seams_of }
import ./trace_file { Reader, Trace }

// Whether each device among these actors has the turns that its own events give.
pub spec fn has_turns(turns: Map<ActorId, Turns>, actors: [Actor], events: [Event]) -> Bool {
  every id: ActorId {
    if actors.get(id)?.kind == :device {
      turns.get(id) is some(found) and found.events == events_of(events, id)
    }
  }
}

// What the trace is known to lack.
pub data Losses {
  events: i128,           // Those that left gaps in the serial numbers.
  unstopped_actors: Int,  // Those with no stop event, whose last events may be missing too.
  damaged_pages: Int,
}

// What an index takes in beyond the finished requests and their wakeups. Each field is also an
// option of `explain` and `rank`, and the comment beside it is that option's help.
pub data Scope {
  core_holders: Bool = false,  // say who had the core that a thread was waiting for
  unfinished: Bool = false,    // include requests that were still going when the recording stopped
}

pub Scope is cli.Cli

pub type Index {
  pub readonly actors: List<Actor>,
  pub readonly timelines: List<Timeline>,   // In the same order as `actors`.
  pub readonly turns: Map<ActorId, Turns>,  // For each device.
  pub readonly requests: List<Request>,     // In order of id.
  pub readonly includes_unfinished: Bool,   // Whether those count as requests, or are left out.
  pub readonly incomplete: List<(RequestId, Defect)>,
  pub readonly losses: Losses,
  pub readonly cores: Cores?,  // Only if waits for a core are to be followed to its holders.
  pub readonly events: ProofOnly<List<Event>>,  // All that were read from the trace.
}
  claim @actors.size <= max_actors
  claim are_in_order(@events) and every event in @events { is_declared(event, @actors.size) }
  claim stops_come_last(@events)
  claim @timelines.size == @actors.size and every id, line in @timelines {
    agrees_with(line.spans, Int.max_value(), @actors[id].kind, events_of(@events, id))
  }
  claim every id, line in @timelines {
    are_seams_of(line.seams, line.spans, Int.max_value(), events_of(@events, id))
  }
  claim has_turns(@turns, @actors, @events)
  claim if @cores is some(tracked) { tracked.agrees_with(@actors, @events) }
  claim are_requests_of(@requests, @events, @includes_unfinished)
  claim every request in @requests { request.thread < @actors.size }

pub type NoRequest = absent(RequestId) | incomplete(RequestId, Defect) | none_complete

NoRequest is Shown {
  fn text(self) -> Text {
    match self {
      :absent(id) => "the trace has no request {id}"
      :incomplete(id, defect) => "request {id} can't be explained, because {defect.message}"
      :none_complete => "the trace has no complete request"
    }
  }
}

pub fn Index.request(self, id: RequestId) -> Request fails NoRequest {
  claim succeeds == @requests.any(request => request.id == id)
  claim if succeeds { result.id == id and @requests.has(result) }

  if @requests.first_where(request => request.id == id) is some(request) { return request }
  (_, defect) = @incomplete.first_where(entry => entry.0 == id) else fail :absent(id)
  fail :incomplete(id, defect)
}

// Of several that are equally slow, this returns the one with the lowest id.
pub fn Index.slowest(self) -> Request fails NoRequest {
  claim fails == @requests.is_empty()
  claim if succeeds {
    @requests.has(result) and every other in @requests {
      other.duration() < result.duration()
        or (other.duration() == result.duration() and result.id <= other.id)
    }
  }

  @requests.min_by(request => (-request.duration(), request.id)) else fail :none_complete
}

pub fn Index.unfinished_count(self) -> Int {
  claim result == @requests.count(request => request.is_unfinished)

  if @includes_unfinished { @requests.count(request => request.is_unfinished) } else { 0 }
}

// Reads the trace once, and gives each event to the builders of the timelines, the requests and the
// cores.
pub fn build(trace: Trace, scope: Scope = Scope {}) -> Index {
  claim never panics
  claim terminates
  claim if succeeds { result.actors == trace.roster.actors }
  claim if succeeds { (result.cores is not none) == scope.core_holders }
  claim if succeeds { result.includes_unfinished == scope.unfinished }

  actors = trace.roster.actors
  var timeline_builders = actors.map(actor => TimelineBuilder.new(actor.kind))
  var requests_builder = RequestsBuilder.new(actors.size, scope.unfinished)
  var cores_builder: CoresBuilder? = if scope.core_holders {
    CoresBuilder.new(actors)
  } else {
    none
  }

  var reader = trace.reader()
  while reader.next() is some(event) {
    decreases reader.bytes_left()
    invariant timeline_builders.size == actors.size and reader.checker.actor_count() == actors.size
    invariant every id, builder in timeline_builders {
      builder.kind == actors[id].kind and builder.events == events_of(reader.checker.admitted, id)
    }

    invariant requests_builder.actor_count == actors.size
    invariant requests_builder.includes_unfinished() == scope.unfinished
    invariant requests_builder.events == reader.checker.admitted
    invariant (cores_builder is not none) == scope.core_holders
    invariant if cores_builder is some(active) {
      active.actors == actors and active.events == reader.checker.admitted
    }

    timeline_builders[event.actor].add(event)
    requests_builder.add(event)
    if edit cores_builder is some(active) { active.add(event) }
  }

  losses = Losses {
    events: timeline_builders.sum(builder => i128(builder.lost_events)),
    unstopped_actors: timeline_builders.count(builder => not builder.has_stopped()),
    damaged_pages: reader.damaged_pages,
  }

  all = all_events(reader)
  var timelines = List<Timeline>()
  for done, builder in take timeline_builders {
    invariant timelines.size == done and every id, line in timelines {
      agrees_with(line.spans, Int.max_value(), actors[id].kind, events_of(all, id))
    }

    invariant every id, line in timelines {
      are_seams_of(line.seams, line.spans, Int.max_value(), events_of(all, id))
    }

    timelines.push(builder.finish())
  }

  turns = turns_of(actors, timelines, all)
  cores: Cores? = if take cores_builder is some(active) { active.finish() } else { none }
  (requests, incomplete) = requests_builder.finish()
  Index {
    actors,
    timelines,
    turns,
    requests,
    includes_unfinished: scope.unfinished,
    incomplete,
    losses,
    cores,
    events: all,
  }
}

fn all_events(reader: Reader) -> ProofOnly<List<Event>> {
  proved require reader.is_finished()

  proof_only(reader.checker.admitted)
}

fn turns_of(
  actors: [Actor],
  timelines: [Timeline],
  events: ProofOnly<List<Event>>,
) -> Map<ActorId, Turns> {
  proved require timelines.size == actors.size <= max_actors and every id, line in timelines {
    agrees_with(line.spans, Int.max_value(), actors[id].kind, events_of(events, id))
  }

  claim never panics
  claim terminates
  claim has_turns(result, actors, events)

  var turns = Map<ActorId, Turns>()
  for id, actor in actors {
    if actor.kind == :device {
      turns[ActorId(id)] = Turns.new(timelines[id], proof_only(events_of(events, id)))
    }
  }

  turns
}
