// Why sorting and grouping the marks finds each request's own events.

part of requests

spec fn mark_of(event: Event) -> Mark {
  id: RequestId = if event.change is :begin(named) | :end(named) { named } else { 0 }
  Mark { id, tick: event.tick, thread: event.actor, is_end: event.change is :end(_) }
}

spec fn marks_in(events: [Event]) -> [Mark] {
  events.filter(event => event.change is :begin(_) | :end(_)).map(event => mark_of(event))
}

spec fn marks_for(marks: [Mark], id: Int) -> [Mark] { marks.filter(mark => mark.id == id) }

proof fn marks_match_events(events: [Event], id: Int) {
  claim marks_for(marks_in(events), id) == events_for(events, id).map(event => mark_of(event))
  claim if are_in_order(events) { are_in_order(events_for(events, id)) }
}

proof fn stop_follows_begin(events: [Event], id: Int) {
  require are_in_order(events)

  claim if events_for(events, id) is [first] and stop_after(first, events) is some(stop) {
    first.tick <= stop
  }
}

// Only a request with two marks is explained, so only their order matters.
spec fn are_alike(some_marks: [Mark], others: [Mark]) -> Bool {
  some_marks.size == others.size and (others.size != 2 or some_marks == others)
}

proof fn sorting_keeps_marks(marks: [Mark], unsorted: [Mark], id: Int) {
  require keeps_ties(marks, unsorted, (a, b) => a.id < b.id)

  claim are_alike(marks_for(marks, id), marks_for(unsorted, id))

  permutation_filter(marks, unsorted, mark => mark.id == id)
}

proof fn groups_are_by_id(marks: [Mark]) {
  require marks.sorted((a, b) => a.id < b.id)
  decreases marks.size

  spec groups = marks.chunks_by(mark => mark.id)
  claim every group in groups { group == marks_for(marks, group[0].id) }
  claim every j, later in groups {
    every i in 0..j { groups[i][0].id < later[0].id }
  }

  claim every mark in marks {
    any group in groups { group[0].id == mark.id }
  }

  if groups.first() is some(run) {
    rest = marks[run.size..]
    prove marks == run + rest and groups == [run] + rest.chunks_by(mark => mark.id)
    prove every mark in rest { mark.id > run[0].id }
    groups_are_by_id(rest)
    prove marks_for(marks, run[0].id) == run by {
      filter_all(run, mark => mark.id == run[0].id)
      filter_none(rest, mark => mark.id == run[0].id)  // The later marks all have higher ids.
    }

    prove every id: Int {
      if id != run[0].id { marks_for(marks, id) == marks_for(rest, id) }
    } by {
      filter_none(run, mark => mark.id == id)
    }
  }
}
