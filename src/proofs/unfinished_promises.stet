// The promises on unfinished requests, for one request and at one tick.

part of promises

// Returns the first event that names a request, and the last event of its thread.
spec fn begin_and_stop(index: Index, request: Request) -> (Event, Event)? {
  begin = try events_for(index.events, request.id).first()
  stop = try events_of(index.events, request.thread).last()
  (begin, stop)
}

proof fn unfinished_survives(whole: Index, lossy: Index, truth: Request, found: Request) {
  require whole.requests.has(truth) and lossy.requests.has(found) and found.id == truth.id
  require found.is_unfinished and every event in lossy.events { whole.events.has(event) }

  claim found == truth

  own = events_of(lossy.events, found.thread)
  if begin_and_stop(lossy, found) is some((begin, stop)) {
    prove events_for(whole.events, found.id).has(begin)
    prove whole.events.has(stop) and stop.change is :stop and stop.actor == found.thread
    prove events_for(whole.events, found.id)[0] == begin

    // An end would come between the begin and the stop, where nothing was lost.
    if events_for(whole.events, found.id) is [_, end] {
      prove whole.events.has(end) and end.actor == found.thread
      prove are_in_order(events_for(whole.events, found.id))
      prove begin.serial < end.serial < stop.serial
      prove has_serial(own, end.serial)
      prove lossy.events.has(end)
      prove events_for(lossy.events, found.id).has(end)
    }

    prove truth.is_unfinished
    prove events_of(whole.events, found.thread).last() == stop
  }
}

proof fn tick_is_the_same(one: Index, other: Index, thread: ActorId, tick: Int) {
  require other.actors == one.actors and other.events == one.events
  require (other.cores is none) == (one.cores is none)

  claim blame_at(one, thread, tick) == blame_at(other, thread, tick)
  claim core_wait_at(one, thread, tick) == core_wait_at(other, thread, tick)
}
