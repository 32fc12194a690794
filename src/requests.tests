import ./index { Scope }
import ./model { model_unfinished, random_core_events, random_roster, with_losses }
import ./samples { contents_of, index_of, index_of_events }
import ./trace_text

test "requests are paired by id, however they interleave" {
  built = index_of("""
    thread a
    thread b
    1 a begin 9
    2 a begin 3
    2 b begin 5
    2 b end 5
    6 a end 9
    8 a end 3
    """)

  expect built.incomplete == []
  expect built.requests == [
    Request { id: 3, thread: 0, begin: 2, end: 8 },
    Request { id: 5, thread: 1, begin: 2, end: 2 },
    Request { id: 9, thread: 0, begin: 1, end: 6 },
  ]
}

test "a request's duration is never guessed" {
  built = index_of("""
    thread a
    thread b
    1 a end 1
    1 a begin 2
    2 a begin 3
    3 b end 3    # on another thread
    4 a end 4
    5 a begin 4  # after its end
    6 a begin 5
    7 a end 5
    8 a begin 5  # the id is used again
    9 a end 5
    """)

  expect built.requests == []
  expect built.incomplete
    == [(1, :no_begin), (2, :no_end), (3, :mismatched), (4, :mismatched), (5, :mismatched)]
}

// NOTES.md gives this as an exception to the rule on losses.
test "two uses of an id look like one request, if the end and the begin between them are lost" {
  built = index_of("thread a\n1 a begin 5\n9 a lost 2\n9 a end 5")
  expect built.requests == [Request { id: 5, thread: 0, begin: 1, end: 9 }]
}

test "an unfinished request lasts until its thread's stop, and all other defects stay" {
  text = """
    thread a
    thread b
    thread lossy
    thread endless
    1 a begin 1
    1 a begin 2
    2 a end 2
    2 a end 3
    3 a begin 4
    3 b end 4    # on another thread
    4 a begin 5
    4 b begin 5  # twice
    5 a begin 6
    5 a end 6
    5 a begin 6  # the id is used again
    6 lossy begin 7
    6 endless begin 8
    7 b begin 9
    7 b stop
    9 a stop
    9 lossy lost 1
    9 lossy stop
    """

  built = index_of(text, Scope { unfinished: true })
  expect built.unfinished_count() == 2
    and built.requests == [
      Request { id: 1, thread: 0, is_unfinished: true, begin: 1, end: 9 },
      Request { id: 2, thread: 0, begin: 1, end: 2 },
      Request { id: 9, thread: 1, is_unfinished: true, begin: 7, end: 7 },
    ]

  expect built.incomplete == [
    (3, :no_begin),
    (4, :mismatched),
    (5, :mismatched),
    (6, :mismatched),
    (7, :no_end),
    (8, :no_end),
  ]

  plain = index_of(text)
  expect plain.unfinished_count() == 0 and plain.requests == [built.requests[1]]
  expect plain.incomplete == [(1, Defect.no_end)] + built.incomplete + [(9, Defect.no_end)]
}

test "the unfinished requests are a plain model's, and no loss makes one up" (seed: Int) {
  whole = random_core_events(seed)
  all = with_losses(whole, seed, each(0, 3, 30))
  plain = index_of_events(random_roster(), all)
  built = index_of_events(random_roster(), all, Scope { unfinished: true })
  added = model_unfinished(all)
  expect built.requests == (plain.requests + added).sorted_by(request => request.id)
  expect built.incomplete
    == plain.incomplete.filter(entry => not added.any(request => request.id == entry.0))

  truth = index_of_events(random_roster(), whole, Scope { unfinished: true })
  expect truth.incomplete == [] and built.requests.all(request => truth.requests.has(request))
}

// The stop that request 1 was still going at, in a trace of the threads a and b.
fn stop_in(lines: Str) -> Tick? {
  trace = contents_of(trace_text.pack("thread a\nthread b\n{lines}"))
  var open = OpenRequests.new(trace.actors.size)
  for event in trace.events { open.add(event) }
  open.stop_of(1)
}

test "a request goes on until its own thread's stop, and no other's" {
  expect stop_in("1 a begin 1\n5 a stop\n9 b stop") == 5
  expect stop_in("1 a begin 1\n5 b stop\n9 a stop") == 9
  expect stop_in("1 a begin 1\n5 a sleep\n9 b stop") is none
}

test "its own end finishes it, and another request's doesn't" {
  expect stop_in("1 a begin 1\n2 a end 1\n9 stop") is none
  expect stop_in("1 a begin 1\n2 a begin 2\n3 a end 2\n9 stop") == 9
}

test "an event that its thread lost after the begin may have been its end" {
  expect stop_in("1 a begin 1\n1 a lost 1\n1 a sleep\n9 stop") is none
  expect stop_in("1 a begin 1\n2 a sleep\n9 a lost 1\n9 stop") is none
  expect stop_in("1 a lost 1\n1 a begin 1\n3 a lost 1\n3 a begin 2\n9 stop") is none
}

test "earlier losses don't count, even at the same tick, and nor do another thread's" {
  expect stop_in("1 a run 0\n1 a lost 3\n1 a begin 1\n9 stop") == 9
  expect stop_in("1 a begin 1\n5 b lost 3\n9 stop") == 9
}
