// Each event is a tick, a serial number and a change.
fn timeline_of(kind: Kind, all: [(Tick, Size, Change)]) -> Timeline {
  var builder = TimelineBuilder.new(kind)
  for (tick, serial, change) in all { builder.add(Event { tick, actor: 0, serial, change }) }
  builder.finish()
}

fn spans_of(kind: Kind, all: [(Tick, Size, Change)]) -> List<(Int, State)> {
  timeline_of(kind, all).spans.map(span => (Int(span.start), span.state))
}

test "a thread sleeps, waits for a core and runs" {
  expect spans_of(:thread, [
    (5, 0, :alarm),
    (7, 1, :run(0)),
    (8, 2, :begin(1)),
    (10, 3, :preempt),
    (12, 4, :run(1)),
    (13, 5, :sleep),
    (20, 6, :wake(9)),
    (20, 7, :run(0)),
    (25, 8, :stop),
  ])
    == [
      (0, :on_timer),
      (5, :waiting_for_core),
      (7, :running),
      (10, :waiting_for_core),
      (12, :running),
      (13, :waiting_for(9)),
      (20, :running),
      (25, :unknown),
    ]
}

test "a lock waits for its holder, and a device serves its owner" {
  all: List<(Tick, Size, Change)> = [(2, 0, :grant(7)), (4, 1, :grant(8)), (6, 2, :release)]
  expect spans_of(:lock, all)
    == [(0, :unknown), (2, :waiting_for(7)), (4, :waiting_for(8)), (6, :unknown)]
  expect spans_of(:device, all + [(9, 3, :stop)])
    == [(0, :unknown), (2, :serving(7)), (4, :serving(8)), (6, :idle), (9, :unknown)]
}

test "a lock or a device is only idle before its first event if that's its stop" {
  kind = each(Kind.lock, Kind.device)
  expect spans_of(kind, [(9, 0, :stop)]) == [(0, :idle), (9, :unknown)]
  expect spans_of(kind, [(9, 1, :stop)]) == [(0, :unknown)]
  expect spans_of(kind, [(4, 0, :release), (9, 1, :grant(7))])
    == [(0, :unknown), (4, :idle), (9, :unknown)]
}

test "a gap in the serial numbers is unknown, even if the events around it fit together" {
  expect spans_of(:thread, [(1, 4, :run(0)), (3, 5, :sleep), (9, 10, :alarm), (11, 11, :run(0))])
    == [(0, :unknown), (1, :running), (3, :unknown), (9, :waiting_for_core), (11, :unknown)]
}

test "the time between events that can't follow each other is unknown" {
  expect spans_of(:thread, [(0, 0, :run(0)), (3, 1, :sleep), (9, 2, :run(0)), (11, 3, :sleep)])
    == [(0, :running), (3, :unknown), (9, :running), (11, :unknown)]
}

test "nothing is known of an actor without events" {
  expect spans_of(each(Kind.all), []) == [(0, :unknown)]
}

test "sleeps that touch are one span, but can still be told apart" {
  line = timeline_of(:thread, [
    (2, 0, :wake(9)),
    (2, 1, :run(0)),
    (2, 2, :sleep),
    (5, 3, :wake(9)),
    (5, 4, :run(0)),
    (5, 5, :sleep),
    (6, 6, :wake(9)),
    (6, 7, :run(0)),
    (7, 8, :sleep),
    (9, 9, :wake(9)),
  ])

  expect line.spans.map(span => Int(span.start)) == [0, 6, 7, 9]
  (from, to) = each((0, 2), (2, 5), (5, 6), (7, 9))
  expect line.sleep_at(each(from..to)) == Stretch { from, to }
}
