import ./samples { contents_of }
import ./trace_text

// The stop that request 1 was still going at, in a trace of the threads a and b.
fn stop_in(lines: Str) -> Tick? {
  trace = contents_of(trace_text.pack("thread a\nthread b\n{lines}"))
  var watcher = Watcher.new(trace.actors.size)
  for event in trace.events { watcher.add(event) }
  watcher.stop_of(1)
}

test "a request goes on until its own thread's stop, and no other's" {
  expect stop_in("1 a begin 1\n5 a stop\n9 b stop") == 5
  expect stop_in("1 a begin 1\n5 b stop\n9 a stop") == 9
  expect stop_in("1 a begin 1\n5 a sleep\n9 b stop") is none
}

test "its own end finishes it, and another request's doesn't" {
  expect stop_in("1 a begin 1\n2 a end 1\n9 stop") is none
  expect stop_in("1 a begin 1\n2 a begin 2\n3 a end 2\n9 stop") == 9
}

test "an event that its thread lost after the begin may have been its end" {
  expect stop_in("1 a begin 1\n1 a lost 1\n1 a sleep\n9 stop") is none
  expect stop_in("1 a begin 1\n2 a sleep\n9 a lost 1\n9 stop") is none
  expect stop_in("1 a lost 1\n1 a begin 1\n3 a lost 1\n3 a begin 2\n9 stop") is none
}

test "earlier losses don't count, even at the same tick, and nor do another thread's" {
  expect stop_in("1 a run 0\n1 a lost 3\n1 a begin 1\n9 stop") == 9
  expect stop_in("1 a begin 1\n5 b lost 3\n9 stop") == 9
}
