fn repacked(text: Str) -> Text {
  file = pack(text)
  var output = List<u8>()
  expect dump(trace_file.open(file), piece => output.extend(piece)) == 0
  output.utf8_lossy()
}

// The message for a mistake in the line that follows two declarations and an event.
fn mistake_in(line: Str) -> Text {
  _ = pack("thread t\nlock l\n5 t alarm\n{line}") catch BadLine(e) {
    expect e.number == 4
    return e.message
  }

  "accepted"
}

test "every kind of line reads back" {
  text = """
    thread main
    lock index
    device disk
    0 main alarm
    1 main run 3
    1 main begin 7
    2 index grant main
    3 main preempt
    9 main lost 2
    9 main sleep
    9 disk grant main
    20 disk release
    20 main wake disk
    30 main end 7
    30 main stop

    """

  expect repacked(text) == text
}

test "comments and spacing are ignored, and a bare stop is for everyone" {
  expect repacked("# a trace\r\n\n thread\tt # why\r\nlock l\n9  stop")
    == "thread t\nlock l\n9 t stop\n9 l stop\n"
}

test "a text that declares nothing is refused as that, whatever else it has" {
  expect pack(each("", "9 stop", "0 t alarm", "hello")) fails DeclaresNothing {}
  expect pack(each("thread 7up", "0 t alarm\nthread t")) fails BadLine { number: 1, .. }
}

test "an actor may be named like an event" {
  text = "thread stop\nthread lost\n1 stop wake lost\n2 lost stop\n"
  expect repacked(text) == text
}

test "a mistake is reported with its line" {
  expect mistake_in(each("hello", "7", "-1 t sleep", "thread a b")) == Mistake.bad_shape.message
  expect mistake_in(each("7x t sleep", "9223372036854775808 stop", "7 t run 4294967296"))
    == Mistake.bad_number.message
  expect mistake_in(each("7 t", "7 t nap", "7 t run", "7 t sleep 1"))
    == Mistake.unknown_event.message
  expect mistake_in("thread u") == Mistake.late_declaration.message
  expect mistake_in("7 t lost 9223372036854775807") == Mistake.too_many_events.message
  expect mistake_in(each("7 u sleep", "7 t wake u")) == Fault.undeclared.message
  expect mistake_in("7 l sleep") == Fault.wrong_kind.message
  expect mistake_in("4 t run 0") == Fault.time_reversed.message
}

test "a loss is in order of time, and comes before the stop, as an event does" {
  expect mistake_in("4 t lost 2") == Fault.time_reversed.message
  expect pack("thread t\n9 t lost 2\n5 t alarm") fails BadLine {
    number: 3,
    message: "the event is earlier than the one before it",
  }

  expect pack("thread t\n5 t stop\n9 t lost 2") fails BadLine {
    number: 3,
    message: "the event comes after a stop",
  }
}

// A line of a trace that declares the threads a and b. `stop_all` names neither.
type Action = alarm | lost | stop | stop_all
data Line { tick: Int, is_for_a: Bool, action: Action }

fn Line.text(self) -> Text {
  name = if @is_for_a { "a" } else { "b" }
  match @action {
    :alarm => "{@tick} {name} alarm"
    :lost => "{@tick} {name} lost 1"
    :stop => "{@tick} {name} stop"
    :stop_all => "{@tick} stop"
  }
}

fn Line.can_follow(self, earlier: Line) -> Bool {
  is_same_thread = @is_for_a == earlier.is_for_a or @action is :stop_all
  earlier.tick <= @tick
    and earlier.action is not :stop_all
    and not (earlier.action is :stop and is_same_thread)
}

test "the first line of any kind that goes back in time or follows a stop is refused" {
  lines = List.filled_by(3, _ => Line {
    tick: each(0, 1),
    is_for_a: each(true, false),
    action: each(Action.all),
  })

  wrong = [0, 1, 2].find_where(at => lines[..at].any(earlier => not lines[at].can_follow(earlier)))
  var refused: Int? = none
  _ = pack("thread a\nthread b\n" + lines.map(line => line.text()).join("\n")) catch BadLine(e) {
    refused = e.number - 3
  }

  expect refused == wrong
}
