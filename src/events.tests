// Thread 0, lock 1 and device 2.
fn one_of_each() -> Roster {
  var roster = Roster.new()
  for kind in Kind.all { roster.add(kind, "a_{kind.name}") }
  roster
}

fn admit_first(actor: ActorId, change: Change) {
  var checker = Checker.new(one_of_each())
  checker.admit(Event { tick: 0, actor, serial: 0, change })
}

test "names are unique, and safe to print" {
  var roster = one_of_each()
  expect roster.add(:thread, "kworker/0:1-a.b") == 3
  expect roster.find("a_lock") == 1 and roster.find("nobody") is none
  expect roster.add(:lock, "a_thread") fails :repeated_name
  expect roster.add(:thread, each("", "7up", "/a", "a b", "a#", "a\u{1b}", "aé")) fails :bad_name
}

test "an event has to suit what it names" {
  admit_first(0, :wake(each(0, 1, 2)))
  admit_first(each(1, 2), :grant(0))
  expect admit_first(0, :grant(0)) fails :wrong_kind
  expect admit_first(0, :release) fails :wrong_kind
  expect admit_first(1, :grant(2)) fails :wrong_kind
  expect admit_first(1, :sleep) fails :wrong_kind
  expect admit_first(2, :wake(0)) fails :wrong_kind
  expect admit_first(3, :stop) fails :undeclared
  expect admit_first(0, :wake(3)) fails :undeclared
  expect admit_first(1, :grant(3)) fails :undeclared
}

test "events may be missing, but not out of order" {
  var checker = Checker.new(one_of_each())
  first = Event { tick: 5, actor: 0, serial: 3, change: :sleep }
  checker.admit(first)
  expect checker.admit(first) fails :serial_reversed
  expect checker.admit(Event { ..first, tick: 4, serial: 4 }) fails :time_reversed
  checker.admit(Event { ..first, serial: 9, change: :stop })
  expect checker.admit(Event { ..first, serial: 10 }) fails :after_stop
}
