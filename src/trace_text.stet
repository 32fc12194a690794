// The text form of a trace, for reading one or writing one by hand. A line is one of:
//
//   thread NAME, lock NAME or device NAME   These come before the first event.
//   TICK NAME EVENT                         EVENT is a Change, such as `sleep` or `wake disk`.
//   TICK NAME lost COUNT                    That many of NAME's events are missing here.
//   TICK stop                               A `stop` for every actor.
//
// A # begins a comment. Serial numbers aren't written, since they follow from the lines' order.

import ./events { ActorId, Change, Checker, Event, Fault, Kind, Roster, Tick }
import ./trace_file { Trace, Writer }

pub data BadLine { number: Int, message: Text }

BadLine is Shown {
  fn text(self) -> Text { "line {@number}: {@message}" }
}

// Such a text is most likely what's left when the command that should have written it failed.
pub data DeclaresNothing {}

table Mistake      | message: Str {
  bad_shape        | "expected a declaration such as `thread main`, or a tick and an event"
  bad_number       | "expected a whole number that isn't negative or too large"
  unknown_event    | "expected run, wake, begin, end, grant or lost and one more word, or else preempt, sleep, alarm, release or stop"
  late_declaration | "declarations come before the first event"
  too_many_events  | "the serial numbers are too large"
}

// Turns the lines that follow the declarations into a binary trace. `now` is the tick of the latest
// line, which the checker doesn't see if it's a `lost`.
type Packer { writer: Writer, checker: Checker, next_serials: List<Int>, now: Tick = 0 }

fn Packer.new(roster: Roster) -> Packer {
  Packer {
    writer: Writer.new(roster),
    checker: Checker.new(roster),
    next_serials: List.filled(roster.actors.size, 0),
  }
}

// Returns the binary form of a text trace.
pub fn pack(text: [u8]) -> List<u8> fails BadLine | DeclaresNothing {
  if not text.split('\n').any(line => declared_kind(words_of(line)) is not none) {
    fail DeclaresNothing {}
  }

  var roster = Roster.new(), packer: Packer? = none, number = 0
  for line in text.split('\n') {
    number += 1
    words = words_of(line)
    if words.is_empty() { continue }

    add_line(words, edit roster, edit packer) catch e {
      message = match e {
        Mistake(mistake) => mistake.message
        Fault(fault) => fault.message
      }

      fail BadLine { number, message }
    }
  }

  finished = packer else Packer.new(roster)
  finished.writer.finish()
}

fn words_of(line: [u8]) -> List<[u8]> { line.cut('#').0.words().list() }

fn declared_kind(words: [[u8]]) -> Kind? {
  first = try words.first()
  Kind.all.first_where(kind => first == kind.name.bytes)
}

fn add_line(words: [[u8]], edit roster: Roster, edit packer: Packer?) {
  if declared_kind(words) is some(kind) {
    [_, name] = words else fail Mistake.bad_shape
    if packer is not none { fail Mistake.late_declaration }
    roster.add(kind, name.utf8() else fail Fault.bad_name)
    return
  }

  if packer is none { packer = Packer.new(roster) }
  if edit packer is some(started) { started.add_line(words, roster) }
}

fn Packer.add_line(edit self, words: [[u8]], roster: Roster) {
  if words.size < 2 or not words[0][0].is_digit() { fail Mistake.bad_shape }
  tick = parse_number(words[0])
  if tick < @now { fail Fault.time_reversed }
  @now = tick

  match words[1..] {
    ["stop"] => for actor in 0..roster.actors.size { @add(tick, ActorId(actor), :stop) }
    [name, "lost", count] => {
      actor = find_actor(name, roster)
      if @checker.has_stopped(actor) { fail Fault.after_stop }
      edit serial = @next_serials[actor]
      serial = serial.checked_add(parse_number(count)) else fail Mistake.too_many_events
    }
    else => @add(tick, find_actor(words[1], roster), parse_change(words[2..], roster))
  }
}

fn Packer.add(edit self, tick: Tick, actor: ActorId, change: Change) {
  serial = Size.of(@next_serials[actor]) else fail Mistake.too_many_events
  event = Event { tick, actor, serial, change }
  @checker.admit(event)
  @writer.add(event)
  @next_serials[actor] = serial + 1
}

fn parse_change(words: [[u8]], roster: Roster) -> Change {
  match words {
    ["run", core] => :run(u32.of(parse_number(core)) else fail Mistake.bad_number)
    ["preempt"] => :preempt
    ["sleep"] => :sleep
    ["wake", waker] => :wake(find_actor(waker, roster))
    ["alarm"] => :alarm
    ["begin", request] => :begin(parse_number(request))
    ["end", request] => :end(parse_number(request))
    ["grant", owner] => :grant(find_actor(owner, roster))
    ["release"] => :release
    ["stop"] => :stop
    else => fail Mistake.unknown_event
  }
}

fn parse_number(word: [u8]) -> Int { word.parse_digits(10) else fail Mistake.bad_number }

fn find_actor(word: [u8], roster: Roster) -> ActorId {
  name = word.utf8() else fail Fault.undeclared
  roster.find(name) else fail Fault.undeclared
}

// Passes the text form of a trace to `add` in pieces, and returns the number of damaged pages.
pub fn dump<E>(trace: Trace, add: fn([u8]) fails E) -> Int {
  actors = trace.roster.actors
  for actor in actors { add("{actor.kind.name} {actor.name}\n") }

  var next_serials = List.filled(actors.size, 0), line = "", reader = trace.reader()
  while reader.next() is some(event) {
    name = actors[event.actor].name
    lost = event.serial - next_serials[event.actor]
    next_serials[event.actor] = event.serial + 1

    line.clear()
    if lost > 0 { line.add("{event.tick} {name} lost {lost}\n") }
    line.add("{event.tick} {name} ")
    match event.change {
      :run(core) => line.add("run {core}\n")
      :preempt => line.add("preempt\n")
      :sleep => line.add("sleep\n")
      :wake(waker) => line.add("wake {actors[waker].name}\n")
      :alarm => line.add("alarm\n")
      :begin(request) => line.add("begin {request}\n")
      :end(request) => line.add("end {request}\n")
      :grant(owner) => line.add("grant {actors[owner].name}\n")
      :release => line.add("release\n")
      :stop => line.add("stop\n")
    }

    add(line)
  }

  reader.damaged_pages
}
