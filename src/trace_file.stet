// The binary form of a trace. Fixed-width numbers are little-endian, and the others are LEB128.
//
//   8 bytes   "BLOCKED" and the format's version, which is 1
//   8 bytes   the size of the roster
//   4 bytes   the CRC-32 of the roster
//   roster    for each actor: 0 (thread), 1 (lock) or 2 (device), its name's size, and its name
//   pages     of 4,096 bytes each, though the last may be shorter
//
// A page is the CRC-32 of the rest of it, then whole events, and then zeros. An event is:
//
//   1 byte    its tag
//   a number  the ticks since the page's previous event, or since 0 if it's the first
//   a number  its actor's position in the roster
//   a number  its serial number
//   a number  its core, request or other actor, if its tag has one
//
// No page depends on another, so damage costs only the events of the pages that it touches.

must not panic

import crc
import cursor
import leb128
import ./events { ActorId, Change, Checker, Event, Fault, Kind, RequestId, Roster, Tick }

const magic = "BLOCKED"
const version = 1
const page_size = 4096
const checksum_size = 4
const max_event_size = 1 + 4 * leb128.max_size

const padding = 0

// A tag is written as its position in this list, counting from 1.
type Tag = run | preempt | sleep | wake | alarm | begin | end | grant | release | stop

// `bad_event` and `faulty_event` are in a page whose checksum is right, so they're the recorder's
// mistakes and not damage. They hold the event's offset in the file.
pub type Invalid =
  | not_a_trace
  | unknown_version(u8)
  | damaged_header
  | bad_roster(Fault)
  | bad_event(Int)
  | faulty_event(Int, Fault)

Invalid is Shown {
  fn text(self) -> Text {
    match self {
      :not_a_trace => "this isn't a binary trace"
      :unknown_version(found) => "the trace has version {found} of the format, and not {version}"
      :damaged_header => "the trace's header is damaged"
      :bad_roster(fault) => "in the trace's header: {fault.message}"
      :bad_event(offset) => "at byte {offset}: the event can't be decoded"
      :faulty_event(offset, fault) => "at byte {offset}: {fault.message}"
    }
  }
}

pub type Writer { output: List<u8>, page: List<u8> = [], page_tick: Tick = 0 }

pub fn Writer.new(roster: Roster) -> Writer {
  var names = List<u8>()
  for actor in roster.actors {
    names.push(u8(Int(actor.kind)))
    cursor.put_length_prefixed(edit names, actor.name)
  }

  var output = concat([magic])
  output.push(version)
  output.put_le64(u64(names.size))
  output.put_le32(crc.crc32(0, names))
  output.extend(names)
  Writer { output }
}

pub fn Writer.add(edit self, event: Event) {
  if event.tick < @page_tick { fail Fault.time_reversed }
  if checksum_size + @page.size + max_event_size > page_size {
    @page.grow_to(page_size - checksum_size, padding)
    @close_page()
  }

  (tag, argument) = tag_and_argument(event.change)
  @page.push(u8(Int(tag) + 1))
  leb128.put(edit @page, u64(event.tick - @page_tick))
  leb128.put(edit @page, event.actor)
  leb128.put(edit @page, u64(event.serial))
  if argument is some(number) { leb128.put(edit @page, number) }
  @page_tick = event.tick
}

pub fn Writer.finish(take self) -> List<u8> {
  if not @page.is_empty() { @close_page() }
  take @output
}

fn Writer.close_page(edit self) {
  claim @page_tick == 0

  @output.put_le32(crc.crc32(0, @page))
  @output.extend(@page)
  @page.clear()
  @page_tick = 0
}

fn tag_and_argument(change: Change) -> (Tag, u64?) {
  match change {
    :run(core) => (:run, u64(core))
    :preempt => (:preempt, none)
    :sleep => (:sleep, none)
    :wake(waker) => (:wake, u64(waker))
    :alarm => (:alarm, none)
    :begin(request) => (:begin, u64(request))
    :end(request) => (:end, u64(request))
    :grant(owner) => (:grant, u64(owner))
    :release => (:release, none)
    :stop => (:stop, none)
  }
}

// A trace whose header has been read. Its pages begin at `pages_start`.
pub type Trace { pub readonly roster: Roster, file: [u8], pages_start: Size }
  where pages_start <= file.size

pub fn open(file: [u8]) -> Trace fails Invalid {
  claim terminates

  if not file.starts_with(magic) { fail :not_a_trace }
  var header = cursor.new(file)
  roster = {
    _ = header.bytes(magic.size)
    found = header.u8()
    if found != version { fail Invalid.unknown_version(found) }
    size = Int.of(header.le64()) else fail Invalid.damaged_header
    checksum = header.le32()
    names = header.bytes(size)
    if crc.crc32(0, names) != checksum { fail Invalid.damaged_header }

    // Zeros pass for an empty roster, whose checksum is 0. But a real one has no pages after it.
    if size == 0 and not header.is_at_end() { fail Invalid.damaged_header }
    read_roster(names)
  } catch e {
    match e {
      Invalid(invalid) => fail invalid
      Fault(fault) => fail :bad_roster(fault)
      cursor.Error(_) => fail :damaged_header
    }
  }

  Trace { roster, file, pages_start: header.position() }
}

fn read_roster(names: [u8]) -> Roster {
  var roster = Roster.new(), input = cursor.new(names)
  while not input.is_at_end() {
    kind = Kind.all.get(input.u8()) else fail Invalid.damaged_header
    name = input.length_prefixed().utf8() else fail Fault.bad_name
    roster.add(kind, name)
  }

  roster
}

// Reads a trace's events in order. `at` is a position in `page`, which starts at `page_start`.
pub type Reader {
  file: [u8],
  pub readonly checker: Checker,
  page_start: Size,
  page: [u8] = [],
  at: Int = 0,
  tick: Tick = 0,
  pub readonly damaged_pages: Size = 0,
}
  where page_start + page.size <= file.size,
    0 <= at <= page.size,
    damaged_pages <= page_start + page.size

pub spec fn Reader.bytes_left(self) -> Int { @file.size - @page_start - @at }

// Whether every page has been read or skipped.
pub spec fn Reader.is_finished(self) -> Bool {
  @page_start + @page.size == @file.size and every byte in @page[@at..] { byte == padding }
}

pub fn Trace.reader(self) -> Reader {
  claim result.checker.admitted.is_empty() and result.checker.actor_count() == @roster.actors.size

  Reader { file: @file, checker: Checker.new(@roster), page_start: @pages_start }
}

// Returns the next event of an intact page, once a Checker has admitted it, or none at the end.
pub inline fn Reader.next(edit self) -> Event? fails Invalid {
  claim @checker.actor_count() == old @checker.actor_count()
  claim if succeeds {
    match result {
      some(event) =>
        @checker.admitted == old @checker.admitted + [event] and @bytes_left() < old @bytes_left()
      none => @checker.admitted == old @checker.admitted and @is_finished()
    }
  }

  // A 0 that has more after it isn't padding, but a malformed event.
  while @page[@at..].all(byte => byte == padding) {
    decreases @file.size - @page_start - @page.size

    if not @turn_page() { return none }
  }

  offset = @page_start + @at
  var at = @at
  event = read_event(@page, edit at, @tick) else fail :bad_event(offset)
  @checker.admit(event) catch fault { fail :faulty_event(offset, fault) }
  @at = at
  @tick = event.tick
  event
}

// Returns false if there's no further page. A damaged one is counted, and treated as already read.
fn Reader.turn_page(edit self) -> Bool {
  start = @page_start + @page.size
  if start == @file.size { return false }
  page = @file[start..].first_items(page_size)
  is_usable = is_intact(page)
  (@page_start, @page, @at) = (start, page, if is_usable { checksum_size } else { page.size })
  @tick = 0
  if not is_usable { @damaged_pages += 1 }
  true
}

fn is_intact(page: [u8]) -> Bool {
  page.size > checksum_size and page.load_le32(0) == crc.crc32(0, page[checksum_size..])
}

inline fn read_event(page: [u8], edit at: Int, previous_tick: Tick) -> Event? {
  tag = try Tag.all.get(Int(try page.get(at)) - 1)
  at += 1
  elapsed = try Tick.of(try leb128.read(page, edit at))
  tick = try previous_tick.checked_add(elapsed)
  actor = try ActorId.of(try leb128.read(page, edit at))
  serial = try Size.of(try leb128.read(page, edit at))
  change: Change = match tag {
    :run => :run(try u32.of(try leb128.read(page, edit at)))
    :preempt => :preempt
    :sleep => :sleep
    :wake => :wake(try ActorId.of(try leb128.read(page, edit at)))
    :alarm => :alarm
    :begin => :begin(try RequestId.of(try leb128.read(page, edit at)))
    :end => :end(try RequestId.of(try leb128.read(page, edit at)))
    :grant => :grant(try ActorId.of(try leb128.read(page, edit at)))
    :release => :release
    :stop => :stop
  }

  Event { tick, actor, serial, change }
}
