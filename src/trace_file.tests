// A thread "t" and a lock "l".
fn small_roster() -> Roster {
  var roster = Roster.new()
  roster.add(:thread, "t")
  roster.add(:lock, "l")
  roster
}

const header_size = 26

fn encode(all: [Event]) -> List<u8> {
  var writer = Writer.new(small_roster())
  for event in all { writer.add(event) }
  writer.finish()
}

// Returns the events, and the number of damaged pages.
fn decode(file: [u8]) -> (List<Event>, Int) {
  trace = open(file)
  var reader = trace.reader(), all = List<Event>()
  while reader.next() is some(event) { all.push(event) }
  (all, reader.damaged_pages)
}

// A trace with one page, which has these bytes and the right checksum.
fn with_page(contents: [u8]) -> List<u8> {
  var file = encode([])
  file.put_le32(crc.crc32(0, contents))
  file.extend(contents)
  file
}

fn three_pages_of_events() -> List<Event> {
  List.filled_by(1500, i => Event { tick: i * 200, actor: 0, serial: i, change: :alarm })
}

test "the format, worked by hand" {
  file = encode([
    Event { tick: 300, actor: 0, serial: 0, change: :wake(1) },
    Event { tick: 305, actor: 1, serial: 7, change: :release },
  ])

  expect file[..16] == concat(["BLOCKED", [1, 6, 0, 0, 0, 0, 0, 0, 0]])
  expect file[20..header_size] == [0, 1, 't', 1, 1, 'l']
  expect file == with_page([4, 0xac, 0x02, 0, 0, 1, 9, 5, 1, 7])
}

test "every kind of event reads back, with numbers of any size" (core: u32, id: RequestId) {
  changes: List<(ActorId, Change)> = [
    (0, :run(core)),
    (0, :preempt),
    (0, :sleep),
    (0, :wake(1)),
    (0, :alarm),
    (0, :begin(id)),
    (0, :end(id)),
    (1, :grant(0)),
    (1, :release),
  ]

  var all = List<Event>()
  for serial, (actor, change) in changes { all.push(Event { tick: id, actor, serial, change }) }
  all.push(Event { tick: Int.max_value(), actor: 0, serial: 1 << 56, change: :stop })
  expect decode(encode(all)) == (all, 0)
}

test "a damaged page costs only its own events" {
  all = three_pages_of_events()
  var file = encode(all)
  expect decode(file) == (all, 0)

  (first_page, _) = decode(file[..header_size + page_size])
  (two_pages, _) = decode(file[..header_size + 2 * page_size])
  expect 0 < first_page.size < two_pages.size < all.size

  file[header_size + page_size + each(0, 4, 2000, page_size - 1)] ^= 1
  expect decode(file) == (first_page + all[two_pages.size..], 1)
}

test "a page that's cut short is damaged" {
  file = encode(three_pages_of_events())
  (first_page, _) = decode(file[..header_size + page_size])
  expect decode(file[..header_size + page_size + each(1, 4, 5, page_size - 1)]) == (first_page, 1)
}

test "a damaged header is refused" {
  var file = encode([])
  expect decode(file[..each(0, 6)]) fails :not_a_trace
  for size in 7..header_size { expect decode(file[..size]) fails :damaged_header }
  file[each(8..header_size)] ^= 0x80
  expect decode(file) fails :damaged_header
  file[7] = 2
  expect decode(file) fails :unknown_version(2)
}

test "a recorder's mistake is refused, with its offset" {
  expect decode(with_page([11, 0, 0, 0])) fails :bad_event(30)
  expect decode(with_page([3, 0, 0, 0, 1, 0, 0, 1])) fails :bad_event(34)
  expect decode(with_page([3, 0, 2, 0])) fails :faulty_event(30, :undeclared)

  // The second event's tick is one more than the largest.
  largest = [u8(0xff); 8]
  expect decode(with_page(concat([[3], largest, [0x7f, 0, 0], [3, 1, 0, 1]]))) fails :bad_event(42)
}

test "a tag of 0 can't hide the events that follow it" {
  sleep = Event { tick: 0, actor: 0, serial: 0, change: :sleep }
  expect decode(with_page([3, 0, 0, 0, 0, 0, 0])) == ([sleep], 0)
  expect decode(with_page([3, 0, 0, 0, 0, 5, 0, 1, 10, 5, 0, 2])) fails :bad_event(34)
  expect decode(with_page([0, 0, 0, 1])) fails :bad_event(30)
}

test "any page is either read or refused" (contents: List<u8>) {
  _ = decode(with_page(contents)) catch e {
    expect e is :bad_event(_) | :faulty_event(_, _)
    return
  }
}
