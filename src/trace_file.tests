import random
import ./samples { contents_of, file_of }

// A thread "t" and a lock "l".
fn small_roster() -> Roster {
  var roster = Roster.new()
  roster.add(:thread, "t")
  roster.add(:lock, "l")
  roster
}

const header_size = 26

fn encode(all: [Event]) -> List<u8> { file_of(small_roster(), all) }

// Returns the events, and the number of damaged pages.
fn decode(file: [u8]) -> (List<Event>, Int) {
  contents = contents_of(file)
  (contents.events, contents.damaged_pages)
}

// A trace with one page, which has these bytes and the right checksum.
fn with_page(contents: [u8]) -> List<u8> {
  var file = encode([])
  file.put_le32(crc.crc32(0, contents))
  file.extend(contents)
  file
}

fn three_pages_of_events() -> List<Event> {
  List.filled_by(1500, i => Event { tick: i * 200, actor: 0, serial: i, change: :alarm })
}

test "the format, worked by hand" {
  file = encode([
    Event { tick: 300, actor: 0, serial: 0, change: :wake(1) },
    Event { tick: 305, actor: 1, serial: 7, change: :release },
  ])

  expect file[..16] == concat(["BLOCKED", [1, 6, 0, 0, 0, 0, 0, 0, 0]])
  expect file[20..header_size] == [0, 1, 't', 1, 1, 'l']
  expect file == with_page([4, 0xac, 0x02, 0, 0, 1, 9, 5, 1, 7])
}

test "every kind of event reads back, with numbers of any size" (core: u32, id: RequestId) {
  changes: List<(ActorId, Change)> = [
    (0, :run(core)),
    (0, :preempt),
    (0, :sleep),
    (0, :wake(1)),
    (0, :alarm),
    (0, :begin(id)),
    (0, :end(id)),
    (1, :grant(0)),
    (1, :release),
  ]

  var all = List<Event>()
  for serial, (actor, change) in changes { all.push(Event { tick: id, actor, serial, change }) }
  all.push(Event { tick: Int.max_value(), actor: 0, serial: 1 << 56, change: :stop })
  expect decode(encode(all)) == (all, 0)
}

test "a damaged page costs only its own events" {
  all = three_pages_of_events()
  var file = encode(all)
  expect decode(file) == (all, 0)

  (first_page, _) = decode(file[..header_size + page_size])
  (two_pages, _) = decode(file[..header_size + 2 * page_size])
  expect 0 < first_page.size < two_pages.size < all.size

  file[header_size + page_size + each(0, 4, 2000, page_size - 1)] ^= 1
  expect decode(file) == (first_page + all[two_pages.size..], 1)
}

test "a page that's cut short is damaged" {
  file = encode(three_pages_of_events())
  (first_page, _) = decode(file[..header_size + page_size])
  expect decode(file[..header_size + page_size + each(1, 4, 5, page_size - 1)]) == (first_page, 1)
}

test "a damaged header is refused" {
  var file = encode([])
  expect decode(file[..each(0, 6)]) fails :not_a_trace
  for size in 7..header_size { expect decode(file[..size]) fails :damaged_header }
  file[each(8..header_size)] ^= 0x80
  expect decode(file) fails :damaged_header
  file[7] = 2
  expect decode(file) fails :unknown_version(2)
}

test "a header of zeros doesn't pass for an empty roster" {
  var file = encode(three_pages_of_events())
  file[8..20].fill(0)
  expect decode(file) fails :damaged_header
}

test "a header is refused, whichever run of its bytes is wiped" {
  whole = encode([Event { tick: 1, actor: 0, serial: 0, change: :alarm }])
  var file = copy whole
  from = each(0..header_size)
  file[from..each(from + 1..=header_size)].fill(each(0, 0xff))
  if file != whole {
    expect decode(file) fails :not_a_trace | :unknown_version(_) | :damaged_header
  }
}

test "a recorder's mistake is refused, with its offset" {
  expect decode(with_page([11, 0, 0, 0])) fails :bad_event(30)
  expect decode(with_page([3, 0, 0, 0, 1, 0, 0, 1])) fails :bad_event(34)
  expect decode(with_page([3, 0, 2, 0])) fails :faulty_event(30, :undeclared)

  // The second event's tick is one more than the largest.
  largest = [u8(0xff); 8]
  expect decode(with_page(concat([[3], largest, [0x7f, 0, 0], [3, 1, 0, 1]]))) fails :bad_event(42)
}

test "a tag of 0 can't hide the events that follow it" {
  sleep = Event { tick: 0, actor: 0, serial: 0, change: :sleep }
  expect decode(with_page([3, 0, 0, 0, 0, 0, 0])) == ([sleep], 0)
  expect decode(with_page([3, 0, 0, 0, 0, 5, 0, 1, 10, 5, 0, 2])) fails :bad_event(34)
  expect decode(with_page([0, 0, 0, 1])) fails :bad_event(30)
}

test "any page is either read or refused" (contents: List<u8>) {
  _ = decode(with_page(contents)) catch e {
    expect e is :bad_event(_) | :faulty_event(_, _)
    return
  }
}

test "events of every size read back, wherever the pages end" (seed: Int) {
  var rng = random.new(seed), all = List<Event>(), tick = 0, serial = 0
  for _ in 0..600 {
    tick += rng.below(1 << rng.below(53))
    serial += 1 + rng.below(1 << rng.below(46))
    id = Int.max_value() >> rng.below(63)
    all.push(Event {
      tick,
      actor: 0,
      serial,
      change: if rng.chance(0.5) { :begin(id) } else { :sleep },
    })
  }

  file = encode(all)
  expect file.size > header_size + page_size
  expect decode(file) == (all, 0)
}

// Each number is taken modulo the size of the file, or the number of its full pages.
type Damage =
  | flip(u16, u8)
  | erase(u16, u16)
  | insert(u16, u8)
  | remove(u16)
  | cut(u16)
  | repeat_page(u8)

fn damaged(take file: List<u8>, damage: Damage) -> List<u8> {
  size = file.size
  match damage {
    :flip(at, bit) => file[at % size] ^= 1 << (bit % 8)
    :erase(at, count) => for i in (at % size)..min(at % size + count, size) { file[i] = 0 }
    :insert(at, byte) => file.insert(at % size, byte)
    :remove(at) => _ = file.remove(at % size)
    :cut(at) => file.truncate(at % size)
    :repeat_page(number) => {
      start = header_size + Int(number) % 2 * page_size
      return file[..start + page_size] + file[start..]
    }
  }

  file
}

// The claims on lost events rely on this: damage takes events away, and never makes one up.
test "a damaged trace is refused, or loses whole events and says so" (damage: Damage) {
  all = three_pages_of_events()
  file = damaged(encode(all), damage)
  (found, damaged_pages) = decode(file) catch e {
    expect if damage is :repeat_page(_) {
      e is :faulty_event(_, :time_reversed)
    } else {
      file.first_items(header_size) != encode([])
    }

    return
  }

  expect found.all(event => all.get(event.serial) == event)

  // A cut between two pages damages neither. It shows later, as a recording that has no stop.
  is_cut_cleanly = damage is :cut(_) and (file.size - header_size) % page_size == 0
  expect (damaged_pages == 0) == (file == encode(all) or is_cut_cleanly)
  expect (found == all) == (file == encode(all))
}
