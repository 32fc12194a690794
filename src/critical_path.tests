import ./index { Scope }
import ./model {
  lock_ids, model_blame_by_tick, random_core_events, random_disk_events, random_events,
  random_roster, with_losses,
}
import ./samples { Blame, blame_by_tick, index_of, index_of_events }

// The path of the trace's first request, with a line such as "0-5 a>b running" for each piece.
fn path_of(text: Str) -> List<Text> {
  built = index_of(text)
  var walker = Walker.new(built)
  path = walker.walk(built, built.requests[0])
  path.pieces.map(piece => {
    names = path.chain(built, piece).map(actor => built.actors[actor].name)
    state = match piece.state {
      :serving(owner) => "serving {built.actors[owner].name}"
      else => "{piece.state}".trim_prefix(":")
    }

    "{piece.from}-{piece.to} {names.join(">")} {state}"
  })
}

test "a worker is blamed only while it's awaited, and a bystander never" {
  expect path_of("""
    thread a
    thread worker
    thread bystander
    device disk
    0 a run 0
    0 worker run 1
    0 bystander run 2
    5 a begin 1
    10 a sleep
    15 disk grant bystander
    20 worker sleep
    30 disk grant worker
    40 disk release
    42 worker wake disk
    45 worker run 1
    50 a wake worker
    55 a run 0
    60 a end 1
    99 stop
    """)
    == [
      "5-10 a running",
      "10-20 a>worker running",
      "20-30 a>worker>disk serving bystander",
      "30-40 a>worker>disk serving worker",
      "40-42 a>worker>disk idle",
      "42-45 a>worker waiting_for_core",
      "45-50 a>worker running",
      "50-55 a waiting_for_core",
      "55-60 a running",
    ]
}

test "a thread that jumps a lock's queue isn't blamed for what it did before" {
  expect path_of("""
    thread a
    thread first
    thread jumper
    lock l
    0 a run 0
    0 first run 1
    0 jumper run 2
    0 l grant first
    0 a begin 1
    10 a sleep
    20 first sleep
    30 first alarm
    30 first run 1
    35 jumper sleep
    40 l grant jumper
    40 jumper wake l
    40 jumper run 2
    50 l grant a
    50 a wake l
    50 a run 0
    50 a end 1
    99 stop
    """)
    == [
      "0-10 a running",
      "10-20 a>l>first running",
      "20-30 a>l>first on_timer",
      "30-40 a>l>first running",
      "40-50 a>l>jumper running",
    ]
}

test "a gap in the waker's events is unknown, and the rest is still explained" {
  expect path_of("""
    thread a
    thread worker
    0 a begin 1
    0 worker run 1
    10 a sleep
    20 worker preempt
    40 worker lost 2
    40 worker run 1
    50 a wake worker
    50 a run 0
    50 a end 1
    99 stop
    """)
    == [
      "0-10 a running",
      "10-20 a>worker running",
      "20-40 a>worker unknown",
      "40-50 a>worker running",
    ]
}

test "a lock or a device that's released with no grant on record wasn't free until then" {
  expect path_of("""
    thread a
    {each("lock", "device")} r
    {each("# The recording began after the grant.", "0 r grant a\n0 r release")}
    0 a begin 1
    0 a sleep
    50 r release
    50 a wake r
    50 a run 0
    50 a end 1
    99 stop
    """)
    == ["0-50 a>r unknown"]
}

test "a sleep's turns count even if they're outside the ticks for which it's awaited" {
  expect path_of("""
    thread a
    thread b
    thread backup
    lock l
    device disk
    0 disk grant b
    5 disk grant backup
    10 l grant b
    10 a begin 1
    10 a sleep
    20 b wake disk
    20 b run 1
    20 b sleep
    22 disk grant b
    24 disk grant backup
    30 l grant a
    30 a wake l
    30 a run 0
    30 a end 1
    40 disk grant b
    50 b wake disk
    99 stop
    """)
    == [
      "10-20 a>l>b>disk unknown",
      "20-22 a>l>b>disk serving backup",
      "22-24 a>l>b>disk serving b",
      "24-30 a>l>b>disk serving backup",
    ]
}

test "sleeps that touch each have their own last turn, and pieces that read the same are one" {
  expect path_of("""
    thread a
    thread backup
    device disk
    0 a begin 1
    0 a sleep
    0 disk grant a  # A turn of no ticks doesn't count.
    0 disk grant backup
    10 a wake disk
    10 a run 0
    10 a sleep
    20 disk grant a
    30 disk grant backup
    40 disk grant backup
    50 a wake disk
    50 a run 0
    50 a sleep
    60 disk lost 1
    60 disk grant backup
    70 a wake disk
    70 a run 0
    70 a sleep
    80 a wake disk
    80 a run 0
    80 a end 1
    99 stop
    """)
    == [
      "0-20 a>disk serving backup",
      "20-30 a>disk serving a",
      "30-70 a>disk unknown",
      "70-80 a>disk serving backup",
    ]
}

test "waits that form a circle are unknown" {
  expect path_of("""
    thread a
    thread b
    0 a begin 1
    0 a sleep
    9 a wake b
    9 b wake a
    9 a run 0
    9 a end 1
    """)
    == ["0-9 a>b unknown"]
}

test "a request of no ticks has no pieces, and the longest possible has one" {
  expect path_of("thread a\n0 a begin 1\n0 a end 1") == []
  expect path_of("thread a\n0 a begin 1\n9223372036854775807 a end 1")
    == ["0-9223372036854775807 a running"]
}

test "every tick's blame matches a plain model" (seed: Int) {
  all = with_losses(each(random_events(seed), random_disk_events(seed)), seed, each(0, 10))
  built = index_of_events(random_roster(), all)
  var walker = Walker.new(built)
  for request in built.requests {
    path = walker.walk(built, request)
    expect blame_by_tick(built, path) == model_blame_by_tick(all, request)
    for piece in path.pieces {
      waiters = path.chain(built, piece).reversed()[1..].filter(actor => lock_ids.has(actor))
      expect piece.link.lock == waiters.first()
    }
  }
}

test "losing events only ever turns blame into unknown" (seed: Int) {
  all = each(random_events(seed), random_disk_events(seed))
  whole = index_of_events(random_roster(), all)
  lossy = index_of_events(random_roster(), with_losses(all, seed, each(3, 30)))
  var walker = Walker.new(whole)
  for request in lossy.requests {
    expect whole.requests.has(request)
    truth = blame_by_tick(whole, walker.walk(whole, request))
    for i, blame in blame_by_tick(lossy, walker.walk(lossy, request)) {
      if blame.state is :unknown {
        expect blame.chain == truth[i].chain.first_items(blame.chain.size)
      } else {
        expect blame == truth[i]
      }
    }
  }
}

test "unfinished requests are blamed like any other, and change no finished one's path" (
  seed: Int,
) {
  all = with_losses(random_core_events(seed), seed, each(0, 3))
  core_holders = each(false, true)
  plain = index_of_events(random_roster(), all, Scope { core_holders })
  scope = Scope { core_holders, unfinished: true }
  built = index_of_events(random_roster(), all, scope)
  for request in plain.requests {
    (path, plain_path) = (path_for(built, request), path_for(plain, request))
    expect blame_by_tick(built, path) == blame_by_tick(plain, plain_path)
    expect path.pieces.map(piece => piece.from) == plain_path.pieces.map(piece => piece.from)
  }

  for request in built.requests.filter(request => request.is_unfinished) {
    expect blame_by_tick(built, path_for(built, request))
      == model_blame_by_tick(all, request, scope)
  }
}

// The ticks of each piece that isn't a wait for a core.
fn other_pieces(path: CriticalPath) -> List<(Tick, Tick)> {
  path.pieces
    .filter(piece => piece.state is not :waiting_for_core)
    .map(piece => (piece.from, piece.to))
}

test "with core holders, every tick matches a plain model, and only waits for a core are divided" (
  seed: Int,
) {
  all = with_losses(random_core_events(seed), seed, each(0, 10))
  plain = index_of_events(random_roster(), all)
  built = index_of_events(random_roster(), all, Scope { core_holders: true })
  expect built.requests == plain.requests
  var walker = Walker.new(built)
  for request in built.requests {
    (path, plain_path) = (walker.walk(built, request), walker.walk(plain, request))
    blames = blame_by_tick(built, path)
    expect blames == model_blame_by_tick(all, request, Scope { core_holders: true })
    expect blames.map(blame => Blame { ..blame, core_wait: none })
      == blame_by_tick(plain, plain_path)
    expect other_pieces(path) == other_pieces(plain_path)
  }
}
