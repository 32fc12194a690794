import ./critical_path { Walker }
import ./samples { index_of }

test "a group has one kind, and one name before the slash" {
  groups = Groups.new([
    Actor { kind: :thread, name: "pool/1" },
    Actor { kind: :lock, name: "pool/2" },
    Actor { kind: :thread, name: "pooled" },
    Actor { kind: :thread, name: "pool/3/a" },
    Actor { kind: :thread, name: "pool" },
  ])

  expect groups.firsts == [0, 1, 2, 0, 0]
}

test "a pool's members add up to one cause, apart from the request's own thread" {
  built = index_of("""
    thread pool/0
    thread pool/1
    thread pool/2
    lock l
    device disk
    0 pool/0 begin 1
    0 pool/1 run 1
    0 pool/2 run 2
    0 l grant pool/1
    1 pool/0 sleep
    3 l grant pool/2
    7 pool/0 wake l
    7 pool/0 run 0
    7 pool/0 sleep
    15 pool/0 wake pool/2
    15 pool/0 run 0
    15 pool/0 sleep
    15 disk grant pool/2
    20 disk grant pool/1
    31 pool/0 wake disk
    63 pool/0 lost 1
    63 pool/0 end 1
    63 stop
    """)

  var walker = Walker.new(built)
  expect Groups.new(built.actors).tally(walker.walk(built, built.requests[0]))
    == Map<Cause, Int>.of_pairs([
      (:own(:running), 1),
      (:other(0, :running, 3), 6),
      (:other(0, :running, none), 8),
      (:other(4, :serving(0), none), 16),
      (:unknown, 32),
    ])
}
