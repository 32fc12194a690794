import ./samples { index_of }

test "requests are paired by id, however they interleave" {
  built = index_of("""
    thread a
    thread b
    1 a begin 9
    2 a begin 3
    2 b begin 5
    2 b end 5
    6 a end 9
    8 a end 3
    """)

  expect built.incomplete == []
  expect built.requests == [
    Request { id: 3, thread: 0, begin: 2, end: 8 },
    Request { id: 5, thread: 1, begin: 2, end: 2 },
    Request { id: 9, thread: 0, begin: 1, end: 6 },
  ]
}

test "a request's duration is never guessed" {
  built = index_of("""
    thread a
    thread b
    1 a end 1
    1 a begin 2
    2 a begin 3
    3 b end 3    # on another thread
    4 a end 4
    5 a begin 4  # after its end
    6 a begin 5
    7 a end 5
    8 a begin 5  # the id is used again
    9 a end 5
    """)

  expect built.requests == []
  expect built.incomplete
    == [(1, :no_begin), (2, :no_end), (3, :mismatched), (4, :mismatched), (5, :mismatched)]
}

// NOTES.md gives this as an exception to the rule on losses.
test "two uses of an id look like one request, if the end and the begin between them are lost" {
  built = index_of("thread a\n1 a begin 5\n9 a lost 2\n9 a end 5")
  expect built.requests == [Request { id: 5, thread: 0, begin: 1, end: 9 }]
}

test "losses are counted" {
  built = index_of("""
    thread a
    lock l
    device d
    1 a lost 3
    1 a sleep
    2 l lost 4
    2 l stop
    """)

  expect built.losses == Losses { events: 7, unstopped_actors: 2, damaged_pages: 0 }
}
