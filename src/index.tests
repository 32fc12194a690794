import ./samples { index_of }

test "losses are counted" {
  built = index_of("""
    thread a
    lock l
    device d
    1 a lost 3
    1 a sleep
    2 l lost 4
    2 l stop
    """)

  expect built.losses == Losses { events: 7, unstopped_actors: 2, damaged_pages: 0 }
}
