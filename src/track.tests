type EarlyTick = Int where 0 <= it < 20

test "a track has the values that were set last, each for as long as it lasts" (
  changes: List<(EarlyTick, Bool)>,
  since: EarlyTick,
) {
  var track = Track.new(false), values = List.filled(20, false)
  for (start, value) in changes {
    track.set_from(start, value)
    for tick in start..20 { values[tick] = value }
  }

  for tick, value in values {
    end = values[tick..].find(not value).map(ticks => tick + ticks) else Int.max_value()
    expect track.stretch_at(tick) == (value, end)
    if tick >= since { expect track.since(since).stretch_at(tick) == (value, end) }
  }
}
