// Chooses which requests are slow enough to be ranked.

import ./events { Tick }
import ./requests { Request, have_rising_ids }

// A request that took no time has no causes, so it's never slow.
const min_threshold = 1

pub type Percent = Int where 1 <= it <= 100

// Which requests count as slow.
pub type Slowness = slowest(Percent) | at_least(Tick)

pub data SlowRequests {
  requests: List<Request>,  // In order of id.
  threshold: Tick,          // Each of them took at least this long.
  tied: Int,                // How many others took that long, but didn't fit in the share.
}

// Whether the requests, and both of the figures that are printed about them, are right.
pub spec fn SlowRequests.is_choice_for(self, all: [Request], slowness: Slowness) -> Bool {
  are_slow_ones(@requests, all, slowness)
    and is_threshold_of(@threshold, @requests, all, slowness)
    and @requests.size + @tied == at_least(all, @threshold).size
}

pub spec fn at_least(requests: [Request], ticks: Int) -> [Request] {
  requests.filter(request => request.end - request.begin >= ticks)
}

// Whether these are the requests that were asked for. A share is rounded up, unless too few
// requests took any time. It has the slowest, and of those that tie, the ones with the lowest ids.
pub spec fn are_slow_ones(slow: [Request], requests: [Request], slowness: Slowness) -> Bool {
  match slowness {
    :at_least(ticks) => slow == at_least(requests, max(ticks, 1))
    :slowest(percent) => slow.size
        == min((requests.size * percent).ceil_div(100), at_least(requests, 1).size)
      and (every ranked in slow { requests.has(ranked) })
      and have_rising_ids(slow)
      and every ranked in slow {
        every other in requests { slow.has(other) or comes_before(ranked, other) }
      }
  }
}

pub spec fn comes_before(one: Request, other: Request) -> Bool {
  one.duration() > other.duration() or (one.duration() == other.duration() and one.id < other.id)
}

// `are_slow_ones` says which requests are ranked, and this says how long they're said to have
// taken. For a share, that's the time of the quickest of them, or 1 if too few took any time.
pub spec fn is_threshold_of(
  threshold: Int,
  slow: [Request],
  all: [Request],
  slowness: Slowness,
) -> Bool {
  (every request in slow { request.duration() >= threshold >= 1 }) and match slowness {
    :at_least(ticks) => threshold == max(ticks, 1)
    :slowest(percent) if slow.is_empty() or 100 * slow.size < percent * all.size => threshold == 1
    :slowest(_) => any request in slow { request.duration() == threshold }
  }
}

pub fn choose(all: [Request], slowness: Slowness) -> SlowRequests {
  proved require have_rising_ids(all)

  claim never panics
  claim result.is_choice_for(all, slowness)

  match slowness {
    :at_least(ticks) => {
      threshold = max(ticks, min_threshold)
      requests = all.filter(request => request.duration() >= threshold)
      SlowRequests { requests, threshold, tied: 0 }
    }
    :slowest(percent) => slowest_share(all, percent)
  }
}

// Takes each request that's above the cut, and as many of those at the cut as there's room for.
fn slowest_share(requests: [Request], percent: Percent) -> SlowRequests {
  proved require have_rising_ids(requests)

  claim never panics
  claim result.is_choice_for(requests, :slowest(percent))

  if requests.is_empty() {
    return SlowRequests { requests: [], threshold: min_threshold, tied: 0 }
  }

  wanted = (requests.size * percent).ceil_div(100)
  threshold = max(nth_longest_duration(requests, wanted), min_threshold)
  var room = wanted - requests.count(request => request.duration() > threshold)
  var slow = List<Request>(), tied = 0
  for done, request in requests {
    invariant slow.size + tied == at_least(requests[..done], threshold).size
    invariant room >= 0 and (tied == 0 or room == 0) and tied >= 0
    invariant slow.size + room + at_least(requests, threshold + 1).size
      == wanted + at_least(requests[..done], threshold + 1).size
    invariant every ranked in slow {
      requests[..done].has(ranked) and ranked.duration() >= threshold
    }

    invariant have_rising_ids(slow)
    invariant slow.size == at_least(requests[..done], threshold + 1).size
      or any ranked in slow { ranked.duration() == threshold }

    invariant every other in requests[..done] {
      slow.has(other)
        or other.duration() < threshold
        or (other.duration() == threshold
          and tied > 0
          and every ranked in slow { comes_before(ranked, other) })
    }

    if request.duration() > threshold {
      slow.push(request)
    } else if request.duration() == threshold and room > 0 {
      slow.push(request)
      room -= 1
    } else if request.duration() == threshold {
      tied += 1
    }
  }

  SlowRequests { requests: slow, threshold, tied }
}

fn nth_longest_duration(requests: [Request], n: Int) -> Tick {
  proved require 1 <= n <= requests.size

  claim never panics
  claim at_least(requests, result + 1).size < n <= at_least(requests, result).size

  var durations = requests.map(request => request.duration())
  durations.sort_by_int(duration => duration)
  position = durations.size - n
  proof sorted_position_counts(requests, durations, position)
  durations[position]
}

proof fn sorted_position_counts(requests: [Request], durations: [Tick], position: Int) {
  require is_permutation(durations, requests.map(request => request.duration()))
  require durations.sorted((a, b) => a < b) and 0 <= position < durations.size

  spec threshold = durations[position]
  claim at_least(requests, threshold + 1).size
    < durations.size - position
    <= at_least(requests, threshold).size

  prove durations[position..].count(ticks => ticks >= threshold) == durations.size - position
  prove durations[..position + 1].count(ticks => ticks >= threshold + 1) == 0
  prove durations.count(ticks => ticks >= threshold) >= durations.size - position
  prove durations.count(ticks => ticks >= threshold + 1) < durations.size - position
}
