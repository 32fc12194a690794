// Ranks the causes that slow requests have in common.
//
// Each slow request has one vote, which it splits among its causes by the ticks that they took. If
// causes were ranked by their ticks, one freak delay could outweigh hundreds of slow requests. If
// by how many requests they touched, a cause that takes a tick of each would come first.

import parallel
import ./causes { Cause, Groups }
import ./critical_path { Walker }
import ./events { Tick }
import ./index { Index, Request }

// A vote has this many parts.
pub const whole_vote = 1_000_000_000

const requests_per_batch = 256

pub type Percent = Int where 1 <= it <= 100

// Which requests count as slow.
pub type Slowness = slowest(Percent) | at_least(Tick)

pub data Standing {
  cause: Cause,
  votes: Int,  // In parts of a vote.
  ticks: i128,
  requests: Int,  // How many it delayed at all.
  worst_ticks: Int,
  worst_request: Int,  // The one that it delayed most. On a tie, the one with the lowest id.
}

pub data Ranking {
  threshold: Tick,  // A request is slow if it took at least this long.
  slow_requests: Int,
  standings: List<Standing>,  // The most votes first.
}

pub fn rank(index: Index, slowness: Slowness) -> Ranking {
  // A request that took no time has no causes, so it's never slow.
  threshold = max(threshold_for(index.requests, slowness), 1)
  slow = index.requests.filter(request => request.duration() >= threshold)

  groups = Groups.new(index.actors)
  batches = parallel.filled_by(slow.size.ceil_div(requests_per_batch), batch => {
    count_votes(index, groups, slow[batch * requests_per_batch..].first_items(requests_per_batch))
  })

  var totals = Map<Cause, Standing>()
  for batch in batches {
    for _, standing in batch { add_standing(edit totals, standing) }
  }

  // The sort is stable, so causes that tie stay in order of first appearance.
  standings = totals.values().sorted_by(standing => -standing.votes)
  Ranking { threshold, slow_requests: slow.size, standings }
}

fn threshold_for(requests: [Request], slowness: Slowness) -> Tick {
  match slowness {
    :at_least(ticks) => ticks
    :slowest(_) if requests.is_empty() => 0
    :slowest(percent) => {
      var durations = requests.map(request => request.duration())
      durations.sort_by_int(duration => duration)
      durations[durations.size - (durations.size * percent).ceil_div(100)]
    }
  }
}

fn count_votes(index: Index, groups: Groups, requests: [Request]) -> Map<Cause, Standing> {
  proved require every request in requests { index.requests.has(request) }

  var walker = Walker.new(index), totals = Map<Cause, Standing>()
  for request in requests {
    invariant walker.suits(index)

    for cause, ticks in groups.tally(walker.walk(index, request)) {
      votes = whole_vote.mul_div(ticks, request.duration(), :floor)
        else panic("a cause takes no longer than its request")
      add_standing(edit totals, Standing {
        cause,
        votes,
        ticks,
        requests: 1,
        worst_ticks: ticks,
        worst_request: request.id,
      })
    }
  }

  totals
}

// Requests have to be added in order of id.
fn add_standing(edit totals: Map<Cause, Standing>, more: Standing) {
  edit total = totals.get(more.cause) else {
    totals[more.cause] = more
    return
  }

  total.votes += more.votes
  total.ticks += more.ticks
  total.requests += more.requests
  if more.worst_ticks > total.worst_ticks {
    total.worst_ticks = more.worst_ticks
    total.worst_request = more.worst_request
  }
}
