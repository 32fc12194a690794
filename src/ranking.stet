// Ranks the causes that slow requests have in common.
//
// Each slow request has one vote, which it splits among its causes by the ticks that they took. If
// causes were ranked by their ticks, one freak delay could outweigh hundreds of slow requests. If
// by how many requests they touched, a cause that takes a tick of each would come first.

part proofs/ranking

import parallel
import ./causes { Cause, Groups, is_tally_for, ticks_due_to }
import ./critical_path { Walker }
import ./events { Tick }
import ./index { Index }
import ./requests { Request }

// A vote has this many parts.
pub const whole_vote = 1_000_000_000

// Batches are counted in parallel. Each has a total for every cause, so their number is limited.
const min_batch_size = 256
const max_batches = 16

pub type Percent = Int where 1 <= it <= 100

// Which requests count as slow.
pub type Slowness = slowest(Percent) | at_least(Tick)

pub data Standing {
  cause: Cause,
  votes: Int,  // In parts of a vote.
  ticks: i128,
  requests: Int,  // How many it delayed at all.
  worst_ticks: Int,
  worst_request: Int,  // The one that it delayed most. On a tie, the one with the lowest id.
}

pub data Ranking {
  threshold: Tick,  // Every slow request took at least this long.
  slow: List<Request>,  // Those that are ranked, in order of id.
  tied: Int,  // How many others took that long, but are beyond the share that was asked for.
  standings: List<Standing>,  // The most votes first.
}

pub spec fn at_least(requests: [Request], ticks: Int) -> [Request] {
  requests.filter(request => request.end - request.begin >= ticks)
}

// Whether these are the requests that were asked for. A share is rounded up, unless too few
// requests took any time. It has the slowest, and of those that tie, the ones with the lowest ids.
pub spec fn are_slow_ones(slow: [Request], requests: [Request], slowness: Slowness) -> Bool {
  match slowness {
    :at_least(ticks) => slow == at_least(requests, max(ticks, 1))
    :slowest(percent) => slow.size
        == min((requests.size * percent).ceil_div(100), at_least(requests, 1).size)
      and (every ranked in slow { requests.has(ranked) })
      and (every j, later in slow {
        every i in 0..j { slow[i].id < later.id }
      })
      and every ranked in slow {
        every other in requests { slow.has(other) or comes_before(ranked, other) }
      }
  }
}

pub spec fn comes_before(one: Request, other: Request) -> Bool {
  one.duration() > other.duration() or (one.duration() == other.duration() and one.id < other.id)
}

pub spec fn total_duration(requests: [Request]) -> Int {
  requests.sum(request => request.end - request.begin)
}

// The parts of a request's vote that go to a cause.
pub spec fn votes_for(cause: Cause, index: Index, request: Request) -> Int {
  if request.begin == request.end { return 0 }
  whole_vote * ticks_due_to(cause, index, request) / (request.end - request.begin)
}

// Whether each of a standing's figures is the one that these requests' events give.
pub spec fn is_earned(standing: Standing, index: Index, slow: [Request]) -> Bool {
  cause = standing.cause
  standing.ticks == slow.sum(request => ticks_due_to(cause, index, request))
    and standing.votes == slow.sum(request => votes_for(cause, index, request))
    and standing.requests == slow.count(request => ticks_due_to(cause, index, request) > 0)
    and standing.requests > 0
    and (every request in slow { ticks_due_to(cause, index, request) <= standing.worst_ticks })
    and slow.first_where(request => ticks_due_to(cause, index, request) == standing.worst_ticks)?.id
      == standing.worst_request
}

pub fn rank(index: Index, slowness: Slowness) -> Ranking {
  claim are_slow_ones(result.slow, index.requests, slowness)
  claim every request in result.slow { request.duration() >= result.threshold >= 1 }
  claim result.slow.size + result.tied == at_least(index.requests, result.threshold).size

  claim match slowness {
    :at_least(ticks) => result.threshold == max(ticks, 1)
    // The threshold takes in that share of the requests, unless only those of no ticks are left,
    // and a higher one wouldn't.
    :slowest(percent) => (result.threshold == 1
        or 100 * result.slow.size >= percent * index.requests.size)
      and (index.requests.is_empty()
        or 100 * at_least(index.requests, result.threshold + 1).size
          < percent * index.requests.size)
  }

  // Every tick of every slow request is counted once, for its own cause.
  claim result.standings.sum(standing => standing.ticks) == total_duration(result.slow)
  claim every standing in result.standings { is_earned(standing, index, result.slow) }
  claim every cause: Cause {
    result.standings.any(standing => standing.cause == cause)
      or every request in result.slow { ticks_due_to(cause, index, request) == 0 }
  }

  claim every j, lower in result.standings {
    every higher in result.standings[..j] {
      higher.cause != lower.cause and higher.votes >= lower.votes
    }
  }

  // A request that took no time has no causes, so it's never slow.
  threshold = max(threshold_for(index.requests, slowness), 1)
  (slow, tied) = choose_slow(index.requests, slowness, threshold)

  groups = Groups.new(index.actors)
  batch_size = max(slow.size.ceil_div(max_batches), min_batch_size)
  batches = parallel.filled_by(slow.size.ceil_div(batch_size), batch => {
    count_votes(index, groups, slow[batch * batch_size..].first_items(batch_size))
  })

  var totals = Map<Cause, Standing>()
  for done, batch in batches {
    invariant are_totals(totals, index, slow[..min(done * batch_size, slow.size)])

    spec counted = slow[..done * batch_size]
    spec more = slow[done * batch_size..min((done + 1) * batch_size, slow.size)]
    prove are_totals(batch, index, more)
    add_batch(edit totals, batch)
    prove every cause: Cause {
      score_of(cause, index, counted + more)
        == plus(score_of(cause, index, counted), score_of(cause, index, more))
    } by {
      scores_add_up(cause, index, counted, more)
    }

    prove counted + more == slow[..min((done + 1) * batch_size, slow.size)]
  }

  proof totals_are_earned(totals, index, slow)

  // The sort is stable, so causes that tie stay in order of first appearance.
  standings = totals.values().sorted_by(standing => -standing.votes)
  Ranking { threshold, slow, tied, standings }
}

fn threshold_for(requests: [Request], slowness: Slowness) -> Tick {
  claim never panics
  claim match slowness {
    :at_least(ticks) => result == ticks
    :slowest(_) if requests.is_empty() => result == 0
    :slowest(percent) => 100 * at_least(requests, result + 1).size
      < percent * requests.size
      <= 100 * at_least(requests, result).size
  }

  match slowness {
    :at_least(ticks) => ticks
    :slowest(_) if requests.is_empty() => 0
    :slowest(percent) => {
      var durations = requests.map(request => request.duration())
      durations.sort_by_int(duration => duration)
      position = durations.size - share_of(durations.size, percent)
      proof sorted_position_counts(requests, durations, position)
      durations[position]
    }
  }
}

fn share_of(count: Size, percent: Percent) -> Int { (count * percent).ceil_div(100) }

// Returns the slow requests, and how many more reach the threshold but don't fit in the share.
fn choose_slow(requests: [Request], slowness: Slowness, threshold: Tick) -> (List<Request>, Int) {
  proved require every j, later in requests {
    every i in 0..j { requests[i].id < later.id }
  }

  proved require match slowness {
    :at_least(ticks) => threshold == max(ticks, 1)
    :slowest(percent) => threshold >= 1
      and at_least(requests, threshold + 1).size <= share_of(requests.size, percent)
      and (threshold == 1 or share_of(requests.size, percent) <= at_least(requests, threshold).size)
  }

  claim never panics
  claim are_slow_ones(result.0, requests, slowness)
  claim every request in result.0 { requests.has(request) and request.duration() >= threshold }
  claim result.0.size + result.1 == at_least(requests, threshold).size

  wanted = if slowness is :slowest(percent) {
    share_of(requests.size, percent)
  } else {
    requests.size
  }

  var room = wanted - requests.count(request => request.duration() > threshold)
  var slow = List<Request>(), tied = 0
  for done, request in requests {
    invariant slow.size + tied == at_least(requests[..done], threshold).size
    invariant room >= 0 and (tied == 0 or room == 0) and tied >= 0
    invariant slow.size + room + at_least(requests, threshold + 1).size
      == wanted + at_least(requests[..done], threshold + 1).size
    invariant tied > 0 or slow == at_least(requests[..done], threshold)
    invariant every ranked in slow {
      requests[..done].has(ranked) and ranked.duration() >= threshold
    }

    invariant every j, later in slow {
      every i in 0..j { slow[i].id < later.id }
    }

    invariant every other in requests[..done] {
      slow.has(other)
        or other.duration() < threshold
        or (other.duration() == threshold
          and tied > 0
          and every ranked in slow { comes_before(ranked, other) })
    }

    if request.duration() > threshold {
      slow.push(request)
    } else if request.duration() == threshold and room > 0 {
      slow.push(request)
      room -= 1
    } else if request.duration() == threshold {
      tied += 1
    }
  }

  (slow, tied)
}

fn count_votes(index: Index, groups: Groups, requests: [Request]) -> Map<Cause, Standing> {
  proved require groups.actors == index.actors
  proved require every request in requests { index.requests.has(request) }

  claim never panics except [add_standing]  // Its votes would overflow at 9 billion requests.
  claim terminates
  claim are_totals(result, index, requests)

  var walker = Walker.new(index), totals = Map<Cause, Standing>()
  for done, request in requests {
    invariant walker.suits(index) and are_totals(totals, index, requests[..done])

    tally = groups.tally(walker.walk(index, request))
    prove is_tally_for(tally, index, request)
    add_request(edit totals, request, tally)
    prove requests[..done + 1][..done] == requests[..done]
  }

  totals
}

fn add_request(edit totals: Map<Cause, Standing>, request: Request, tally: Map<Cause, Int>) {
  proved require are_sound(totals)
    and every _, ticks in tally { 0 < ticks <= request.end - request.begin }

  claim are_sound(totals) and total_ticks(totals) == total_ticks(old totals) + tally.values().sum()
  claim every cause: Cause {
    score_in(totals, cause)
      == plus(score_in(old totals, cause), score_for(request, tally.get(cause) else 0))
  }

  for cause, ticks in tally {
    invariant every other: Cause {
      score_in(totals, other)
        == if _rest.has(other) {
          score_in(old totals, other)
        } else {
          plus(score_in(old totals, other), score_for(request, tally.get(other) else 0))
        }
    }

    votes = whole_vote.mul_div(ticks, request.duration(), :floor)
      else panic("a cause takes no longer than its request")
    add_standing(edit totals, Standing {
      cause,
      votes,
      ticks,
      requests: 1,
      worst_ticks: ticks,
      worst_request: request.id,
    })
  }
}

fn add_batch(edit totals: Map<Cause, Standing>, batch: Map<Cause, Standing>) {
  proved require are_sound(totals) and are_sound(batch)

  claim are_sound(totals) and total_ticks(totals) == total_ticks(old totals) + total_ticks(batch)
  claim every cause: Cause {
    score_in(totals, cause) == plus(score_in(old totals, cause), score_in(batch, cause))
  }

  for _, standing in batch {
    invariant every cause: Cause {
      score_in(totals, cause)
        == if _rest.has(cause) {
          score_in(old totals, cause)
        } else {
          plus(score_in(old totals, cause), score_in(batch, cause))
        }
    }

    add_standing(edit totals, standing)
  }
}

// Requests have to be added in order of id.
fn add_standing(edit totals: Map<Cause, Standing>, more: Standing) {
  proved require are_sound(totals) and more.worst_ticks > 0

  claim are_sound(totals) and total_ticks(totals) == total_ticks(old totals) + more.ticks
  claim score_in(totals, more.cause) == plus(score_in(old totals, more.cause), as_score(more))
  claim every cause: Cause {
    cause == more.cause or score_in(totals, cause) == score_in(old totals, cause)
  }

  edit total = totals.get(more.cause) else {
    totals[more.cause] = more
    return
  }

  total.votes += more.votes
  total.ticks += more.ticks
  total.requests += more.requests
  if more.worst_ticks > total.worst_ticks {
    total.worst_ticks = more.worst_ticks
    total.worst_request = more.worst_request
  }
}
