// Ranks the causes that slow requests have in common.
//
// Each slow request has one vote, which it splits among its causes by the ticks that they took. If
// causes were ranked by their ticks, one freak delay could outweigh hundreds of slow requests. If
// by how many requests they touched, a cause that takes a tick of each would come first.

part proofs/ranking

import parallel
import ./causes { Cause, Groups, is_tally_for, ticks_due_to }
import ./critical_path { Walker }
import ./index { Index }
import ./requests { Request }
import ./slow_requests { SlowRequests, Slowness }

// A vote has this many parts.
pub const whole_vote = 1_000_000_000

// Batches are counted in parallel. Each has a total for every cause, so their number is limited.
const min_batch_size = 256
const max_batches = 16

pub data Standing {
  cause: Cause,
  votes: Int,  // In parts of a vote.
  ticks: i128,
  requests: Int,  // How many it delayed at all.
  worst_ticks: Int,
  worst_request: Int,  // The one that it delayed most. On a tie, the one with the lowest id.
}

pub data Ranking {
  slow: SlowRequests,
  standings: List<Standing>,  // The most votes first.
}

pub spec fn total_duration(requests: [Request]) -> Int {
  requests.sum(request => request.end - request.begin)
}

// The parts of a request's vote that go to a cause.
pub spec fn votes_for(cause: Cause, index: Index, request: Request) -> Int {
  if request.begin == request.end { return 0 }
  whole_vote * ticks_due_to(cause, index, request) / (request.end - request.begin)
}

// Whether each of a standing's figures is the one that these requests' events give.
pub spec fn is_earned(standing: Standing, index: Index, slow: [Request]) -> Bool {
  cause = standing.cause
  standing.ticks == slow.sum(request => ticks_due_to(cause, index, request))
    and standing.votes == slow.sum(request => votes_for(cause, index, request))
    and standing.requests == slow.count(request => ticks_due_to(cause, index, request) > 0)
    and standing.requests > 0
    and (every request in slow { ticks_due_to(cause, index, request) <= standing.worst_ticks })
    and slow.first_where(request => ticks_due_to(cause, index, request) == standing.worst_ticks)?.id
      == standing.worst_request
}

pub fn rank(index: Index, slowness: Slowness) -> Ranking {
  claim result.slow.is_choice_for(index.requests, slowness)

  // Every tick of every slow request is counted once, for its own cause.
  claim result.standings.sum(standing => standing.ticks) == total_duration(result.slow.requests)
  claim every standing in result.standings { is_earned(standing, index, result.slow.requests) }
  claim every cause: Cause {
    result.standings.any(standing => standing.cause == cause)
      or every request in result.slow.requests { ticks_due_to(cause, index, request) == 0 }
  }

  claim every j, lower in result.standings {
    every higher in result.standings[..j] {
      higher.cause != lower.cause and higher.votes >= lower.votes
    }
  }

  chosen = slow_requests.choose(index.requests, slowness)
  slow = chosen.requests

  groups = Groups.new(index.actors)
  batch_size = max(slow.size.ceil_div(max_batches), min_batch_size)
  batches = parallel.filled_by(slow.size.ceil_div(batch_size), batch => {
    count_votes(index, groups, slow[batch * batch_size..].first_items(batch_size))
  })

  var totals = Map<Cause, Standing>()
  for done, batch in batches {
    invariant are_totals(totals, index, slow[..min(done * batch_size, slow.size)])

    spec counted = slow[..done * batch_size]
    spec more = slow[done * batch_size..min((done + 1) * batch_size, slow.size)]
    prove are_totals(batch, index, more)
    add_batch(edit totals, batch)
    prove every cause: Cause {
      score_of(cause, index, counted + more)
        == plus(score_of(cause, index, counted), score_of(cause, index, more))
    } by {
      scores_add_up(cause, index, counted, more)
    }
  }

  proof totals_are_earned(totals, index, slow)

  // The sort is stable, so causes that tie stay in order of first appearance.
  standings = totals.values().sorted_by(standing => -standing.votes)
  Ranking { slow: chosen, standings }
}

fn count_votes(index: Index, groups: Groups, requests: [Request]) -> Map<Cause, Standing> {
  proved require groups.actors == index.actors
  proved require every request in requests { index.requests.has(request) }

  claim never panics except [add_standing]  // Its votes would overflow at 9 billion requests.
  claim terminates
  claim are_totals(result, index, requests)

  var walker = Walker.new(index), totals = Map<Cause, Standing>()
  for done, request in requests {
    invariant walker.suits(index) and are_totals(totals, index, requests[..done])

    tally = groups.tally(walker.walk(index, request))
    prove is_tally_for(tally, index, request)
    add_request(edit totals, request, tally)
    prove requests[..done + 1][..done] == requests[..done]
  }

  totals
}

fn add_request(edit totals: Map<Cause, Standing>, request: Request, tally: Map<Cause, Int>) {
  proved require are_sound(totals)
    and every _, ticks in tally { 0 < ticks <= request.end - request.begin }

  claim are_sound(totals) and total_ticks(totals) == total_ticks(old totals) + tally.values().sum()
  claim every cause: Cause {
    score_in(totals, cause)
      == plus(score_in(old totals, cause), score_for(request, tally.get(cause) else 0))
  }

  for cause, ticks in tally {
    invariant every other: Cause {
      score_in(totals, other)
        == if _rest.has(other) {
          score_in(old totals, other)
        } else {
          plus(score_in(old totals, other), score_for(request, tally.get(other) else 0))
        }
    }

    votes = whole_vote.mul_div(ticks, request.duration(), :floor)
      else panic("a cause takes no longer than its request")
    add_standing(edit totals, Standing {
      cause,
      votes,
      ticks,
      requests: 1,
      worst_ticks: ticks,
      worst_request: request.id,
    })
  }
}

fn add_batch(edit totals: Map<Cause, Standing>, batch: Map<Cause, Standing>) {
  proved require are_sound(totals) and are_sound(batch)

  claim are_sound(totals) and total_ticks(totals) == total_ticks(old totals) + total_ticks(batch)
  claim every cause: Cause {
    score_in(totals, cause) == plus(score_in(old totals, cause), score_in(batch, cause))
  }

  for _, standing in batch {
    invariant every cause: Cause {
      score_in(totals, cause)
        == if _rest.has(cause) {
          score_in(old totals, cause)
        } else {
          plus(score_in(old totals, cause), score_in(batch, cause))
        }
    }

    add_standing(edit totals, standing)
  }
}

// Requests have to be added in order of id.
fn add_standing(edit totals: Map<Cause, Standing>, more: Standing) {
  proved require are_sound(totals) and more.worst_ticks > 0

  claim are_sound(totals) and total_ticks(totals) == total_ticks(old totals) + more.ticks
  claim score_in(totals, more.cause) == plus(score_in(old totals, more.cause), as_score(more))
  claim every cause: Cause {
    cause == more.cause or score_in(totals, cause) == score_in(old totals, cause)
  }

  edit total = totals.get(more.cause) else {
    totals[more.cause] = more
    return
  }

  total.votes += more.votes
  total.ticks += more.ticks
  total.requests += more.requests
  if more.worst_ticks > total.worst_ticks {
    total.worst_ticks = more.worst_ticks
    total.worst_request = more.worst_request
  }
}
