// Why counting the requests in batches, and then adding up the batches, gives each cause its due.

part of ranking

// A Standing's figures. They're all 0 for a cause that has none.
spec data Score { votes: Int, ticks: Int, requests: Int, worst_ticks: Int, worst_request: Int }

spec fn no_score() -> Score {
  Score { votes: 0, ticks: 0, requests: 0, worst_ticks: 0, worst_request: 0 }
}

spec fn as_score(standing: Standing) -> Score {
  Standing { votes, ticks, requests, worst_ticks, worst_request, .. } = standing
  Score { votes, ticks, requests, worst_ticks, worst_request }
}

spec fn score_in(totals: Map<Cause, Standing>, cause: Cause) -> Score {
  if totals.get(cause) is some(standing) { as_score(standing) } else { no_score() }
}

spec fn plus(earlier: Score, later: Score) -> Score {
  worse = if later.worst_ticks > earlier.worst_ticks { later } else { earlier }
  Score {
    ..worse,
    votes: earlier.votes + later.votes,
    ticks: earlier.ticks + later.ticks,
    requests: earlier.requests + later.requests,
  }
}

spec fn score_for(request: Request, ticks: Int) -> Score {
  if ticks <= 0 or request.begin == request.end { return no_score() }
  votes = whole_vote * ticks / (request.end - request.begin)
  Score { votes, ticks, requests: 1, worst_ticks: ticks, worst_request: request.id }
}

spec fn score_of(cause: Cause, index: Index, requests: [Request]) -> Score {
  claim result == no_score() or (result.worst_ticks > 0 and result.requests > 0)

  last = requests.last() else return no_score()
  plus(
    score_of(cause, index, requests[..requests.size - 1]),
    score_for(last, ticks_due_to(cause, index, last)),
  )
}

spec fn total_ticks(totals: Map<Cause, Standing>) -> Int {
  totals.values().sum(standing => standing.ticks)
}

spec fn are_sound(totals: Map<Cause, Standing>) -> Bool {
  every cause, standing in totals { standing.cause == cause and standing.worst_ticks > 0 }
}

spec fn are_totals(totals: Map<Cause, Standing>, index: Index, requests: [Request]) -> Bool {
  are_sound(totals)
    and total_ticks(totals) == total_duration(requests)
    and every cause: Cause { score_in(totals, cause) == score_of(cause, index, requests) }
}

proof fn scores_add_up(cause: Cause, index: Index, earlier: [Request], later: [Request]) {
  claim score_of(cause, index, earlier + later)
    == plus(score_of(cause, index, earlier), score_of(cause, index, later))

  if not later.is_empty() {
    scores_add_up(cause, index, earlier, later[..later.size - 1])
  }
}

proof fn score_is_earned(cause: Cause, index: Index, slow: [Request]) {
  spec score = score_of(cause, index, slow)
  claim score.ticks == slow.sum(request => ticks_due_to(cause, index, request))
  claim score.votes == slow.sum(request => votes_for(cause, index, request))
  claim score.requests == slow.count(request => ticks_due_to(cause, index, request) > 0)
  claim every request in slow { ticks_due_to(cause, index, request) <= score.worst_ticks }
  claim if score.worst_ticks > 0 {
    slow.first_where(request => ticks_due_to(cause, index, request) == score.worst_ticks)
        is some(worst)
      and worst.id == score.worst_request
  }

  if not slow.is_empty() { score_is_earned(cause, index, slow[..slow.size - 1]) }
}

proof fn totals_are_earned(totals: Map<Cause, Standing>, index: Index, slow: [Request]) {
  require are_totals(totals, index, slow)

  claim every cause, standing in totals { is_earned(standing, index, slow) } by {
    score_is_earned(cause, index, slow)
  }

  claim every cause: Cause {
    totals.has(cause) or every request in slow { ticks_due_to(cause, index, request) == 0 }
  } by {
    score_is_earned(cause, index, slow)
  }
}
