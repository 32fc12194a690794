// Puts the results into words.

import unicode
import ./causes { Cause, Groups, group_name }
import ./cores { Occupancy }
import ./critical_path { Piece, path_for }
import ./events { Actor, ActorId, Kind }
import ./index { Index }
import ./ranking { Ranking, whole_vote }
import ./requests { Request }
import ./slow_requests { SlowRequests }
import ./timeline { State }

// Writes a request's critical path and its total for each cause. A path can be very long, so it's
// passed to `add` a line at a time.
pub fn explain<E>(index: Index, request: Request, add: fn([u8]) fails E) {
  proved require index.requests.has(request)

  path = path_for(index, request)
  totals = Groups.new(index.actors).tally(path)
  duration = request.duration()
  own_ticks = totals.get(:own(:running)) else 0

  // The thread can't have run while it waited for a core, even if that core's holder is unknown.
  may_have_run_longer = path.pieces.any(piece => piece.state is :unknown)

  verb = if request.is_unfinished { "is unfinished after" } else { "took" }
  add("Request {request.id} {verb} {counted(duration, "tick")}, ")
  add("from {request.begin.with_commas()} to {request.end.with_commas()}. ")
  add("Its own thread, {index.actors[request.thread].name}, ran for ")
  add("{if may_have_run_longer { "at least " } else { "" }}{own_ticks.with_commas()}.\n")

  if duration > 0 {
    width = max(duration.with_commas().size, "ticks".size)
    add("\n{"after".pad_start(width)}  {"ticks".pad_start(width)}  critical path\n")
    for piece in path.pieces {
      after = (piece.from - request.begin).with_commas().pad_start(width)
      ticks = piece.ticks().with_commas().pad_start(width)
      text = piece_text(index.actors, path.chain(index, piece), piece)
      add("{after}  {ticks}  {text}\n")
    }

    add("\n{totals_table(index.actors, totals, duration)}")
  }

  add(closing_lines(index))
}

pub fn ranking_text(index: Index, ranking: Ranking) -> Text {
  var text = slow_requests_line(ranking.slow, index.requests.size)
  var rows: List<List<Text>> = [["share", "requests", "ticks", "worst id", "cause"]]
  for standing in ranking.standings {
    rows.push([
      percent(standing.votes, ranking.slow.requests.size * whole_vote),
      standing.requests.with_commas(),
      standing.ticks.text().with_commas(),
      "{standing.worst_request}",
      cause_text(index.actors, standing.cause),
    ])
  }

  if rows.size > 1 {
    text.add("\n{unicode.format_table(rows, [:right, :right, :right, :right])}")
  }

  text + closing_lines(index)
}

fn slow_requests_line(slow: SlowRequests, request_count: Int) -> Text {
  summary = "{slow.requests.size.with_commas()} of {counted(request_count, "request")} "
    + "took at least {counted(slow.threshold, "tick")}."
  if slow.tied > 0 {
    "The slowest {summary} Tied and not ranked: {slow.tied.with_commas()}.\n"
  } else {
    "{summary}\n"
  }
}

fn totals_table(actors: [Actor], totals: Map<Cause, Int>, duration: Int) -> Text {
  var rows: List<List<Text>> = [["share", "ticks", "cause"]]
  for entry in totals.entry_list().sorted_by(entry => -entry.value) {
    share = percent(entry.value, duration)
    rows.push([share, entry.value.with_commas(), cause_text(actors, entry.key)])
  }

  unicode.format_table(rows, [:right, :right])
}

fn piece_text(actors: [Actor], chain: [ActorId], piece: Piece) -> Text {
  names = chain.map(id => {
    actor = actors[id]
    if actor.kind == :lock { "lock {actor.name}" } else { actor.name }
  })

  if piece.core_wait is some(wait) {
    doing = occupancy_text(wait.occupancy, id => actors[id].name)
    return "{names.join(" > ")} > core {wait.core}: {doing}"
  }

  kind = actors[piece.link.actor].kind
  "{names.join(" > ")}: {state_text(kind, piece.state, id => actors[id].name)}"
}

fn cause_text(actors: [Actor], cause: Cause) -> Text {
  match cause {
    :unknown => "unknown"
    :own(state) => "own thread: {state_text(:thread, state, id => group_name(actors[id]))}"
    :other(subject, state, lock) => {
      actor = actors[subject]
      prefix = if actor.kind == :lock { "lock " } else { "" }
      doing = state_text(actor.kind, state, id => group_name(actors[id]))
      "{prefix}{group_name(actor)}: {doing}{lock_suffix(actors, lock)}"
    }
    :core(occupancy, lock) => {
      doing = occupancy_text(occupancy, id => group_name(actors[id]))
      "a core: {doing}{lock_suffix(actors, lock)}"
    }
  }
}

fn lock_suffix(actors: [Actor], lock: ActorId?) -> Text {
  if lock is some(id) { ", behind lock {group_name(actors[id])}" } else { "" }
}

fn occupancy_text(occupancy: Occupancy, name_of: fn(ActorId) -> Text) -> Text {
  match occupancy {
    :taken_by(holder) => "taken by {name_of(holder)}"
    :idle => "idle"
    :unknown => "unknown"
  }
}

fn state_text(kind: Kind, state: State, name_of: fn(ActorId) -> Text) -> Text {
  match state {
    :running => "running"
    :waiting_for_core => "waiting for a core"
    :on_timer => "asleep on a timer"
    :waiting_for(other) => "waiting for {name_of(other)}"
    :serving(owner) => "serving {name_of(owner)}"
    :idle => if kind == :lock { "free" } else { "idle" }
    :unknown => "unknown"
  }
}

// These two are for standard error.
pub fn missing_events_warning(count: i128) -> Text {
  "events known to be missing: {count.text().with_commas()}"
}

pub fn damage_warning(pages: Int) -> Text {
  "skipped {pages.with_noun("damaged page", "damaged pages")}"
}

// Returns the paragraph that ends an answer, which counts what the trace lacks, and the requests
// that are unfinished or left out. It's empty if there's nothing to count.
fn closing_lines(index: Index) -> Text {
  var text = ""
  losses = index.losses
  if losses.events > 0 {
    text.add("Events known to be missing: {losses.events.text().with_commas()}.\n")
  }

  if losses.unstopped_actors > 0 {
    text.add("Threads, locks and devices whose recording ends without a stop: ")
    text.add("{losses.unstopped_actors.with_commas()}.\n")
  }

  unfinished = index.unfinished_count()
  if unfinished > 0 {
    text.add("Requests unfinished when the recording stopped: {unfinished.with_commas()}.\n")
  }

  if not index.incomplete.is_empty() {
    text.add("Requests left out, for want of a matching begin and end: ")
    text.add("{index.incomplete.size.with_commas()}.\n")
  }

  if text.is_empty() { text } else { "\n{text}" }
}

// Returns the share to the nearest tenth of a percent.
fn percent(part: Int, whole: Int) -> Text {
  require 0 <= part <= whole, whole > 0

  tenths = (i128(part) * 2000 + whole) / (i128(whole) * 2)
  "{tenths / 10}.{tenths % 10}%"
}

fn counted(count: Int, noun: Str) -> Text {
  "{count.with_commas()} {noun}{if count == 1 { "" } else { "s" }}"
}
