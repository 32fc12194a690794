// Why adding up a path's pieces is the same as counting its ticks one by one.

part of causes

spec fn has_sound_pieces(actors: [Actor], path: CriticalPath) -> Bool {
  every piece in path.pieces { ends_its_chain(actors, piece.link) and piece.from < piece.to }
}

spec fn cause_of_piece(actors: [Actor], piece: Piece) -> Cause {
  cause_for(actors, Blame { chain: piece.link.chain, state: piece.state }, piece.core_wait)
}

spec fn ticks_of_pieces(cause: Cause, actors: [Actor], path: CriticalPath, count: Int) -> Int {
  piece = path.pieces.get(count - 1) else return 0
  ticks_of_pieces(cause, actors, path, count - 1)
    + if cause_of_piece(actors, piece) == cause { piece.to - piece.from } else { 0 }
}

spec fn are_totals(
  totals: Map<Cause, Int>,
  actors: [Actor],
  path: CriticalPath,
  count: Int,
) -> Bool {
  every cause: Cause {
    match totals.get(cause) {
      some(ticks) => ticks > 0 and ticks == ticks_of_pieces(cause, actors, path, count)
      none => ticks_of_pieces(cause, actors, path, count) == 0
    }
  }
}

spec fn ticks_between(cause: Cause, index: Index, thread: ActorId, from: Int, to: Int) -> Int {
  range_list(from, to).count(tick => cause_at(index, thread, tick) == cause)
}

proof fn one_more_piece(
  cause: Cause,
  index: Index,
  thread: ActorId,
  begin: Int,
  from: Int,
  to: Int,
  found: Cause,
) {
  require begin <= from <= to
  require every tick in from..to { cause_at(index, thread, tick) == found }

  claim ticks_between(cause, index, thread, begin, to)
    == ticks_between(cause, index, thread, begin, from) + if found == cause { to - from } else { 0 }
}

proof fn pieces_count_ticks(
  cause: Cause,
  index: Index,
  request: Request,
  path: CriticalPath,
  count: Int,
) {
  require is_path_for(path, index, request) and 0 <= count <= path.pieces.size

  spec end = path.pieces.get(count - 1)?.to else request.begin
  claim ticks_of_pieces(cause, index.actors, path, count)
    == ticks_between(cause, index, request.thread, request.begin, end)

  if path.pieces.get(count - 1) is some(piece) {
    pieces_count_ticks(cause, index, request, path, count - 1)
    one_more_piece(
      cause,
      index,
      request.thread,
      request.begin,
      piece.from,
      piece.to,
      cause_of_piece(index.actors, piece),
    )
  }
}

proof fn pieces_make_duration(pieces: [Piece], begin: Int, end: Int, count: Int) {
  require covers_exactly(pieces, begin, end) and 0 <= count <= pieces.size

  claim pieces[..count].sum(piece => piece.to - piece.from)
    == (pieces.get(count - 1)?.to else begin) - begin
}

proof fn pieces_add_up(
  index: Index,
  request: Request,
  path: CriticalPath,
  totals: Map<Cause, Int>,
) {
  require is_path_for(path, index, request)
    and are_totals(totals, index.actors, path, path.pieces.size)
  require totals.values().sum() == path.pieces.sum(piece => piece.to - piece.from)

  claim is_tally_for(totals, index, request)

  pieces_make_duration(path.pieces, request.begin, request.end, path.pieces.size)
  prove every cause: Cause {
    ticks_of_pieces(cause, index.actors, path, path.pieces.size)
      == ticks_due_to(cause, index, request)
  } by {
    pieces_count_ticks(cause, index, request, path, path.pieces.size)
  }
}
