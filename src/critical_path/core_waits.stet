// Divides a wait for a core among those who held the core that the waiting thread got next.

part of critical_path

fn CriticalPath.add_core_wait(edit self, index: Index, wait: Piece) {
  spec begin = (old @pieces).first()?.from else wait.from

  proved require @explains(index, begin, wait.from) and is_undivided(index, @thread, wait)
  proved require wait.state is :waiting_for_core and index.cores is not none

  claim never panics
  claim terminates
  claim @explains(index, begin, wait.to) and @thread == old @thread

  cores = index.cores else panic("a wait is only divided if the index has cores")
  var from = wait.from
  while from < wait.to {
    decreases wait.to - from
    invariant @thread == old @thread and @has_divided(index, begin, wait, wait.link, from)

    (core_wait, end) = cores.wait_at(wait.link.actor, from)
    piece = Piece { ..wait, from, to: min(end, wait.to), core_wait }
    proof core_piece_is_sound(index, @thread, cores, wait, piece)
    @add_piece_of(wait, piece)
    from = piece.to
  }
}
