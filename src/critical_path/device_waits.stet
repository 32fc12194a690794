// Divides a wait for a device by what the device was doing. Its work for others takes the blame
// only up to the sleeper's last turn, and is unknown from then on.

part of critical_path

// A sleep on a device lasts up to `to`. From `cutoff` on, the device's work for others gets no
// blame for it.
data Sleep { cutoff: Tick, to: Tick }

fn sleep_on(index: Index, device: ActorId, sleeper: ActorId, tick: Tick) -> Sleep {
  proved require sleeper < index.actors.size and index.actors.get(device)?.kind == :device
  proved require state_at(index, sleeper, tick) == :waiting_for(device) and tick < Int.max_value()

  claim never panics
  claim terminates
  claim tick < result.to and has_cutoff(result, index, device, sleeper, tick)

  proof turns_give_cutoff(index, device, sleeper, tick)
  turns = index.turns.get(device) else panic("every device has its turns")
  ticks = index.timelines[sleeper].sleep_at(tick)
  Sleep { cutoff: turns.cutoff(sleeper, ticks), to: ticks.to }
}

// In a long queue, most work for others is before the cutoff, and so needs no cutting.
fn Sleep.blames_all_of(self, piece: Piece) -> Bool { piece.to <= min(@cutoff, @to) }

// Returns the start of a piece of work for another thread, for as long as it's all on one side of
// the cutoff, and in this sleep.
fn Sleep.cut_off(self, piece: Piece) -> Piece {
  to = min(piece.to, @to)
  if piece.from < @cutoff {
    Piece { ..piece, to: min(to, @cutoff) }
  } else {
    Piece { ..piece, to, state: :unknown }
  }
}

// The wait may be several sleeps that touch, and only a part of the first and the last.
fn CriticalPath.add_device_wait(edit self, index: Index, device: ActorId, wait: Piece) {
  spec begin = (old @pieces).first()?.from else wait.from

  proved require @explains(index, begin, wait.from) and is_device_wait(index, @thread, device, wait)

  claim never panics
  claim terminates
  claim @explains(index, begin, wait.to) and @thread == old @thread

  sleeper = wait.link.actor
  link = wait.link.followed_by(device, index.actors)
  var cursor = Cursor.new(index, link, wait.from, wait.to)
  var sleep = Sleep { cutoff: 0, to: 0 }  // It's only looked up if the device works for another.
  while not cursor.is_done() {
    decreases wait.to - cursor.from
    invariant cursor.is_in_place(index) and identical(cursor.link, link) and cursor.to == wait.to
    invariant @thread == old @thread and @has_divided(index, begin, wait, link, cursor.from)
    invariant has_cutoff(sleep, index, device, sleeper, cursor.from)

    var piece = cursor.next_piece(index)
    if piece.state is :serving(owner) and owner != sleeper and not sleep.blames_all_of(piece) {
      if piece.from >= sleep.to { sleep = sleep_on(index, device, sleeper, piece.from) }
      piece = sleep.cut_off(piece)
      cursor.put_back(piece.to)
    }

    proof device_piece_is_sound(index, @thread, device, wait, piece)
    @add_piece_of(wait, piece)
  }
}
