// Follows wakeups backward, from each sleeper to its waker, to the end of a chain of waits.
//
// While a thread sleeps, the blame passes to whatever woke it, but only for the ticks of that
// sleep. A lock passes it on to whoever held the lock at each tick, which needn't be the last
// holder.

part of critical_path

// Scratch space that can be reused for many requests in one index.
pub type Walker { is_on_stack: List<Bool> }
  claim every flag in @is_on_stack { not flag }

pub spec fn Walker.suits(self, index: Index) -> Bool { @is_on_stack.size == index.actors.size }

pub fn Walker.new(index: Index) -> Walker {
  claim result.suits(index)

  Walker { is_on_stack: List.filled(index.actors.size, false) }
}

pub fn Walker.walk(edit self, index: Index, request: Request) -> CriticalPath {
  proved require @suits(index) and request.thread < index.actors.size

  claim never panics
  claim terminates
  claim @suits(index)
  claim is_path_for(result, index, request)

  proof chain_uses_up_actors([], request.thread, index.actors.size)
  own = Link { actor: request.thread, waiters: 0, lock: none, chain: proof_only([request.thread]) }
  var path = CriticalPath { thread: request.thread, pieces: [] }
  var cursor = Cursor.new(index, own, request.begin, request.end)  // For the last in the chain.
  var stack = List<Cursor>()  // This isn't recursion, since a chain can be as long as the roster.
  @is_on_stack[own.actor] = true
  loop {
    // Until the next piece is added, cursors are first popped, and then pushed for new actors.
    decreases (
      request.end - cursor.from,
      if cursor.is_done() {
        index.actors.size + 1 + stack.size
      } else {
        @is_on_stack.count(flag => not flag)
      },
    )

    // The path has reached the cursor, and each of the others goes on where the next one ends.
    invariant path.thread == request.thread and path.explains(index, request.begin, cursor.from)
    invariant (stack.first() else cursor).to == request.end
    invariant every depth, waiter in stack { waiter.from == (stack.get(depth + 1) else cursor).to }
    invariant is_reached(index, request, cursor)
    invariant every waiter in stack { is_reached(index, request, waiter) }

    // The stack is the cursor's chain, which has no actor twice, and the flags mark its actors.
    invariant cursor.link.chain == stack.map(waiter => waiter.link.actor) + [cursor.link.actor]
    invariant every depth, waiter in stack { waiter.link.chain == cursor.link.chain[..depth + 1] }
    invariant has_no_repeats(cursor.link.chain) and @is_on_stack.size == index.actors.size
    invariant every id, flag in @is_on_stack { flag == includes(cursor.link.chain, id) }

    if cursor.is_done() {
      @is_on_stack[cursor.link.actor] = false
      cursor = stack.pop() else break
      continue
    }

    var piece = cursor.next_piece(index)
    if piece.state is :waiting_for(next) {
      if @is_on_stack[next] {
        // Waits that form a circle could never have ended, so the trace doesn't tell the whole
        // story.
        piece.state = :unknown
      } else if index.actors[next].kind != :device {
        stack.push(cursor)
        cursor = Cursor.new(index, piece.link.followed_by(next, index.actors), piece.from, piece.to)
        @is_on_stack[next] = true
        continue
      }
    }

    path.add(index, piece)
  }

  path
}
