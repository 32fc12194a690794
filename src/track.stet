// A value that changes over time, such as who has a core. Changing it is quick near its end.

must not panic

import ./events { Tick }

// A step lasts until the next one starts, and the last one lasts forever.
data Step<T> { start: Tick, value: T }

// Each step has a different value from the one before it.
pub type Track<T> { initial: T, steps: List<Step<T>> = [] }
  claim every j, later in @steps {
    every i in 0..j { @steps[i].start < later.start }
  }

pub spec fn Track.value_at<T: Plain>(self, tick: Int) -> T {
  opaque

  @steps.last_where(step => step.start <= tick)?.value else @initial
}

pub fn Track.new<T: Plain>(initial: T) -> Track<T> {
  claim every tick: Int { identical(result.value_at(tick), initial) }

  Track { initial }
}

// Gives this value to every tick from `start` on.
pub fn Track.set_from<T: Plain + Equal>(edit self, start: Tick, value: T) {
  claim terminates
  claim every tick: Int {
    @value_at(tick) == if tick >= start { value } else { (old self).value_at(tick) }
  }

  while @steps.last() is some(last) and last.start >= start {
    invariant @steps.is_prefix_of(old @steps)
    invariant every i in @steps.size..(old @steps).size { (old @steps)[i].start >= start }

    _ = @steps.pop()
  }

  if @value_after(@steps.size) != value { @steps.push(Step { start, value }) }
}

// Returns the value at this tick, and the tick that it lasts up to.
pub fn Track.stretch_at<T: Plain>(self, tick: Tick) -> (T, Tick) {
  claim result.1 > tick or result.1 == Int.max_value()
  claim every later in tick..result.1 { identical(@value_at(later), result.0) }

  count = @steps.partition_point(step => step.start <= tick)
  (@value_after(count), @steps.get(count)?.start else Int.max_value())
}

// Returns a track that has the same values from this tick on.
pub fn Track.since<T: Plain>(self, tick: Tick) -> Track<T> {
  claim every later: Int {
    later < tick or identical(result.value_at(later), @value_at(later))
  }

  count = (@steps.find_last_where(step => step.start <= tick) else -1) + 1
  Track { initial: @value_after(count), steps: @steps[count..] }
}

fn Track.value_after<T: Plain>(self, count: Size) -> T {
  @steps.get(count - 1)?.value else @initial
}
