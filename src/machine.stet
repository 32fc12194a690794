// A simulated machine, whose threads follow scripts and whose scheduler records events.
//
// Cores are shared round-robin. A device serves one operation at a time, in order of arrival. A
// lock goes to any one of its waiters, so a late arrival can jump the queue.

import random
import ./events { ActorId, Change, Event, RequestId, Roster, Tick }

pub type Step =
  | compute(Tick)
  | nap(Tick)
  | lock(ActorId)
  | unlock(ActorId)
  | operate(ActorId, Tick)     // Waits for this device to work for this long.
  | call(ActorId, List<Step>)  // Adds the steps to this worker's script, and waits for them.
  | reply(ActorId)             // The machine puts this at the end of a call's steps.
  | begin(RequestId)
  | end(RequestId)

// A thread is idle when it has run out of steps, until somebody calls it.
type Status = idle | napping | blocked_on(ActorId) | runnable | on_core(u32)

type Thread { status: Status = :napping, script: Deque<Step> = Deque(), quantum_left: Tick = 0 }

// A lock or a device. Each of a device's waiters has the length of its operation.
type Resource { owner: ActorId? = none, waiters: List<(ActorId, Tick)> = [] }

type Action = resume(ActorId) | ring(ActorId) | complete(ActorId)
data Appointment { tick: Tick, order: Int, action: Action }

fn is_earlier(a: Appointment, b: Appointment) -> Bool { (a.tick, a.order) < (b.tick, b.order) }

// `threads`, `resources` and `serials` each have an item for every actor, whatever its kind.
pub type Machine {
  quantum: Tick,
  rng: random.Rng,
  threads: List<Thread>,
  resources: List<Resource>,
  serials: List<Size>,
  free_cores: List<u32>,
  run_queue: Deque<ActorId> = Deque(),
  agenda: Heap<Appointment> = Heap(),
  appointments_made: Int = 0,
  recorded: List<Event> = [],
  pub readonly now: Tick = 0,
  pub readonly finished_requests: Int = 0,
}

pub fn Machine.new(roster: Roster, cores: u32, quantum: Tick, take rng: random.Rng) -> Machine {
  require cores > 0, quantum > 0

  count = roster.actors.size
  var machine = Machine {
    quantum,
    rng,
    threads: List.filled(count, Thread {}),
    resources: List.filled(count, Resource {}),
    serials: List.filled(count, 0),
    free_cores: List.filled_by(cores, i => u32(cores - 1 - i)),
  }

  for id, actor in roster.actors {
    if actor.kind == :thread { machine.schedule(0, :ring(ActorId(id))) }
  }

  machine
}

// Does the next thing that's due, and returns false if nothing is. When a thread runs out of steps,
// `next_script` is given it and the time, and returns more or none.
pub fn Machine.advance(edit self, next_script: fn(ActorId, Tick) -> List<Step>) -> Bool {
  due = @agenda.pop(is_earlier) else return false
  @now = due.tick
  match due.action {
    :resume(thread) => @resume(thread, next_script)
    :ring(thread) => @make_runnable(thread, :alarm)
    :complete(device) => @complete_operation(device)
  }

  while not @free_cores.is_empty() and @run_queue.pop_front() is some(thread) {
    core = @free_cores.pop() else panic("a core is free")
    @threads[thread].status = :on_core(core)
    @threads[thread].quantum_left = @quantum
    @record(thread, :run(core))
    @schedule(0, :resume(thread))
  }

  true
}

// Ends the recording.
pub fn Machine.stop(edit self) {
  for actor in 0..@serials.size { @record(ActorId(actor), :stop) }
}

// Returns the events that were recorded since the last call.
pub fn Machine.take_events(edit self) -> List<Event> { @recorded.take() }

// Runs a thread that has a core, until it reaches something that takes time.
fn Machine.resume(edit self, thread: ActorId, next_script: fn(ActorId, Tick) -> List<Step>) {
  loop {
    if @threads[thread].script.is_empty() {
      for step in next_script(thread, @now) { @threads[thread].script.push_back(step) }
    }

    step = @threads[thread].script.pop_front() else return @leave_core(thread, :idle)
    match take step {
      :compute(ticks) => return @compute(thread, ticks)
      :nap(ticks) => {
        @schedule(ticks, :ring(thread))
        return @leave_core(thread, :napping)
      }
      :lock(lock) if @resources[lock].owner is none => @set_owner(lock, thread)
      :lock(lock) => {
        @resources[lock].waiters.push((thread, 0))
        return @leave_core(thread, :blocked_on(lock))
      }
      :unlock(lock) => @hand_over(lock)
      :operate(device, ticks) => {
        @resources[device].waiters.push((thread, ticks))
        if @resources[device].owner is none { @start_next_operation(device) }
        return @leave_core(thread, :blocked_on(device))
      }
      :call(worker, job) => {
        for part in take job { @threads[worker].script.push_back(part) }
        @threads[worker].script.push_back(:reply(thread))
        if @threads[worker].status is :idle { @make_runnable(worker, :wake(thread)) }
        return @leave_core(thread, :blocked_on(worker))
      }
      :reply(caller) => @make_runnable(caller, :wake(thread))
      :begin(request) => @record(thread, :begin(request))
      :end(request) => {
        @record(thread, :end(request))
        @finished_requests += 1
      }
    }
  }
}

fn Machine.compute(edit self, id: ActorId, ticks: Tick) {
  edit thread = @threads[id]
  if thread.quantum_left == 0 and @run_queue.is_empty() { thread.quantum_left = @quantum }
  slice = min(ticks, thread.quantum_left)
  is_preempted = thread.quantum_left == 0
  thread.quantum_left -= slice
  if slice < ticks { thread.script.push_front(:compute(ticks - slice)) }

  if is_preempted {
    @leave_core(id, :runnable)
    @run_queue.push_back(id)
  } else {
    @schedule(slice, :resume(id))
  }
}

fn Machine.hand_over(edit self, lock: ActorId) {
  waiting = @resources[lock].waiters.size
  if waiting == 0 { return @set_owner(lock, none) }
  (winner, _) = @resources[lock].waiters.remove(@rng.below(waiting))
  @set_owner(lock, winner)
  @make_runnable(winner, :wake(lock))
}

fn Machine.complete_operation(edit self, device: ActorId) {
  owner = @resources[device].owner else panic("a device with an operation has an owner")
  @make_runnable(owner, :wake(device))
  @start_next_operation(device)
}

fn Machine.start_next_operation(edit self, device: ActorId) {
  if @resources[device].waiters.is_empty() { return @set_owner(device, none) }
  (thread, ticks) = @resources[device].waiters.remove(0)
  @set_owner(device, thread)
  @schedule(ticks, :complete(device))
}

fn Machine.set_owner(edit self, resource: ActorId, owner: ActorId?) {
  @resources[resource].owner = owner
  @record(resource, if owner is some(thread) { :grant(thread) } else { :release })
}

fn Machine.make_runnable(edit self, thread: ActorId, change: Change) {
  @threads[thread].status = :runnable
  @run_queue.push_back(thread)
  @record(thread, change)
}

fn Machine.leave_core(edit self, thread: ActorId, status: Status) {
  :on_core(core) = @threads[thread].status else panic("only a running thread takes steps")
  @free_cores.push(core)
  @threads[thread].status = status
  @record(thread, if status is :runnable { :preempt } else { :sleep })
}

fn Machine.schedule(edit self, delay: Tick, action: Action) {
  @agenda.push(Appointment { tick: @now + delay, order: @appointments_made, action }, is_earlier)
  @appointments_made += 1
}

fn Machine.record(edit self, actor: ActorId, change: Change) {
  @recorded.push(Event { tick: @now, actor, serial: @serials[actor], change })
  @serials[actor] += 1
}
