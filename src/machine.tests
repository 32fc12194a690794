import ./cores { CoreWait, Occupancy }
import ./critical_path { Walker }
import ./index { Scope }
import ./samples { Blame, blame_by_tick, index_of_events }

const client_count = 4
const workers: List<ActorId> = [4, 5]
const locks: List<ActorId> = [6, 7]
const disk: ActorId = 8

fn test_roster() -> Roster {
  var roster = Roster.new()
  for id in 0..client_count { roster.add(:thread, "client/{id}") }
  for id in workers { roster.add(:thread, "worker/{id}") }
  for id in locks { roster.add(:lock, "lock/{id}") }
  roster.add(:device, "disk")
  roster
}

// Workers and locks are only ever awaited in rising order of id, from `first` on, so nothing
// deadlocks.
fn random_steps(edit rng: random.Rng, first: Int) -> List<Step> {
  var steps = List<Step>()
  for _ in 0..rng.between(1, 3) {
    target = ActorId(rng.between(first, disk))
    if rng.chance(0.5) {
      steps.push(if rng.chance(0.8) { :compute(rng.below(9)) } else { :nap(rng.below(5)) })
    } else if workers.has(target) {
      steps.push(:call(target, random_steps(edit rng, target + 1)))
    } else if locks.has(target) {
      steps.push(:lock(target))
      steps.append(random_steps(edit rng, target + 1))
      steps.push(:unlock(target))
    } else {
      steps.push(:operate(disk, rng.below(6)))
    }
  }

  steps
}

// What is holding a thread up right now, read from the machine itself and not from its events.
fn Machine.true_blame(self, thread: ActorId) -> Blame {
  var chain: List<ActorId> = [thread]
  loop {
    match @threads[chain[chain.size - 1]].status {
      :on_core(_) => return Blame { chain, state: :running }
      :runnable => return Blame { chain, state: :waiting_for_core }
      :napping | :idle => return Blame { chain, state: :on_timer }
      :blocked_on(worker) if workers.has(worker) => chain.push(worker)
      :blocked_on(resource) => {
        chain.push(resource)
        owner = @resources[resource].owner else panic("nobody waits for what's free")
        if resource == disk { return Blame { chain, state: :serving(owner) } }
        chain.push(owner)
      }
    }
  }
}

const request_count = 12

// Returns the events, and at each tick each client's true blame and each thread's status.
fn run_at_random(seed: Int, cores: u32) -> (List<Event>, List<List<Blame>>, List<List<Status>>) {
  var rng = random.new(seed), started = 0, truth = List<List<Blame>>()
  var statuses = List<List<Status>>()
  var machine = Machine.new(test_roster(), cores, 3, random.stream(seed, 1))
  while machine.agenda.peek()?.tick is some(next_tick) {
    truth.grow_to(next_tick, List.filled_by(client_count, id => machine.true_blame(ActorId(id))))
    statuses.grow_to(next_tick, machine.threads.map(thread => thread.status))
    _ = machine.advance((thread, _) => {
      if workers.has(thread) or started == request_count { return [] }
      started += 1
      var script = random_steps(edit rng, client_count)
      script.push(:begin(started))
      script.append(random_steps(edit rng, client_count))
      script.push(:end(started))
      script
    })
  }

  machine.stop()
  (machine.take_events(), truth, statuses)
}

test "the blame found from the events is what really held each request up" (seed: Int) {
  (all, truth, _) = run_at_random(seed, each(1, 3))
  built = index_of_events(test_roster(), all)
  expect built.requests.size == request_count

  var walker = Walker.new(built)
  for request in built.requests {
    expect blame_by_tick(built, walker.walk(built, request))
      == truth[request.begin..request.end].map(blames => blames[request.thread])
  }
}

test "a core's holder is the thread that really had it" (seed: Int) {
  (all, truth, statuses) = run_at_random(seed, each(1, 2, 3))
  built = index_of_events(test_roster(), all, Scope { core_holders: true })
  var walker = Walker.new(built)
  for request in built.requests {
    for i, blame in blame_by_tick(built, walker.walk(built, request)) {
      tick = request.begin + i
      var expected = copy truth[tick][request.thread]
      if expected.state is :waiting_for_core {
        waiter = expected.chain[expected.chain.size - 1]
        :run(core) = all.first_where(event => event.actor == waiter and event.tick > tick)?.change
          else panic("the machine runs every thread that's ready")

        // The machine never leaves a core idle while a thread waits.
        holder = statuses[tick].find(:on_core(core)) else panic("the core was taken")
        expected.core_wait = CoreWait { core, occupancy: Occupancy.taken_by(ActorId(holder)) }
      }

      expect blame == expected
    }
  }
}

test "a core runs one thread at a time" (seed: Int) {
  (all, _, _) = run_at_random(seed, 2)
  var occupants: List<ActorId?> = [none, none]
  for event in all {
    if event.change is :run(core) {
      expect occupants[core] is none
      occupants[core] = event.actor
    } else if event.change is :sleep | :preempt {
      core = occupants.find(event.actor) else panic("the thread had no core")
      occupants[core] = none
    }
  }
}

test "two busy threads take turns on one core" {
  var machine = Machine.new(test_roster(), 1, 3, random.new(0))
  while machine.advance((thread, now) => if thread < 2 and now <= 3 {
    [:compute(5)]
  } else {
    []
  }) {}

  runs = machine.take_events().filter(event => event.actor < 2 and event.change is :run(_))
  expect runs.map(event => (Int(event.tick), Int(event.actor))) == [(0, 0), (3, 1), (6, 0), (8, 1)]
}
