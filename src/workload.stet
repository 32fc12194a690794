// A small server to run on the simulated machine. A tick is a microsecond.
//
// Handlers pass most requests to workers, which may need the index lock and the disk. Three things
// get in their way: a compactor holds the index while it writes, a backup fills the disk's queue,
// and a batch job takes the cores. A metrics thread is busier than any of them, but shares no lock
// or device with a request.

import random
import ./events { ActorId, Kind, RequestId, Roster, Tick }
import ./machine { Machine, Step }
import ./trace_file { Writer }

pub type CoreCount = u16 where it >= 1, "a machine needs a core"
pub type LossPercent = Int where 0 <= it <= 100

pub data Plan { requests: Size, cores: CoreCount, loss: LossPercent, seed: Int }

const ms = 1000
const second = 1000 * ms
const quantum = 4 * ms
const batch_period = 7 * second

// A recorder loses events in runs, when its buffer is full.
const loss_run = 16

table Role  | threads: Int {
  handler   | 32
  worker    | 4
  batch     | 12
  compactor | 1
  backup    | 1
  metrics   | 1
}

type Server {
  roster: Roster,
  roles: List<Role>,  // The threads come first in the roster.
  workers: List<ActorId>,
  index_lock: ActorId,
  counters_lock: ActorId,
  disk: ActorId,
  network: ActorId,
  rng: random.Rng,
  request_limit: Size,
  last_request: RequestId = 0,
}

fn Server.new(plan: Plan) -> Server {
  var roster = Roster.new(), roles = List<Role>(), workers = List<ActorId>()
  for role in Role.all {
    for number in 0..role.threads {
      name = if role.threads == 1 { "{role.name}" } else { "{role.name}/{number}" }
      id = declare(edit roster, :thread, name)
      roles.push(role)
      if role == :worker { workers.push(id) }
    }
  }

  index_lock = declare(edit roster, :lock, "index")
  counters_lock = declare(edit roster, :lock, "counters")
  disk = declare(edit roster, :device, "disk")
  network = declare(edit roster, :device, "network")
  rng = random.stream(plan.seed, 0)
  Server {
    roster,
    roles,
    workers,
    index_lock,
    counters_lock,
    disk,
    network,
    rng,
    request_limit: plan.requests,
  }
}

fn declare(edit roster: Roster, kind: Kind, name: Str) -> ActorId {
  roster.add(kind, name) catch _ { panic("the server's names are valid and distinct") }
}

fn Server.next_script(edit self, thread: ActorId, now: Tick) -> List<Step> {
  match @roles[thread] {
    :handler => @next_request()
    :worker => []
    :batch => [:nap(batch_period - now % batch_period), @compute(20 * ms, 120 * ms)]
    :compactor => [
      @nap(8 * second, 20 * second),
      :lock(@index_lock),
      @compute(2 * ms, 10 * ms),
      :operate(@disk, @rng.between(200 * ms, second)),
      @compute(1 * ms, 3 * ms),
      :unlock(@index_lock),
    ]
    :backup => [@nap(2 * second, 6 * second), :operate(@disk, @rng.between(30 * ms, 200 * ms))]
    :metrics => [
      :lock(@counters_lock),
      @compute(10 * ms, 30 * ms),
      :operate(@network, @rng.between(10 * ms, 40 * ms)),
      :unlock(@counters_lock),
    ]
  }
}

fn Server.next_request(edit self) -> List<Step> {
  if @last_request == @request_limit { return [] }
  @last_request += 1

  var steps: List<Step> = [@nap(20 * ms, 200 * ms), :begin(@last_request), @compute(300, 700)]
  if @rng.chance(0.7) {
    worker = @workers[@rng.below(@workers.size)]
    steps.push(:call(worker, @next_job()))
  }

  steps + [@compute(300, 700), :end(@last_request)]
}

fn Server.next_job(edit self) -> List<Step> {
  var steps: List<Step> = [@compute(200, 800)]
  if @rng.chance(0.6) {
    steps.extend([:lock(@index_lock), @compute(50, 300), :unlock(@index_lock)])
  }

  if @rng.chance(0.3) { steps.push(:operate(@disk, @rng.between(200, 900))) }
  steps
}

fn Server.compute(edit self, low: Tick, high: Tick) -> Step { :compute(@rng.between(low, high)) }
fn Server.nap(edit self, low: Tick, high: Tick) -> Step { :nap(@rng.between(low, high)) }

// Returns the binary trace of a run. Losses have their own random numbers, so plans that differ
// only in `loss` record the same run.
pub fn record(plan: Plan) -> List<u8> {
  var server = Server.new(plan), writer = Writer.new(server.roster)
  var machine = Machine.new(server.roster, plan.cores, quantum, random.stream(plan.seed, 1))
  var loss_rng = random.stream(plan.seed, 2), seen = 0, is_losing = false
  loop {
    is_done = machine.finished_requests == plan.requests
    if is_done {
      machine.stop()
    } else if not machine.advance((thread, now) => server.next_script(thread, now)) {
      panic("the background threads never finish")
    }

    for event in machine.take_events() {
      if seen % loss_run == 0 { is_losing = loss_rng.below(100) < plan.loss }
      seen += 1
      if not is_losing {
        writer.add(event) catch _ { panic("the machine's time only advances") }
      }
    }

    if is_done { return writer.finish() }
  }
}
