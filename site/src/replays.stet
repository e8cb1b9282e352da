// Replays a trace as if some services were faster. Every call takes the same steps in the same
// order, and each wait ends when its slowest call now does. savings.stet proves what that can save.
import ./services { Service, Side }
import ./traces { Call, Step, Ticks }

pub type Percent = Int where 0 <= it <= 100

// `cut` is how much of the service's own work is taken away. Other services that it calls are no
// faster.
pub data Speedup { service: Service, cut: Percent }

// The cuts that are made together. A service has just one, so its work can't be cut twice.
pub type Cuts { by_service: [Percent; Service.all.size] }

pub const no_cuts = Cuts { by_service: [0; Service.all.size] }

pub fn Cuts.to(self, service: Service) -> Percent { @by_service[Int(service)] }

// The speedup takes the place of any cut that its service had.
pub fn Cuts.including(self, speedup: Speedup) -> Cuts {
  claim every service: Service {
    result.to(service) == if service == speedup.service { speedup.cut } else { @to(service) }
  }

  var by_service = @by_service
  by_service[Int(speedup.service)] = speedup.cut
  Cuts { by_service }
}

pub fn Speedup.alone(self) -> Cuts { no_cuts.including(self) }

// One service takes no time, and the others are as recorded. What this saves is its "Can save".
pub fn instant(service: Service) -> Cuts {
  claim every other: Service {
    result.to(other) == if other == service { 100 } else { 0 }
  }

  Speedup { service, cut: 100 }.alone()
}

// All of one side's services take no time, and the other side's are as recorded.
pub fn instant_side(side: Side) -> Cuts {
  claim every service: Service {
    result.to(service) == if service.side() == side { 100 } else { 0 }
  }

  var cuts = no_cuts
  for service in Service.all {
    if service.side() == side { cuts = cuts.including(Speedup { service, cut: 100 }) }
  }

  cuts
}

pub fn Cuts.words(self) -> Text {
  services = Service.all.filter(service => @to(service) > 0)
  if services is [only] { "{only.label} cut {@to(only)}%" } else { "{services.size} cuts" }
}

// How long a replay has to take. The saving is rounded down, so that it's never overstated.
pub spec fn call_time(call: Call, cuts: Cuts) -> Int {
  call.steps.sum(step => step_time(step, call.operation.service, cuts))
}

pub spec fn step_time(step: Step, owner: Service, cuts: Cuts) -> Int {
  match step {
    :work(time) => time - time * cuts.to(owner) / 100
    :wait(calls) => longest(calls.map(call => call_time(call, cuts)))
    :send(_) => 0
  }
}

// How much sooner a call ends when it's replayed.
pub spec fn saved_by(call: Call, cuts: Cuts) -> Int { call.duration - call_time(call, cuts) }

pub spec fn longest(times: [Int]) -> Int {
  claim result >= 0 and every time in times { time <= result }
  claim result == 0 or any time in times { time == result }

  if times.is_empty() { return 0 }
  last = times[times.size - 1]
  others = longest(times[..times.size - 1])
  if last > others { last } else { others }
}

// A replay has all of the recorded calls and steps, in the same order, even those that nobody waits
// for. Each service's own work is shorter by its one cut, and by nothing else.
pub spec fn is_replay(replayed: Call, call: Call, cuts: Cuts) -> Bool {
  replayed.operation == call.operation
    and replayed.steps.size == call.steps.size
    and every at in 0..call.steps.size {
      is_replayed_step(replayed.steps[at], call.steps[at], call.operation.service, cuts)
    }
}

pub spec fn is_replayed_step(replayed: Step, step: Step, owner: Service, cuts: Cuts) -> Bool {
  match step {
    :work(_) => replayed is :work(time) and time == step_time(step, owner, cuts)
    :wait(calls) => replayed is :wait(others)
      and others.size == calls.size
      and every at in 0..calls.size { is_replay(others[at], calls[at], cuts) }
    :send(call) => replayed is :send(other) and is_replay(other, call, cuts)
  }
}

pub fn replay(call: Call, cuts: Cuts) -> Call {
  claim is_replay(result, call, cuts)
  claim result.duration == call_time(call, cuts)

  owner = call.operation.service
  var steps = List<Step>()
  for step in call.steps { steps.push(replay_step(step, owner, cuts)) }

  Call(call.operation, steps)
}

fn replay_step(step: Step, owner: Service, cuts: Cuts) -> Step {
  claim is_replayed_step(result, step, owner, cuts)
  claim result.duration() == step_time(step, owner, cuts)

  match step {
    :work(time) => :work(cuts.shrink(owner, time))
    :wait(calls) => :wait(calls.map(call => replay(call, cuts)))
    :send(call) => :send(replay(call, cuts))
  }
}

// Returns how long the replay takes without building it, since a slider asks for thousands at once.
pub fn replayed_duration(call: Call, cuts: Cuts) -> Ticks {
  claim result == call_time(call, cuts)

  owner = call.operation.service
  var total: Ticks = 0
  for step in call.steps { total += replayed_step_duration(step, owner, cuts) }

  total
}

fn replayed_step_duration(step: Step, owner: Service, cuts: Cuts) -> Ticks {
  claim result == step_time(step, owner, cuts)

  match step {
    :work(time) => cuts.shrink(owner, time)
    :wait(calls) => {
      var latest: Ticks = 0
      for call in calls { latest = max(latest, replayed_duration(call, cuts)) }

      latest
    }
    :send(_) => 0
  }
}

fn Cuts.shrink(self, owner: Service, time: Ticks) -> Ticks {
  cut = @to(owner)
  if cut == 0 { time } else { time - time * cut / 100 }
}
