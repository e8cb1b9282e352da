// Replays a trace as if one service were faster. Every call takes the same steps in the same order,
// and each wait ends when its slowest call now does. savings.stet proves what that can save.
import ./services { Service }
import ./traces { Call, Step, Ticks }

pub type Percent = Int where 0 <= it <= 100

// `cut` is how much of the service's own work is taken away. Other services that it calls are no
// faster.
pub data Speedup { service: Service, cut: Percent }

// How long a replay has to take. The saving is rounded down, so that it's never overstated.
pub spec fn call_time(call: Call, speedup: Speedup) -> Int {
  call.steps.sum(step => step_time(step, call.operation.service, speedup))
}

pub spec fn step_time(step: Step, owner: Service, speedup: Speedup) -> Int {
  match step {
    :work(time) if owner == speedup.service => time - time * speedup.cut / 100
    :work(time) => time
    :wait(calls) => longest(calls.map(call => call_time(call, speedup)))
    :send(_) => 0
  }
}

// How much sooner a call ends when it's replayed.
pub spec fn saved_by(call: Call, speedup: Speedup) -> Int {
  call.duration - call_time(call, speedup)
}

pub spec fn longest(times: [Int]) -> Int {
  claim result >= 0 and every time in times { time <= result }
  claim result == 0 or any time in times { time == result }

  if times.is_empty() { return 0 }
  last = times[times.size - 1]
  others = longest(times[..times.size - 1])
  if last > others { last } else { others }
}

// A replay has all of the recorded calls and steps, in the same order, even those that nobody waits
// for. Only the service's own work is shorter.
pub spec fn is_replay(replayed: Call, call: Call, speedup: Speedup) -> Bool {
  replayed.operation == call.operation
    and replayed.steps.size == call.steps.size
    and every at in 0..call.steps.size {
      is_replayed_step(replayed.steps[at], call.steps[at], call.operation.service, speedup)
    }
}

pub spec fn is_replayed_step(replayed: Step, step: Step, owner: Service, speedup: Speedup) -> Bool {
  match step {
    :work(_) => replayed is :work(time) and time == step_time(step, owner, speedup)
    :wait(calls) => replayed is :wait(others)
      and others.size == calls.size
      and every at in 0..calls.size { is_replay(others[at], calls[at], speedup) }
    :send(call) => replayed is :send(other) and is_replay(other, call, speedup)
  }
}

pub fn replay(call: Call, speedup: Speedup) -> Call {
  claim is_replay(result, call, speedup)
  claim result.duration == call_time(call, speedup)

  owner = call.operation.service
  var steps = List<Step>()
  for step in call.steps { steps.push(replay_step(step, owner, speedup)) }

  Call(call.operation, steps)
}

fn replay_step(step: Step, owner: Service, speedup: Speedup) -> Step {
  claim is_replayed_step(result, step, owner, speedup)
  claim result.duration() == step_time(step, owner, speedup)

  match step {
    :work(time) => :work(speedup.shrink(owner, time))
    :wait(calls) => :wait(calls.map(call => replay(call, speedup)))
    :send(call) => :send(replay(call, speedup))
  }
}

// Returns how long the replay takes without building it, since a slider asks for thousands at once.
pub fn replayed_duration(call: Call, speedup: Speedup) -> Ticks {
  claim result == call_time(call, speedup)

  owner = call.operation.service
  var total: Ticks = 0
  for step in call.steps { total += replayed_step_duration(step, owner, speedup) }

  total
}

fn replayed_step_duration(step: Step, owner: Service, speedup: Speedup) -> Ticks {
  claim result == step_time(step, owner, speedup)

  match step {
    :work(time) => speedup.shrink(owner, time)
    :wait(calls) => {
      var latest: Ticks = 0
      for call in calls { latest = max(latest, replayed_duration(call, speedup)) }

      latest
    }
    :send(_) => 0
  }
}

fn Speedup.shrink(self, owner: Service, time: Ticks) -> Ticks {
  if owner == @service { time - time * @cut / 100 } else { time }
}
