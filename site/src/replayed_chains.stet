// The critical chain that some cuts leave, in terms of the recorded trace. The proofs about savings
// use this to speak of a replay's chain without building the replay. Nothing here runs.
import ./chains { waited_for, waited_for_in_step }
import ./replays { Cuts, call_time, is_replay, is_replayed_step, longest, no_cuts, step_time }
import ./services { Service }
import ./traces { Call, Step, slowest }

// A service's time on the chain that some cuts leave. `leaves_its_wait` shows that it's just that.
pub spec fn wait_left(call: Call, cuts: Cuts, service: Service) -> Int {
  call.steps.sum(step => wait_left_in_step(step, call.operation.service, cuts, service))
}

pub spec fn wait_left_in_step(step: Step, owner: Service, cuts: Cuts, service: Service) -> Int {
  match step {
    :work(_) if owner == service => step_time(step, owner, cuts)
    :wait(calls) if slowest_left(calls, cuts) is some(at) => wait_left(calls[at], cuts, service)
    else => 0
  }
}

pub spec fn slowest_left(calls: [Call], cuts: Cuts) -> Size? {
  times = calls.map(call => call_time(call, cuts))
  times.find(longest(times))
}

pub proof fn leaves_its_wait(replayed: Call, call: Call, cuts: Cuts, service: Service) {
  require is_replay(replayed, call, cuts)
  claim replayed.duration == call_time(call, cuts)
  claim waited_for(replayed, service) == wait_left(call, cuts, service)

  owner = call.operation.service
  prove every at, step in call.steps {
    replayed.steps[at].duration() == step_time(step, owner, cuts)
      and waited_for_in_step(replayed.steps[at], owner, service)
        == wait_left_in_step(step, owner, cuts, service)
  } by {
    if step is :wait(calls) and replayed.steps[at] is :wait(replays) {
      prove every i in 0..calls.size {
        replays[i].duration == call_time(calls[i], cuts)
          and waited_for(replays[i], service) == wait_left(calls[i], cuts, service)
      } by {
        leaves_its_wait(replays[i], calls[i], cuts, service)
      }

      // So both blame the same call for the wait, even in a tie.
      prove slowest(replays) == slowest_left(calls, cuts)
    }
  }
}

pub proof fn is_its_own_replay(call: Call) {
  claim is_replay(call, call, no_cuts)

  prove every step in call.steps {
    is_replayed_step(step, step, call.operation.service, no_cuts)
  } by {
    if step is :send(sent) { is_its_own_replay(sent) }
    if step is :wait(calls) {
      prove every child in calls { is_replay(child, child, no_cuts) } by {
        is_its_own_replay(child)
      }
    }
  }
}
