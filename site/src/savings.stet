// What a speedup can and can't save, proved for every trace. Nothing here runs.
import ./chains { waited_for, waited_for_in_step }
import ./profiles { work_in, work_in_step }
import ./replays { Speedup, call_time, is_replay, step_time }
import ./services { Operation, Service }
import ./traces { Call, Step, Ticks, slowest }

// However fast a service gets, a wait can't end before a parallel call that it wasn't holding up.
pub proof fn stops_at_the_next_slowest(
  calls: List<Call>,
  other: Call,
  owner: Service,
  speedup: Speedup,
) {
  require calls.has(other) and waited_for(other, speedup.service) == 0
  claim step_time(:wait(calls), owner, speedup) >= other.duration

  saves_at_most_its_share(other, speedup)
}

// Nobody is promised more than their cut of the time that the request waited for them. So a service
// that isn't on the critical chain saves nothing.
pub proof fn saves_at_most_its_share(call: Call, speedup: Speedup) {
  claim (call.duration - call_time(call, speedup)) * 100
    <= waited_for(call, speedup.service) * speedup.cut

  owner = call.operation.service
  prove every step in call.steps {
    (step.duration() - step_time(step, owner, speedup)) * 100
      <= waited_for_in_step(step, owner, speedup.service) * speedup.cut
  } by {
    if step is :wait(calls) and slowest(calls) is some(at) {
      saves_at_most_its_share(calls[at], speedup)
    }
  }

  // What's true of each step is true of the first few together.
  prove every count in 0..=call.steps.size {
    steps = call.steps[..count]
    saved = steps.sum(step => step.duration()) - steps.sum(step => step_time(step, owner, speedup))
    saved * 100 <= steps.sum(step => waited_for_in_step(step, owner, speedup.service)) * speedup.cut
  }
}

// A speedup never makes a request slower.
pub proof fn never_slower(call: Call, speedup: Speedup) {
  claim call_time(call, speedup) <= call.duration

  prove every step in call.steps {
    step_time(step, call.operation.service, speedup) <= step.duration()
  } by {
    if step is :wait(calls) {
      prove every child in calls { call_time(child, speedup) <= child.duration } by {
        never_slower(child, speedup)
      }
    }
  }
}

// A deeper cut never saves less.
pub proof fn deeper_is_no_worse(call: Call, light: Speedup, deep: Speedup) {
  require light.service == deep.service and light.cut <= deep.cut
  claim call_time(call, deep) <= call_time(call, light)

  owner = call.operation.service
  prove every step in call.steps {
    step_time(step, owner, deep) <= step_time(step, owner, light)
  } by {
    if step is :wait(calls) {
      prove every child in calls { call_time(child, deep) <= call_time(child, light) } by {
        deeper_is_no_worse(child, light, deep)
      }
    }
  }
}

// A replay leaves every other service's work as it was.
pub proof fn spares_other_services(replayed: Call, call: Call, speedup: Speedup, other: Service) {
  require is_replay(replayed, call, speedup) and other != speedup.service
  claim work_in(replayed, other) == work_in(call, other)

  owner = call.operation.service
  prove every at, step in call.steps {
    work_in_step(replayed.steps[at], owner, other) == work_in_step(step, owner, other)
  } by {
    if step is :send(sent) and replayed.steps[at] is :send(resent) {
      spares_other_services(resent, sent, speedup, other)
    }

    if step is :wait(calls) and replayed.steps[at] is :wait(replays) {
      prove every i in 0..calls.size { work_in(replays[i], other) == work_in(calls[i], other) } by {
        spares_other_services(replays[i], calls[i], speedup, other)
      }
    }
  }
}

// A whole cut leaves none of the service's work, even in a call that nobody waits for.
pub proof fn leaves_no_work(replayed: Call, call: Call, speedup: Speedup) {
  require is_replay(replayed, call, speedup) and speedup.cut == 100
  claim work_in(replayed, speedup.service) == 0

  prove every at, step in call.steps {
    work_in_step(replayed.steps[at], call.operation.service, speedup.service) == 0
  } by {
    if step is :send(sent) and replayed.steps[at] is :send(resent) {
      leaves_no_work(resent, sent, speedup)
    }

    if step is :wait(calls) and replayed.steps[at] is :wait(replays) {
      prove every i in 0..calls.size { work_in(replays[i], speedup.service) == 0 } by {
        leaves_no_work(replays[i], calls[i], speedup)
      }
    }
  }
}

// Time at the bank or a carrier is never the work of one of the shop's services, or a wait for one,
// and no cut to one shortens it. Every total and every replay is made of such steps.
pub proof fn outside_time_is_not_the_shops(operation: Operation, time: Ticks, speedup: Speedup) {
  require operation is :approve_charge | :quote_rate
  require not speedup.service.is_outside
  claim work_in_step(:work(time), operation.service, speedup.service) == 0
  claim waited_for_in_step(:work(time), operation.service, speedup.service) == 0
  claim step_time(:work(time), operation.service, speedup) == time
}
