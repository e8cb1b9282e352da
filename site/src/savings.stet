// What speedups can and can't save, proved for every trace. Nothing here runs.
import ./chains { waited_for, waited_for_in_step }
import ./replayed_chains {
  is_its_own_replay, leaves_its_wait, slowest_left, wait_left, wait_left_in_step,
}
import ./replays { Cuts, Speedup, call_time, instant_side, no_cuts, step_time }
import ./services { Service, Side }
import ./traces { Call, Step, slowest }

// The brief's rule: speeding up a service saves time only until another parallel call is the
// slowest. However fast it gets, a wait can't end before a call that it wasn't holding up.
//
// That call is taken as the `others` leave it, and the speedup may replace one of them, as the
// slider does a planned cut. For a speedup by itself, the `others` are `no_cuts`.
pub proof fn stops_at_the_next_slowest(
  calls: List<Call>,
  other: Call,
  owner: Service,
  others: Cuts,
  speedup: Speedup,
) {
  require calls.has(other) and wait_left(other, others, speedup.service) == 0
  claim step_time(:wait(calls), owner, others.including(speedup)) >= call_time(other, others)

  adds_at_most_its_share(other, others, speedup)
}

// A cut of n% saves at most n% of the service's time on the chain that the `others` leave, so a
// service that's off that chain saves nothing. The rule above follows from this, and so do the gain
// curve's straight line and "Can save" being no more than "Waited".
pub proof fn adds_at_most_its_share(call: Call, others: Cuts, speedup: Speedup) {
  claim (call_time(call, others) - call_time(call, others.including(speedup))) * 100
    <= wait_left(call, others, speedup.service) * speedup.cut

  (owner, cuts) = (call.operation.service, others.including(speedup))
  prove every step in call.steps {
    (step_time(step, owner, others) - step_time(step, owner, cuts)) * 100
      <= wait_left_in_step(step, owner, others, speedup.service) * speedup.cut
  } by {
    if step is :wait(calls) and slowest_left(calls, others) is some(at) {
      adds_at_most_its_share(calls[at], others, speedup)
    }
  }

  // What's true of each step is true of the first few together.
  prove every count in 0..=call.steps.size {
    steps = call.steps[..count]
    saved = steps.sum(step => step_time(step, owner, others))
      - steps.sum(step => step_time(step, owner, cuts))
    saved * 100
      <= steps.sum(step => wait_left_in_step(step, owner, others, speedup.service)) * speedup.cut
  }
}

// Adding or deepening cuts never slows a request.
pub proof fn deeper_is_no_worse(call: Call, light: Cuts, deep: Cuts) {
  require every service: Service { light.to(service) <= deep.to(service) }
  claim call_time(call, deep) <= call_time(call, light)

  owner = call.operation.service
  prove every step in call.steps {
    step_time(step, owner, deep) <= step_time(step, owner, light)
  } by {
    if step is :wait(calls) {
      prove every child in calls { call_time(child, deep) <= call_time(child, light) } by {
        deeper_is_no_worse(child, light, deep)
      }
    }
  }
}

// With no cuts, a request takes as long as it did and waits for the same services. This turns each
// rule above into one about a single speedup and the recorded trace.
pub proof fn nothing_saves_nothing(call: Call) {
  claim call_time(call, no_cuts) == call.duration
  claim every service: Service {
    wait_left(call, no_cuts, service) == waited_for(call, service)
  }

  is_its_own_replay(call)
  prove every service: Service {
    call_time(call, no_cuts) == call.duration
      and wait_left(call, no_cuts, service) == waited_for(call, service)
  } by {
    leaves_its_wait(call, call, no_cuts, service)
  }
}

// Even all of a side's services at once save no more than the request waited for them. This has a
// proof of its own, since each cut moves the chain that `adds_at_most_its_share` goes by.
pub proof fn side_saves_at_most_its_wait(call: Call, side: Side) {
  claim call.duration - call_time(call, instant_side(side)) <= side_wait(call, side)

  (owner, cuts) = (call.operation.service, instant_side(side))
  prove every step in call.steps {
    step.duration() - step_time(step, owner, cuts) <= side_wait_in_step(step, owner, side)
  } by {
    if step is :wait(calls) and slowest(calls) is some(at) {
      side_saves_at_most_its_wait(calls[at], side)
    }
  }

  // The side's wait is the same whether it's added up step by step or service by service.
  sum_by_rows_or_columns(
    call.steps,
    Service.all,
    (step, service) => if service.side() == side {
      waited_for_in_step(step, owner, service)
    } else {
      0
    },
    step => side_wait_in_step(step, owner, side),
    service => if service.side() == side { waited_for(call, service) } else { 0 },
  )
}

pub spec fn side_wait(call: Call, side: Side) -> Int {
  Service.all.sum(service => if service.side() == side { waited_for(call, service) } else { 0 })
}

spec fn side_wait_in_step(step: Step, owner: Service, side: Side) -> Int {
  Service.all.sum(service => if service.side() == side {
    waited_for_in_step(step, owner, service)
  } else {
    0
  })
}
