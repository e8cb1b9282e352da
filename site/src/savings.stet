// What speedups can and can't save, proved for every trace. Nothing here runs.
import ./chains { waited_for, waited_for_in_step }
import ./replayed_chains { slowest_left, wait_left, wait_left_in_step }
import ./replays { Cuts, Speedup, call_time, instant, no_cuts, step_time }
import ./services { Service, Side }
import ./traces { Call, Step, slowest }

// However fast a service gets, a wait can't end before a parallel call that it wasn't holding up.
pub proof fn stops_at_the_next_slowest(
  calls: List<Call>,
  other: Call,
  owner: Service,
  speedup: Speedup,
) {
  require calls.has(other) and waited_for(other, speedup.service) == 0
  claim step_time(:wait(calls), owner, speedup.alone()) >= other.duration

  saves_at_most_its_share(other, speedup)
}

// Nor can it on top of any other cuts. The parallel call is then taken as those cuts leave it, and
// the speedup may replace one of them, as the slider does a planned cut.
pub proof fn stops_at_the_next_slowest_left(
  calls: List<Call>,
  other: Call,
  owner: Service,
  others: Cuts,
  speedup: Speedup,
) {
  require calls.has(other) and wait_left(other, others, speedup.service) == 0
  claim step_time(:wait(calls), owner, others.including(speedup)) >= call_time(other, others)

  adds_at_most_its_wait(other, others, speedup)
}

proof fn adds_at_most_its_wait(call: Call, others: Cuts, speedup: Speedup) {
  claim call_time(call, others) - call_time(call, others.including(speedup))
    <= wait_left(call, others, speedup.service)

  (owner, cuts) = (call.operation.service, others.including(speedup))
  prove every step in call.steps {
    step_time(step, owner, others) - step_time(step, owner, cuts)
      <= wait_left_in_step(step, owner, others, speedup.service)
  } by {
    if step is :wait(calls) and slowest_left(calls, others) is some(at) {
      adds_at_most_its_wait(calls[at], others, speedup)
    }
  }
}

// Nobody is promised more than their cut of the time that the request waited for them. So a service
// that isn't on the critical chain saves nothing.
pub proof fn saves_at_most_its_share(call: Call, speedup: Speedup) {
  claim (call.duration - call_time(call, speedup.alone())) * 100
    <= waited_for(call, speedup.service) * speedup.cut

  (owner, cuts) = (call.operation.service, speedup.alone())
  prove every step in call.steps {
    (step.duration() - step_time(step, owner, cuts)) * 100
      <= waited_for_in_step(step, owner, speedup.service) * speedup.cut
  } by {
    if step is :wait(calls) and slowest(calls) is some(at) {
      saves_at_most_its_share(calls[at], speedup)
    }
  }

  // What's true of each step is true of the first few together.
  prove every count in 0..=call.steps.size {
    steps = call.steps[..count]
    saved = steps.sum(step => step.duration()) - steps.sum(step => step_time(step, owner, cuts))
    saved * 100 <= steps.sum(step => waited_for_in_step(step, owner, speedup.service)) * speedup.cut
  }
}

// The same goes on top of any other cuts, for the service's time on the chain that they leave.
pub proof fn adds_at_most_its_share(call: Call, others: Cuts, speedup: Speedup) {
  require others.to(speedup.service) == 0
  claim (call_time(call, others) - call_time(call, others.including(speedup))) * 100
    <= wait_left(call, others, speedup.service) * speedup.cut

  (owner, cuts) = (call.operation.service, others.including(speedup))
  prove every step in call.steps {
    (step_time(step, owner, others) - step_time(step, owner, cuts)) * 100
      <= wait_left_in_step(step, owner, others, speedup.service) * speedup.cut
  } by {
    if step is :wait(calls) and slowest_left(calls, others) is some(at) {
      adds_at_most_its_share(calls[at], others, speedup)
    }
  }

  prove every count in 0..=call.steps.size {
    steps = call.steps[..count]
    saved = steps.sum(step => step_time(step, owner, others))
      - steps.sum(step => step_time(step, owner, cuts))
    saved * 100
      <= steps.sum(step => wait_left_in_step(step, owner, others, speedup.service)) * speedup.cut
  }
}

// Even all of a side's services at once save no more than the request waited for them.
pub proof fn side_saves_at_most_its_wait(call: Call, side: Side) {
  claim call.duration - call_time(call, instant(side)) <= side_wait(call, side)

  (owner, cuts) = (call.operation.service, instant(side))
  prove every step in call.steps {
    step.duration() - step_time(step, owner, cuts) <= side_wait_in_step(step, owner, side)
  } by {
    if step is :wait(calls) and slowest(calls) is some(at) {
      side_saves_at_most_its_wait(calls[at], side)
    }
  }

  // The side's wait is the same whether it's added up step by step or service by service.
  sum_by_rows_or_columns(
    call.steps,
    Service.all,
    (step, service) => if service.side() == side {
      waited_for_in_step(step, owner, service)
    } else {
      0
    },
    step => side_wait_in_step(step, owner, side),
    service => if service.side() == side { waited_for(call, service) } else { 0 },
  )
}

pub spec fn side_wait(call: Call, side: Side) -> Int {
  Service.all.sum(service => if service.side() == side { waited_for(call, service) } else { 0 })
}

spec fn side_wait_in_step(step: Step, owner: Service, side: Side) -> Int {
  Service.all.sum(service => if service.side() == side {
    waited_for_in_step(step, owner, service)
  } else {
    0
  })
}

// With no cuts, a request takes as long as it did.
pub proof fn nothing_saves_nothing(call: Call) {
  claim call_time(call, no_cuts) == call.duration

  never_slower(call, no_cuts)
  nothing = Speedup { service: :checkout, cut: 0 }
  saves_at_most_its_share(call, nothing)
}

// No cuts ever make a request slower.
pub proof fn never_slower(call: Call, cuts: Cuts) {
  claim call_time(call, cuts) <= call.duration

  prove every step in call.steps {
    step_time(step, call.operation.service, cuts) <= step.duration()
  } by {
    if step is :wait(calls) {
      prove every child in calls { call_time(child, cuts) <= child.duration } by {
        never_slower(child, cuts)
      }
    }
  }
}

// Adding or deepening cuts never slows a request.
pub proof fn deeper_is_no_worse(call: Call, light: Cuts, deep: Cuts) {
  require every service: Service { light.to(service) <= deep.to(service) }
  claim call_time(call, deep) <= call_time(call, light)

  owner = call.operation.service
  prove every step in call.steps {
    step_time(step, owner, deep) <= step_time(step, owner, light)
  } by {
    if step is :wait(calls) {
      prove every child in calls { call_time(child, deep) <= call_time(child, light) } by {
        deeper_is_no_worse(child, light, deep)
      }
    }
  }
}
