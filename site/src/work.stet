// A service's own work, whether or not anybody waited for it, and what a cut does to that.
import ./chains { waited_for, waited_for_in_step }
import ./replays { Cuts, Speedup, is_replay, step_time }
import ./services { Operation, Service }
import ./traces { Call, Step, Ticks }

pub spec fn work_in(call: Call, service: Service) -> Int {
  call.steps.sum(step => work_in_step(step, call.operation.service, service))
}

pub spec fn work_in_step(step: Step, owner: Service, service: Service) -> Int {
  match step {
    :work(time) => if owner == service { time } else { 0 }
    :wait(calls) => calls.sum(call => work_in(call, service))
    :send(call) => work_in(call, service)
  }
}

pub fn work_by_service(trace: Call) -> List<Int> {
  claim result.size == Service.all.size
  claim every service: Service { result[Int(service)] == work_in(trace, service) }

  var totals = List.filled(Service.all.size, 0)
  add_work(edit totals, trace)
  totals
}

fn add_work(edit totals: List<Int>, call: Call) {
  proved require totals.size == Service.all.size
  claim totals.size == old totals.size
  claim every service: Service {
    totals[Int(service)] == (old totals)[Int(service)] + work_in(call, service)
  }

  for step in call.steps {
    match step {
      :work(time) => totals[Int(call.operation.service)] += time
      :wait(calls) => for child in calls { add_work(edit totals, child) }
      :send(child) => add_work(edit totals, child)
    }
  }
}

// A request never waits for a service for longer than it works.
pub proof fn waits_only_for_work(call: Call, service: Service) {
  claim 0 <= waited_for(call, service) <= work_in(call, service)

  owner = call.operation.service
  prove every step in call.steps {
    0 <= waited_for_in_step(step, owner, service) <= work_in_step(step, owner, service)
  } by {
    if step is :send(child) { waits_only_for_work(child, service) }
    if step is :wait(calls) {
      prove every child in calls { 0 <= waited_for(child, service) <= work_in(child, service) } by {
        waits_only_for_work(child, service)
      }
    }
  }
}

// A replay leaves the work of every service with no cut as it was.
pub proof fn spares_other_services(replayed: Call, call: Call, cuts: Cuts, other: Service) {
  require is_replay(replayed, call, cuts) and cuts.to(other) == 0
  claim work_in(replayed, other) == work_in(call, other)

  owner = call.operation.service
  prove every at, step in call.steps {
    work_in_step(replayed.steps[at], owner, other) == work_in_step(step, owner, other)
  } by {
    if step is :send(sent) and replayed.steps[at] is :send(resent) {
      spares_other_services(resent, sent, cuts, other)
    }

    if step is :wait(calls) and replayed.steps[at] is :wait(replays) {
      prove every i in 0..calls.size { work_in(replays[i], other) == work_in(calls[i], other) } by {
        spares_other_services(replays[i], calls[i], cuts, other)
      }
    }
  }
}

// A whole cut leaves none of the service's work, even in a call that nobody waits for.
pub proof fn leaves_no_work(replayed: Call, call: Call, cuts: Cuts, service: Service) {
  require is_replay(replayed, call, cuts) and cuts.to(service) == 100
  claim work_in(replayed, service) == 0

  prove every at, step in call.steps {
    work_in_step(replayed.steps[at], call.operation.service, service) == 0
  } by {
    if step is :send(sent) and replayed.steps[at] is :send(resent) {
      leaves_no_work(resent, sent, cuts, service)
    }

    if step is :wait(calls) and replayed.steps[at] is :wait(replays) {
      prove every i in 0..calls.size { work_in(replays[i], service) == 0 } by {
        leaves_no_work(replays[i], calls[i], cuts, service)
      }
    }
  }
}

// Time at the bank or a carrier is never the work of one of the shop's services, or a wait for one,
// and no cut to one shortens it, whatever else is cut. Every total and every replay is made of such
// steps.
pub proof fn outside_time_is_not_the_shops(
  operation: Operation,
  time: Ticks,
  speedup: Speedup,
  others: Cuts,
) {
  require operation is :approve_charge | :quote_rate
  require not speedup.service.is_outside
  claim work_in_step(:work(time), operation.service, speedup.service) == 0
  claim waited_for_in_step(:work(time), operation.service, speedup.service) == 0
  claim step_time(:work(time), operation.service, others.including(speedup))
    == step_time(:work(time), operation.service, others)
}
