// What each row of a plan saves a selection of requests, by itself and on top of the rows above it.
import ./forecasts { replayed_durations }
import ./histograms { is_percentile, p95_of }
import ./plans { Plan, together }
import ./replays { Speedup }
import ./requests { Request, are_numbered_in_order }
import ./timings { Timings, total_time }

// `alone` and `adds` are totals for the selection, so nothing here has been rounded.
pub data Payoff { alone: Int, adds: Int, p95: Int }
pub data Payoffs { rows: List<Payoff>, total: Int }

// The replays that one row's figures come from.
data Stage { alone: Timings, so_far: Timings }

pub type PlanReplays {
  stages: List<Stage>,
  requests: ProofOnly<List<Request>>,
  plan: ProofOnly<Plan>,
}
  claim @stages.size == @plan.rows.size
  claim every at, stage in @stages {
    stage.alone.are_of(@requests, @plan.rows[at].alone())
      and stage.so_far.are_of(@requests, together(@plan.rows[..at + 1]))
  }

pub fn PlanReplays.new(requests: [Request], plan: Plan) -> PlanReplays {
  require are_numbered_in_order(requests)
  claim identical(result.requests, requests) and identical(result.plan, plan)

  stages = List.filled_by(plan.rows.size, at => Stage {
    alone: Timings(requests, plan.rows[at].alone()),
    so_far: Timings(requests, together(plan.rows[..at + 1])),
  })

  PlanReplays { stages, requests: proof_only(requests), plan: proof_only(plan) }
}

spec fn recorded_time(requests: [Request]) -> Int {
  requests.sum(request => request.trace.duration)
}

spec fn Payoff.is_of(self, selected: [Request], rows: [Speedup], at: Int) -> Bool {
  require 0 <= at < rows.size

  (above, so_far) = (together(rows[..at]), together(rows[..at + 1]))
  @alone == recorded_time(selected) - total_time(selected, rows[at].alone())
    and @adds == total_time(selected, above) - total_time(selected, so_far)
    and is_percentile(@p95, replayed_durations(selected, so_far), 95)
}

// With nothing selected, there are no figures.
pub fn PlanReplays.payoffs(self, selected: [Request]) -> Payoffs? {
  spec were_replayed = every request in selected { @requests.has(request) }
  claim (result is none) == selected.is_empty()
  claim if were_replayed and result is some(found) {
    found.rows.size == @plan.rows.size
      and every at, row in found.rows { row.is_of(selected, @plan.rows, at) }
  }

  // The rows' "Adds" sum exactly to the total, which is what replaying the whole plan saves.
  claim if result is some(found) { found.rows.sum(row => row.adds) == found.total }
  claim if were_replayed and result is some(found) {
    found.total == recorded_time(selected) - total_time(selected, @plan.cuts())
  }

  if selected.is_empty() { return none }
  recorded = selected.sum(request => Int(request.trace.duration))
  var rows = List<Payoff>(), before = recorded
  for stage in @stages {
    durations = stage.so_far.durations(selected)
    after = durations.sum(time => Int(time))
    alone = recorded - stage.alone.durations(selected).sum(time => Int(time))
    rows.push(Payoff { alone, adds: before - after, p95: p95_of(durations) })
    before = after
  }

  Payoffs { rows, total: recorded - before }
}
