// What each row of a plan saves a selection of requests, by itself and on top of the rows above it.
import ./caches { were_replayed }
import ./plans { Plan, together }
import ./replays { Cuts, Speedup, no_cuts }
import ./requests { Request, recorded_time, total_time }
import ./savings { deeper_is_no_worse, nothing_saves_nothing }
import ./services { Service }
import ./timings { Timings, is_p95 }

// `alone` and `adds` are totals for the selection, so nothing here has been rounded.
pub data Payoff { alone: Int, adds: Int, p95: Int }
pub data Payoffs { rows: List<Payoff>, total: Int }

// The replays that one row's figures come from.
data Stage { alone: Timings, so_far: Timings }

pub type PlanReplays {
  stages: List<Stage>,
  requests: ProofOnly<List<Request>>,
  plan: ProofOnly<Plan>,
}
  claim @stages.size == @plan.rows.size
  claim every at, stage in @stages {
    stage.alone.are_of(@requests, @plan.rows[at].alone())
      and stage.so_far.are_of(@requests, together(@plan.rows[..at + 1]))
  }

pub fn PlanReplays.new(requests: [Request], plan: Plan) -> PlanReplays {
  claim identical(result.requests, requests) and identical(result.plan, plan)

  stages = List.filled_by(plan.rows.size, at => Stage {
    alone: Timings(requests, plan.rows[at].alone()),
    so_far: Timings(requests, together(plan.rows[..at + 1])),
  })

  PlanReplays { stages, requests: proof_only(requests), plan: proof_only(plan) }
}

spec fn Payoff.is_of(self, selected: [Request], rows: [Speedup], at: Int) -> Bool {
  require 0 <= at < rows.size

  (above, so_far) = (together(rows[..at]), together(rows[..at + 1]))
  @alone == recorded_time(selected) - total_time(selected, rows[at].alone())
    and @adds == total_time(selected, above) - total_time(selected, so_far)
    and is_p95(@p95, selected, so_far)
}

// With nothing selected, there are no figures.
pub fn PlanReplays.payoffs(self, selected: [Request]) -> Payoffs? {
  claim (result is none) == selected.is_empty()
  claim if were_replayed(selected, @requests) and result is some(found) {
    found.rows.size == @plan.rows.size
      and every at, row in found.rows { row.is_of(selected, @plan.rows, at) }
  }

  // The rows' "Adds" sum exactly to the total, which is what replaying the whole plan saves.
  claim if result is some(found) { found.rows.sum(row => row.adds) == found.total }
  claim if were_replayed(selected, @requests) and result is some(found) {
    found.total == recorded_time(selected) - total_time(selected, @plan.cuts())
  }

  if selected.is_empty() { return none }
  recorded = selected.sum(request => Int(request.trace.duration))
  var rows = List<Payoff>(), before = recorded
  proof starts_as_recorded(selected)
  for at, stage in @stages {
    invariant rows.size == at and rows.sum(row => row.adds) == recorded - before
    invariant if were_replayed(selected, @requests) {
      before == total_time(selected, together(@plan.rows[..at]))
        and every done, row in rows { row.is_of(selected, @plan.rows, done) }
    }

    after = stage.so_far.total(selected)
    alone = recorded - stage.alone.total(selected)
    rows.push(Payoff { alone, adds: before - after, p95: stage.so_far.p95(selected) })
    before = after
  }

  Payoffs { rows, total: recorded - before }
}

proof fn starts_as_recorded(selected: [Request]) {
  claim total_time(selected, no_cuts) == recorded_time(selected)

  if selected.last() is some(last) {
    starts_as_recorded(selected[..selected.size - 1])
    nothing_saves_nothing(last.trace)
  }
}

// The whole plan saves the same in any order of its rows.
pub proof fn any_order_saves_the_same(plan: Plan, reordered: Plan, selected: [Request]) {
  require is_permutation(plan.rows, reordered.rows)
  claim total_time(selected, plan.cuts()) == total_time(selected, reordered.cuts())

  prove every service: Service { plan.cuts().to(service) == reordered.cuts().to(service) }
}

// No row slows the requests down, so "Adds" is never below nothing.
pub proof fn no_row_adds_time(plan: Plan, at: Size, selected: [Request]) {
  require at < plan.rows.size
  claim total_time(selected, together(plan.rows[..at + 1]))
    <= total_time(selected, together(plan.rows[..at]))

  deeper_saves_no_less(selected, together(plan.rows[..at]), together(plan.rows[..at + 1]))
}

proof fn deeper_saves_no_less(selected: [Request], light: Cuts, deep: Cuts) {
  require every service: Service { light.to(service) <= deep.to(service) }
  claim total_time(selected, deep) <= total_time(selected, light)

  if selected.last() is some(last) {
    deeper_saves_no_less(selected[..selected.size - 1], light, deep)
    deeper_is_no_worse(last.trace, light, deep)
  }
}
