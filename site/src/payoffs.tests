import ./model { tail_of, times_with }
import ./samples { Sketch, Tweak, numbered, plan_of, two_orders }

const pricing = Speedup { service: :pricing, cut: 100 }
const shipping = Speedup { service: :shipping, cut: 50 }

fn payoffs_of(rows: [Speedup]) -> Payoffs? {
  orders = two_orders()
  PlanReplays(orders, plan_of(rows)).payoffs(orders)
}

test "the order of the rows changes who gets the credit, and not the total" {
  expect payoffs_of([pricing, shipping]) == Payoffs {
    rows: [Payoff { alone: 40, adds: 40, p95: 110 }, Payoff { alone: 0, adds: 60, p95: 80 }],
    total: 100,
  }

  expect payoffs_of([shipping, pricing]) == Payoffs {
    rows: [Payoff { alone: 0, adds: 0, p95: 130 }, Payoff { alone: 40, adds: 100, p95: 80 }],
    total: 100,
  }

  expect payoffs_of([]) == Payoffs { rows: [], total: 0 }
}

test "a plan's figures are the model's, for any selection" (
  sketches: List<(Sketch, Bool)>,
  tweaks: List<Tweak>,
) {
  all = numbered(sketches.map(((sketch, _)) => sketch.call()))
  selected = all.filter(request => sketches[request.number - 1].1)
  plan = plan_of(tweaks.map(tweak => tweak.speedup()))
  found = PlanReplays(all, plan).payoffs(selected)
  if selected.is_empty() {
    expect found is none
    return
  }

  recorded = times_with(selected, []).sum()
  rows = List.filled_by(plan.rows.size, at => {
    so_far = times_with(selected, plan.rows[..at + 1])
    Payoff {
      alone: recorded - times_with(selected, [plan.rows[at]]).sum(),
      adds: times_with(selected, plan.rows[..at]).sum() - so_far.sum(),
      p95: tail_of(so_far),
    }
  })

  expect found == Payoffs { rows, total: recorded - times_with(selected, plan.rows).sum() }
}
