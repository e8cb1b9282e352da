import ./model { tail_of, times_with }
import ./samples { Sketch, Tweak, numbered, plan_of }

fn best_services(gains: [(Service, Int)]) -> List<Service> {
  best_of(gains.map(((service, gain)) => Suggestion { service, gain })).map(found => found.service)
}

test "the three largest gains are listed, with ties in the fixed order and none of nothing" {
  expect best_services([(:orders, 5), (:fraud, 5), (:email, 9), (:cart, 5)])
    == [:email, :cart, :fraud]
  expect best_services([(:cart, 0), (:orders, 1)]) == [:orders]
  expect best_services([(:cart, 0)]) == [] and best_services([]) == []
}

test "each unplanned service of the shop has the model's gain, for any selection" (
  sketches: List<(Sketch, Bool)>,
  tweaks: List<Tweak>,
) {
  all = numbered(sketches.map(((sketch, _)) => sketch.call()))
  selected = all.filter(request => sketches[request.number - 1].1)
  if selected.is_empty() { return }
  plan = plan_of(tweaks.map(tweak => tweak.speedup()))
  before = times_with(selected, plan.rows)
  var means = List<Suggestion>(), tails = List<Suggestion>()
  for service in Service.all {
    if service is :bank | :carrier or plan.rows.any(row => row.service == service) { continue }
    after = times_with(selected, plan.rows + [Speedup { service, cut: 50 }])
    means.push(Suggestion {
      service,
      gain: (before.sum() - after.sum() + selected.size / 2) / selected.size,
    })

    tails.push(Suggestion { service, gain: tail_of(before) - tail_of(after) })
  }

  trials = Trials(all, plan.cuts())
  expect (trials.gains(selected, :mean), trials.gains(selected, :p95)) == (means, tails)
}
