import ./model { joint_figures, sides }
import ./requests { profile_of }
import ./samples { Sketch, leaf, numbered, small_order }
import ./traces { Call }

test "the services are ranked by their average wait, and ties keep the services' order" {
  other = Call(:place_order, [:work(1), :wait([leaf(:quote_rate, 40), leaf(:quote_rate, 70)])])
  rows = rank(Profile(small_order()).plus(Profile(other)))
  expect rows.filter(row => row.times.work > 0) == [
    Rank { service: :carrier, times: Times { waited: 35, work: 55, can_save: 35 } },
    Rank { service: :pricing, times: Times { waited: 25, work: 25, can_save: 10 } },
    Rank { service: :database, times: Times { waited: 25, work: 25, can_save: 10 } },
    Rank { service: :checkout, times: Times { waited: 16, work: 16, can_save: 16 } },
    Rank { service: :shipping, times: Times { waited: 0, work: 40, can_save: 0 } },
    Rank { service: :email, times: Times { waited: 0, work: 250, can_save: 0 } },
  ]
}

test "no requests have no ranking" { expect rank(Profile.empty()).is_empty() }
test "no requests have no totals" { expect totals(Profile.empty()).is_empty() }

test "a total can save more than its rows do, where each was in the other's way" {
  profile = Profile(small_order())
  expect rank(profile).sum(row => row.times.can_save) == 70
  expect totals(profile) == [
    Total { side: :shop, times: Times { waited: 130, work: 710, can_save: 130 } },
    Total { side: :outside, times: Times { waited: 0, work: 0, can_save: 0 } },
  ]
}

test "a total can save less than its rows do, where they share the same lead" {
  fraud = Call(:assess_risk, [:work(30), :wait([leaf(:read_rows, 30)])])
  profile = Profile(Call(:place_order, [:wait([fraud, leaf(:approve_charge, 50)])]))
  expect rank(profile).sum(row => row.times.can_save) == 20
  expect totals(profile) == [
    Total { side: :shop, times: Times { waited: 60, work: 60, can_save: 10 } },
    Total { side: :outside, times: Times { waited: 0, work: 50, can_save: 0 } },
  ]
}

test "a total is rounded once, and isn't the sum of its rounded rows" {
  profile = Profile(leaf(:approve_charge, 1)).plus(Profile(leaf(:quote_rate, 1)))
  expect rank(profile).sum(row => row.times.waited) == 2
  expect totals(profile)[1]
    == Total { side: :outside, times: Times { waited: 1, work: 1, can_save: 1 } }
}

test "the totals are those that the timestamps give" (first: Sketch, rest: List<Sketch>) {
  requests = numbered(([first] + rest).map(sketch => sketch.call()))
  shown = totals(profile_of(requests))
  expect shown.size == 2
  for at, total in shown {
    expect joint_figures(requests, sides[at])
        .map(exact => (2 * exact + requests.size) / (2 * requests.size))
      == [total.times.waited, total.times.work, total.times.can_save]
  }
}

test "the findings pass over outside services, and a tie goes to the longer wait" {
  rows = [
    Rank { service: :bank, times: Times { waited: 90, work: 90, can_save: 90 } },
    Rank { service: :carrier, times: Times { waited: 80, work: 95, can_save: 80 } },
    Rank { service: :database, times: Times { waited: 40, work: 60, can_save: 10 } },
    Rank { service: :fraud, times: Times { waited: 30, work: 30, can_save: 20 } },
    Rank { service: :cart, times: Times { waited: 20, work: 60, can_save: 20 } },
  ]

  expect busiest(rows) == rows[2]
  expect best_to_speed_up(rows) == rows[3]
}
