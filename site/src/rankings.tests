import ./samples { leaf, small_order }
import ./traces { Call }

test "the services are ranked by their average wait, and ties keep the services' order" {
  other = Call(:place_order, [:work(1), :wait([leaf(:quote_rate, 40), leaf(:quote_rate, 70)])])
  rows = rank(Profile(small_order()).plus(Profile(other)))
  expect rows.filter(row => row.work > 0) == [
    Rank { service: :carrier, waited: 35, work: 55, gain: 35 },
    Rank { service: :pricing, waited: 25, work: 25, gain: 10 },
    Rank { service: :database, waited: 25, work: 25, gain: 10 },
    Rank { service: :checkout, waited: 16, work: 16, gain: 16 },
    Rank { service: :shipping, waited: 0, work: 40, gain: 0 },
    Rank { service: :email, waited: 0, work: 250, gain: 0 },
  ]
}

test "no requests have no ranking" { expect rank(Profile.empty()).is_empty() }

test "the findings pass over outside services, and a tie goes to the longer wait" {
  rows = [
    Rank { service: :bank, waited: 90, work: 90, gain: 90 },
    Rank { service: :carrier, waited: 80, work: 95, gain: 80 },
    Rank { service: :database, waited: 40, work: 60, gain: 10 },
    Rank { service: :fraud, waited: 30, work: 30, gain: 20 },
    Rank { service: :cart, waited: 20, work: 60, gain: 20 },
  ]

  expect busiest(rows) == rows[2]
  expect best_to_speed_up(rows) == rows[3]
}
