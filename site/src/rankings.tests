import ./samples { leaf, small_order }
import ./traces { Call }

test "the services are ranked by their average wait, and ties keep the services' order" {
  other = Call(:place_order, [:work(1), :wait([leaf(:ask_carrier, 40), leaf(:ask_carrier, 70)])])
  rows = rank(Profile(small_order()).plus(Profile(other)))
  expect rows.filter(row => row.work > 0) == [
    Rank { service: :shipping, waited: 35, work: 95, gain: 35 },
    Rank { service: :pricing, waited: 25, work: 25, gain: 10 },
    Rank { service: :database, waited: 25, work: 25, gain: 10 },
    Rank { service: :checkout, waited: 16, work: 16, gain: 16 },
    Rank { service: :email, waited: 0, work: 250, gain: 0 },
  ]
}

test "no requests have no ranking" { expect rank(Profile.empty()).is_empty() }
