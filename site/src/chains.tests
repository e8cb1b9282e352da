import ./samples { leaf, small_order }

test "the chain goes through the slowest parallel call, and leaves out the rest" {
  expect critical_chain(small_order()) == [
    Piece { service: :checkout, start: 0, end: 10 },
    Piece { service: :pricing, start: 10, end: 40 },
    Piece { service: :database, start: 40, end: 90 },
    Piece { service: :pricing, start: 90, end: 110 },
    Piece { service: :checkout, start: 110, end: 130 },
  ]
}

test "two calls that end together are counted once" {
  call = Call(:place_order, [:wait([leaf(:assess_risk, 70), leaf(:approve_charge, 70)])])
  expect critical_chain(call) == [Piece { service: :fraud, start: 0, end: 70 }]
}

test "a call that takes no time has an empty chain" {
  call = Call(:place_order, [:work(0), :wait([]), :send(leaf(:send_receipt, 9))])
  expect critical_chain(call).is_empty()
}
