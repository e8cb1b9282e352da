import ./samples { Tweak, plan_of }

const bank = Speedup { service: :bank, cut: 50 }
const fraud = Speedup { service: :fraud, cut: 30 }
const cart = Speedup { service: :cart, cut: 100 }

test "a new service goes last, and a planned one keeps its row" {
  deeper = Speedup { ..bank, cut: 80 }
  expect plan_of([bank, fraud, cart]).rows == [bank, fraud, cart]
  expect plan_of([bank, fraud, deeper]).rows == [deeper, fraud]
}

test "moving or removing a row leaves the others in order" {
  var plan = plan_of([bank, fraud, cart])
  plan.swap_with_next(1)
  expect plan.rows == [bank, cart, fraud]
  plan.remove(:email)
  plan.remove(:bank)
  expect plan.rows == [cart, fraud]
  expect (plan.cuts().to(:bank), plan.cuts().to(:fraud)) == (0, 30)
}

test "a plan has the same cuts in any order" (tweaks: List<Tweak>) {
  plan = plan_of(tweaks.map(tweak => tweak.speedup()))
  expect plan_of(plan.rows.reversed()).cuts() == plan.cuts()
}
