import ./plans { together }
import ./samples { Sketch, Tweak, leaf, small_order }

fn two_orders() -> List<Request> {
  [Request(1, :baseline, small_order()), Request(2, :baseline, small_order())]
}

test "the gain levels off where Shipping becomes the slowest" {
  gains = Gains(two_orders(), no_cuts, :pricing).curve(two_orders())
  expect gains[..9] == [0, 4, 10, 14, 20, 24, 30, 34, 40]
  expect gains[9..] == List.filled(12, 40)
}

test "the curve is of just the selected requests" {
  all = two_orders()
    + [Request(3, :baseline, Call(:place_order, [:wait([leaf(:quote_prices, 200)])]))]
  gains = Gains(all, no_cuts, :pricing)
  expect gains.curve(all[2..]) == List.filled_by(21, step => 10 * step)
  expect gains.curve(all[1..])[20] == 220
  expect gains.curve([]) == List.filled(21, 0)
}

test "once Pricing is out of its way, Shipping has a wait and a curve of its own" {
  orders = two_orders()
  expect Gains(orders, no_cuts, :shipping).whole_wait(orders) == 0

  // An instant Pricing still waits 50 ticks for the Database, and Shipping takes 80.
  gains = Gains(orders, Speedup { service: :pricing, cut: 100 }.alone(), :shipping)
  expect (gains.whole_wait(orders), gains.whole_wait(orders[1..])) == (160, 80)
  expect gains.curve(orders) == List.filled_by(21, step => min(8 * step, 60))
}

test "the wait moves to Shipping, and off the Database that Pricing called" {
  expect shifts(two_orders(), Speedup { service: :pricing, cut: 100 }.alone(), [:pricing]) == [
    Shift { service: :pricing, change: -100 },
    Shift { service: :shipping, change: 160 },
    Shift { service: :database, change: -100 },
  ]
}

test "a service that nobody waits for is still listed, with no change" {
  expect shifts(two_orders(), Speedup { service: :email, cut: 100 }.alone(), [:email])
    == [Shift { service: :email, change: 0 }]
}

test "the leading services come first and in their order, however their waits change" {
  cuts =
    together([Speedup { service: :pricing, cut: 100 }, Speedup { service: :checkout, cut: 50 }])
  expect shifts(two_orders(), cuts, [:checkout, :email, :pricing]) == [
    Shift { service: :checkout, change: -30 },
    Shift { service: :email, change: 0 },
    Shift { service: :pricing, change: -100 },
    Shift { service: :shipping, change: 160 },
    Shift { service: :database, change: -100 },
  ]
}

test "the shifts add up to the change in duration" (sketch: Sketch, tweaks: List<Tweak>) {
  one = [Request(1, :baseline, sketch.call())]
  cuts = together(tweaks.map(tweak => tweak.speedup()))
  expect shifts(one, cuts, []).sum(shift => shift.change)
    == replayed_durations(one, cuts)[0] - one[0].trace.duration
}
