import ./replays { instant }
import ./samples { leaf, two_orders }

test "the gain levels off where Shipping becomes the slowest" {
  gains = Gains(two_orders(), no_cuts, :pricing).curve(two_orders())
  expect gains[..9] == [0, 4, 10, 14, 20, 24, 30, 34, 40]
  expect gains[9..] == List.filled(12, 40)
}

test "the curve is of just the selected requests" {
  all = two_orders()
    + [Request(3, :baseline, Call(:place_order, [:wait([leaf(:quote_prices, 200)])]))]
  gains = Gains(all, no_cuts, :pricing)
  expect gains.curve(all[2..]) == List.filled_by(21, step => 10 * step)
  expect gains.curve(all[1..])[20] == 220
  expect gains.curve([]) == List.filled(21, 0)
}

test "once Pricing is out of its way, Shipping has a wait and a curve of its own" {
  orders = two_orders()
  expect Gains(orders, no_cuts, :shipping).whole_wait(orders) == 0

  // An instant Pricing still waits 50 ticks for the Database, and Shipping takes 80.
  gains = Gains(orders, instant(:pricing), :shipping)
  expect (gains.whole_wait(orders), gains.whole_wait(orders[1..])) == (160, 80)
  expect gains.curve(orders) == List.filled_by(21, step => min(8 * step, 60))
}
