import ./plans { together }
import ./replays { Speedup, instant }
import ./samples { Sketch, Tweak, two_orders }
import ./timings { replayed_durations }

test "the wait moves to Shipping, and off the Database that Pricing called" {
  expect shifts(two_orders(), instant(:pricing), [:pricing]) == [
    Shift { service: :pricing, change: -100 },
    Shift { service: :shipping, change: 160 },
    Shift { service: :database, change: -100 },
  ]
}

test "a service that nobody waits for is still listed, with no change" {
  expect shifts(two_orders(), instant(:email), [:email]) == [Shift { service: :email, change: 0 }]
}

test "the leading services come first and in their order, however their waits change" {
  cuts =
    together([Speedup { service: :pricing, cut: 100 }, Speedup { service: :checkout, cut: 50 }])
  expect shifts(two_orders(), cuts, [:checkout, :email, :pricing]) == [
    Shift { service: :checkout, change: -30 },
    Shift { service: :email, change: 0 },
    Shift { service: :pricing, change: -100 },
    Shift { service: :shipping, change: 160 },
    Shift { service: :database, change: -100 },
  ]
}

test "the shifts add up to the change in duration" (sketch: Sketch, tweaks: List<Tweak>) {
  one = [Request(1, :baseline, sketch.call())]
  cuts = together(tweaks.map(tweak => tweak.speedup()))
  expect shifts(one, cuts, []).sum(shift => shift.change)
    == replayed_durations(one, cuts)[0] - one[0].trace.duration
}
