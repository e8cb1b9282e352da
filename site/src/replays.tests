import ./chains { critical_chain }
import ./plans { together }
import ./samples { Sketch, leaf, operations, small_order }

fn with_cut(service: Service, cut: Percent) -> Int {
  replayed_duration(small_order(), Speedup { service, cut }.alone())
}

test "a speedup saves time only until another parallel call is the slowest" {
  // Pricing does 50 ticks of work, and ends 20 ticks after Shipping.
  expect with_cut(:pricing, 0) == 130
  expect with_cut(:pricing, 20) == 120
  expect with_cut(:pricing, 40) == 110
  expect with_cut(:pricing, 100) == 110
}

test "the chain moves to the call that has become the slowest" {
  faster = replay(small_order(), Speedup { service: :pricing, cut: 50 }.alone())
  expect critical_chain(faster).map(piece => piece.service) == [:checkout, :shipping, :checkout]
}

test "a service that nobody waits for saves nothing" {
  expect with_cut(:shipping, 100) == 130
  expect with_cut(:email, 100) == 130
}

test "a cut of Email shortens the receipt, though nobody waits for it" {
  faster = replay(small_order(), Speedup { service: :email, cut: 30 }.alone())
  var steps = copy small_order().steps
  steps[2] = :send(leaf(:send_receipt, 350))
  expect faster.steps == steps
}

test "a speedup leaves alone the other services that it calls" {
  expect with_cut(:checkout, 100) == 100
}

test "two cuts save more together than apart, where each was in the other's way" {
  (pricing, shipping) =
    (Speedup { service: :pricing, cut: 100 }, Speedup { service: :shipping, cut: 50 })
  expect (with_cut(:pricing, 100), with_cut(:shipping, 50)) == (110, 130)
  expect replayed_duration(small_order(), together([pricing, shipping])) == 80
}

test "on top of another cut, a speedup stops at the parallel call as that cut leaves it" {
  // Shipping now takes 60 ticks, and Pricing's call can get down to Database's 50.
  others = Speedup { service: :shipping, cut: 25 }.alone()
  cuts: List<Percent> = [0, 60, 80, 100]
  expect cuts.map(cut => {
    Int(replayed_duration(small_order(), others.including(Speedup { service: :pricing, cut })))
  }) == [130, 100, 90, 90]
}

test "a second cut of a service takes the place of the first" {
  halved = Speedup { service: :checkout, cut: 50 }
  expect replayed_duration(small_order(), together([halved, halved])) == 115
}

test "a cut of nothing replays the same trace" (sketch: Sketch) {
  service = operations[sketch.kind].service
  expect replay(sketch.call(), Speedup { service, cut: 0 }.alone()) == sketch.call()
}
