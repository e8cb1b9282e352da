import ./chains { critical_chain }
import ./samples { Sketch, leaf, small_order }

test "each call is placed in time, and is critical, has time to spare or isn't waited for" {
  expect timeline(small_order())
      .map(span => (span.operation, span.start, span.duration, span.standing))
    == [
      (:place_order, 0, 130, :critical),
      (:quote_prices, 10, 100, :critical),
      (:read_rows, 40, 50, :critical),
      (:find_rates, 10, 80, :spare(20)),
      (:send_receipt, 110, 500, :unawaited),
    ]
}

test "a call has its caller's time to spare as well as its own" {
  rates = Call(:find_rates, [:wait([leaf(:ask_carrier, 30), leaf(:ask_carrier, 25)])])
  trace = Call(:place_order, [:wait([rates, leaf(:ask_bank, 100)])])
  expect timeline(trace).map(span => span.standing)
    == [:critical, :spare(70), :spare(70), :spare(75), :critical]
}

test "the holdups are just the pieces of the critical chain" (sketch: Sketch) {
  holdups = timeline(sketch.call())
    .flat_map(span => span.holdups.map(((start, end)) => (start, end, span.operation.service)))
  expect holdups.sorted_by(holdup => holdup.0)
    == critical_chain(sketch.call()).map(piece => (Int(piece.start), Int(piece.end), piece.service))
}
