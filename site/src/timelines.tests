import ./chains { critical_chain }
import ./samples { Sketch, leaf, small_order }

test "each call is placed in time, and is critical, has time to spare or isn't waited for" {
  expect timeline(small_order())
      .map(span => (span.operation, span.start, span.duration, span.standing))
    == [
      (:place_order, 0, 130, :critical),
      (:quote_prices, 10, 100, :critical),
      (:read_rows, 40, 50, :critical),
      (:find_rates, 10, 80, :spare(20)),
      (:send_receipt, 110, 500, :unawaited),
    ]
}

test "a call has its caller's time to spare as well as its own" {
  rates = Call(:find_rates, [:wait([leaf(:quote_rate, 30), leaf(:quote_rate, 25)])])
  trace = Call(:place_order, [:wait([rates, leaf(:approve_charge, 100)])])
  expect timeline(trace).map(span => span.standing)
    == [:critical, :spare(70), :spare(70), :spare(75), :critical]
}

test "the holdups are just the pieces of the critical chain" (sketch: Sketch) {
  holdups = timeline(sketch.call())
    .flat_map(span => span.holdups.map(((start, end)) => (start, end, span.operation.service)))
  expect holdups.sorted_by(holdup => holdup.0)
    == critical_chain(sketch.call()).map(piece => (Int(piece.start), Int(piece.end), piece.service))
}

// Adds work to the end of one call. `to_skip` counts down to it, in the order of the rows.
fn slowed(call: Call, edit to_skip: Int, delay: Int) -> Call {
  is_chosen = to_skip == 0
  to_skip -= 1
  var steps = copy call.steps
  for at, step in call.steps {
    if step is :send(sent) { steps[at] = :send(slowed(sent, edit to_skip, delay)) }
    if step is :wait(calls) {
      steps[at] = :wait(calls.map(child => slowed(child, edit to_skip, delay)))
    }
  }

  if is_chosen { steps.push(:work(delay)) }
  Call(call.operation, steps)
}

fn time_lost(trace: Call, row: Int, delay: Int) -> Int {
  var to_skip = row
  slowed(trace, edit to_skip, delay).duration - trace.duration
}

test "a call can use up its time to spare, and one tick more delays the request" (sketch: Sketch) {
  set_time_limit(120s)
  trace = sketch.call()
  for row, span in timeline(trace) {
    match span.standing {
      :critical => expect time_lost(trace, row, 1) == 1
      :spare(time) =>
        expect (time_lost(trace, row, time), time_lost(trace, row, time + 1)) == (0, 1)
      :unawaited => expect time_lost(trace, row, trace.duration + 1) == 0
    }
  }
}
