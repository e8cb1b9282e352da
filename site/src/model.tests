// A plain model to check the page against. It finds a chain as a tracing tool would, from nothing
// but timestamps, and shares no code with chains.stet or replays.stet.
import ./chains { critical_chain }
import ./replays { Percent, Speedup, replay }
import ./samples { Kind, Sketch, operations }
import ./services { Operation, Service }
import ./traces { Call }

// `children` are the calls that it waited for.
pub data Timed { operation: Operation, start: Int, end: Int, children: List<Timed> }
pub data Blame { operation: Operation, start: Int, end: Int }

pub const unchanged = Speedup { service: :checkout, cut: 0 }

pub fn timed(call: Call, speedup: Speedup = unchanged, start: Int = 0) -> Timed {
  cut = if call.operation.service == speedup.service { speedup.cut } else { 0 }
  var now = start, children = List<Timed>()
  for step in call.steps {
    if step is :work(time) { now += (time * (100 - cut)).ceil_div(100) }
    if step is :wait(calls) {
      children.append(calls.map(child => timed(child, speedup, now)))
    }

    for child in children { now = max(now, child.end) }
  }

  Timed { operation: call.operation, start, end: now, children }
}

// Walks back from the end, each time into the child that ended most recently.
pub fn Timed.blames(self) -> List<Blame> {
  var found = List<Blame>(), now = @end
  loop {
    ended = @children.filter(child => child.start < child.end <= now)
    latest = ended.sorted_by(child => -child.end)
    if latest.is_empty() { break }
    found =
      latest[0].blames() + [Blame { operation: @operation, start: latest[0].end, end: now }] + found
    now = latest[0].start
  }

  found.insert(0, Blame { operation: @operation, start: @start, end: now })
  found.filter(blame => blame.start < blame.end)
}

pub fn time_of(blames: [Blame], service: Service) -> Int {
  blames.filter(blame => blame.operation.service == service).sum(blame => blame.end - blame.start)
}

// Writes an average that's under a second, as the page should.
pub fn mean_text(total: Int, count: Int) -> Text {
  "{((F64(total) / F64(count)).round() / 10.0).to_fixed(1)} ms"
}

// Timestamps don't show where one step of work meets the next, so chains are compared tick by tick.
fn moments(service: Service, start: Int, end: Int) -> List<(Int, Service)> {
  List.filled_by(end - start, i => (start + i, service))
}

test "a replay's chain is the one that its timestamps give" (
  sketch: Sketch,
  kind: Kind,
  cut: Percent,
) {
  speedup = Speedup { service: operations[kind].service, cut }
  chain = critical_chain(replay(sketch.call(), speedup))
  blames = timed(sketch.call(), speedup).blames()
  expect chain.flat_map(piece => moments(piece.service, piece.start, piece.end))
    == blames.flat_map(blame => moments(blame.operation.service, blame.start, blame.end))
}
