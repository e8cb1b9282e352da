// A plain model to check the page against. It finds a chain as a tracing tool would, from nothing
// but timestamps, and shares no code with chains.stet or replays.stet.
import ./chains { critical_chain }
import ./plans { together }
import ./replays { Speedup, replay }
import ./requests { Request }
import ./samples { Sketch, Tweak }
import ./services { Operation, Service }
import ./traces { Call }

// `children` are the calls that it waited for, and `sent` are the rest. `path` names the operations
// from the root down to this one.
pub data Timed {
  operation: Operation,
  path: List<Operation>,
  start: Int,
  end: Int,
  children: List<Timed>,
  sent: List<Timed>,
}

pub data Blame { operation: Operation, path: List<Operation>, start: Int, end: Int }

pub const unchanged = Speedup { service: :checkout, cut: 0 }

pub fn timed(call: Call, speedup: Speedup = unchanged) -> Timed { timed_with(call, [speedup]) }

// A later speedup of a service takes the place of an earlier one.
pub fn timed_with(
  call: Call,
  speedups: [Speedup],
  start: Int = 0,
  callers: [Operation] = [],
) -> Timed {
  path = callers + [call.operation]
  cut = speedups.last_where(speedup => speedup.service == call.operation.service)?.cut else 0
  var now = start, children = List<Timed>(), sent = List<Timed>()
  for step in call.steps {
    if step is :work(time) { now += (time * (100 - cut)).ceil_div(100) }
    if step is :send(child) { sent.push(timed_with(child, speedups, now, path)) }
    if step is :wait(calls) {
      children.append(calls.map(child => timed_with(child, speedups, now, path)))
    }

    for child in children { now = max(now, child.end) }
  }

  Timed { operation: call.operation, path, start, end: now, children, sent }
}

pub fn times_with(requests: [Request], speedups: [Speedup]) -> List<Int> {
  requests.map(request => timed_with(request.trace, speedups).end)
}

pub fn median_of(times: [Int]) -> Int { times.sorted()[(times.size - 1) / 2] }

// The slowest time that's left once the slowest twentieth are set aside.
pub fn tail_of(times: [Int]) -> Int { times.sorted().reversed()[times.size / 20] }

// Returns this call and all of those below it.
pub fn Timed.calls(self) -> List<Timed> {
  [self] + (@children + @sent).flat_map(child => child.calls())
}

pub fn Timed.calls_to(self, operation: Operation) -> List<Timed> {
  below = (@children + @sent).flat_map(child => child.calls_to(operation))
  if @operation == operation { [self] + below } else { below }
}

pub fn Timed.call_to(self, operation: Operation) -> Timed {
  [only] = @calls_to(operation) else panic("a checkout makes this call just once")
  only
}

pub fn Timed.duration(self) -> Int { @end - @start }

// Walks back from the end, each time into the child that ended most recently.
pub fn Timed.blames(self) -> List<Blame> {
  var found = List<Blame>(), now = @end
  loop {
    ended = @children.filter(child => child.start < child.end <= now)
    latest = ended.sorted_by(child => -child.end)
    if latest.is_empty() { break }
    found = latest[0].blames()
      + [Blame { operation: @operation, path: @path, start: latest[0].end, end: now }]
      + found
    now = latest[0].start
  }

  found.insert(0, Blame { operation: @operation, path: @path, start: @start, end: now })
  found.filter(blame => blame.start < blame.end)
}

pub fn time_of(blames: [Blame], service: Service) -> Int {
  blames.filter(blame => blame.operation.service == service).sum(blame => blame.end - blame.start)
}

// Returns "Waited", "Work" and "Can save" for some services together, in total for the requests.
pub fn joint_figures(requests: [Request], services: [Service]) -> List<Int> {
  blames = requests.flat_map(request => timed(request.trace).blames())
  whole_cuts = services.map(service => Speedup { service, cut: 100 })
  [
    services.sum(service => time_of(blames, service)),
    requests.sum(request => work_by(request.trace, services)),
    times_with(requests, []).sum() - times_with(requests, whole_cuts).sum(),
  ]
}

fn work_by(call: Call, services: [Service]) -> Int {
  call.steps.sum(step => match step {
    :work(time) => if services.has(call.operation.service) { Int(time) } else { 0 }
    :wait(children) => children.sum(child => work_by(child, services))
    :send(child) => work_by(child, services)
  })
}

// The services of each of the ranking's totals, in the order that they're shown.
pub const sides: List<List<Service>> = [
  Service.all.filter(service => service is not :bank | :carrier),
  [:bank, :carrier],
]

// What the merged tree should say about the calls at one path.
pub data Merged { calls: Int, elapsed: Int, waited: Int, own: Int }

pub fn merged_by_path(roots: [Timed]) -> Map<List<Operation>, Merged> {
  calls = roots.flat_map(root => root.calls())
  blames = roots.flat_map(root => root.blames())
  var found = Map<List<Operation>, Merged>()
  for path in Set.of(calls.map(call => call.path)) {
    here = calls.filter(call => call.path == path)
    below = blames.filter(blame => blame.path.size >= path.size and blame.path[..path.size] == path)
    found[path] = Merged {
      calls: here.size,
      elapsed: here.sum(call => call.end - call.start),
      waited: below.sum(blame => blame.end - blame.start),
      own: below.filter(blame => blame.path == path).sum(blame => blame.end - blame.start),
    }
  }

  found
}

// Writes an average that's under a second, as the page should.
pub fn mean_text(total: Int, count: Int) -> Text {
  "{((F64(total) / F64(count)).round() / 10.0).to_fixed(1)} ms"
}

// Timestamps don't show where one step of work meets the next, so chains are compared tick by tick.
fn moments(service: Service, start: Int, end: Int) -> List<(Int, Service)> {
  List.filled_by(end - start, i => (start + i, service))
}

test "a replay's chain is the one that its timestamps give" (sketch: Sketch, tweaks: List<Tweak>) {
  speedups = tweaks.map(tweak => tweak.speedup())
  chain = critical_chain(replay(sketch.call(), together(speedups)))
  blames = timed_with(sketch.call(), speedups).blames()
  expect chain.flat_map(piece => moments(piece.service, piece.start, piece.end))
    == blames.flat_map(blame => moments(blame.operation.service, blame.start, blame.end))
}
