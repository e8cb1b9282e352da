// A request's critical chain is the work that decided its duration. At each moment, that's the work
// of just one call, and everything else is either waiting for it or has time to spare.
import ./services { Service }
import ./traces { Call, Step, Ticks, slowest }

// A stretch of time for which one service held up the request.
pub data Piece { service: Service, start: Ticks, end: Ticks }

pub fn Piece.duration(self) -> Int { @end - @start }

// Returns the critical chain of a call that begins at `start`.
pub fn critical_chain(call: Call, start: Ticks = 0) -> List<Piece> {
  // The pieces add up exactly to the call's duration.
  claim result.sum(piece => piece.duration()) == call.duration

  // No moment is counted twice, and none is counted that's outside the call.
  claim are_apart(result) and are_within(result, start, start + call.duration)
  claim every service: Service { time_in(result, service) == waited_for(call, service) }

  owner = call.operation.service
  var pieces = List<Piece>(), now = start
  for at, step in call.steps {
    // `now` is when this step begins.
    invariant now == start + call.steps[..at].sum(done => done.duration())

    // The pieces so far fill all of the time up to now.
    invariant pieces.sum(piece => piece.duration()) == now - start
    invariant are_apart(pieces) and are_within(pieces, start, now)
    invariant every service: Service {
      time_in(pieces, service)
        == call.steps[..at].sum(done => waited_for_in_step(done, owner, service))
    }

    pieces.append(step_chain(step, owner, now))
    now += step.duration()
  }

  pieces
}

fn step_chain(step: Step, owner: Service, start: Ticks) -> List<Piece> {
  claim result.sum(piece => piece.duration()) == step.duration()
  claim are_apart(result) and are_within(result, start, start + step.duration())
  claim every service: Service {
    time_in(result, service) == waited_for_in_step(step, owner, service)
  }

  match step {
    :work(time) if time > 0 => [Piece { service: owner, start, end: start + time }]
    :wait(calls) if slowest(calls) is some(at) => critical_chain(calls[at], start)
    else => []
  }
}

// How long a call is held up by one service's own work.
pub spec fn waited_for(call: Call, service: Service) -> Int {
  call.steps.sum(step => waited_for_in_step(step, call.operation.service, service))
}

pub spec fn waited_for_in_step(step: Step, owner: Service, service: Service) -> Int {
  match step {
    :work(time) if owner == service => time
    :wait(calls) if slowest(calls) is some(at) => waited_for(calls[at], service)
    else => 0
  }
}

// How much of a chain is one service's.
pub spec fn time_in(pieces: [Piece], service: Service) -> Int {
  pieces.sum(piece => if piece.service == service { piece.duration() } else { 0 })
}

pub spec fn are_apart(pieces: [Piece]) -> Bool {
  every later in 0..pieces.size {
    every earlier in 0..later { pieces[earlier].end <= pieces[later].start }
  }
}

pub spec fn are_within(pieces: [Piece], start: Int, end: Int) -> Bool {
  every piece in pieces { start <= piece.start < piece.end <= end }
}
