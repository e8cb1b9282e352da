// A request's critical chain is the work that decided its duration. At each moment, that's the work
// of just one call, and everything else is either waiting for it or has time to spare.
import ./services { Service }
import ./traces { Call, Step, Ticks, slowest }

// A stretch of time for which one service held up the request.
pub data Piece { service: Service, start: Ticks, end: Ticks }

pub fn Piece.duration(self) -> Int { @end - @start }

// Returns the critical chain of a call that begins at `start`.
pub fn critical_chain(call: Call, start: Ticks = 0) -> List<Piece> {
  // The pieces add up exactly to the call's duration.
  claim result.sum(piece => piece.duration()) == call.duration

  // No moment is counted twice, and none is counted that's outside the call.
  claim are_apart(result) and are_within(result, start, start + call.duration)

  var pieces = List<Piece>(), now = start
  for at, step in call.steps {
    invariant now == start + call.steps[..at].sum(done => done.duration())
    invariant pieces.sum(piece => piece.duration()) == now - start
    invariant are_apart(pieces) and are_within(pieces, start, now)

    pieces.append(step_chain(step, call.operation.service, now))
    now += step.duration()
  }

  pieces
}

fn step_chain(step: Step, owner: Service, start: Ticks) -> List<Piece> {
  claim result.sum(piece => piece.duration()) == step.duration()
  claim are_apart(result) and are_within(result, start, start + step.duration())

  match step {
    :work(time) if time > 0 => [Piece { service: owner, start, end: start + time }]
    :wait(calls) if slowest(calls) is some(at) => critical_chain(calls[at], start)
    else => []
  }
}

pub spec fn are_apart(pieces: [Piece]) -> Bool {
  every later in 0..pieces.size {
    every earlier in 0..later { pieces[earlier].end <= pieces[later].start }
  }
}

pub spec fn are_within(pieces: [Piece], start: Int, end: Int) -> Bool {
  every piece in pieces { start <= piece.start < piece.end <= end }
}
