// Lays out one trace against the clock, a row for each call.
import ./services { Operation }
import ./traces { Call, Step, slowest }

// A call is on the critical chain, or could be so much slower without delaying the request, or
// isn't waited for at all.
pub type Standing = critical | spare(Int) | unawaited

// `holdups` has the start and end of each piece of the critical chain that's this call's own work.
pub data Span {
  id: Text,
  parent: Text?,
  operation: Operation,
  start: Int,
  duration: Int,
  standing: Standing,
  holdups: List<(Int, Int)> = [],
}

spec fn Span.solid_time(self) -> Int { @holdups.sum(((start, end)) => end - start) }

// Each call comes before the calls that it makes.
pub fn timeline(trace: Call) -> List<Span> {
  // The solid pieces add up exactly to the request's duration.
  claim result.sum(span => span.solid_time()) == trace.duration

  root = Span {
    id: "request",
    parent: none,
    operation: trace.operation,
    start: 0,
    duration: trace.duration,
    standing: :critical,
  }

  spans_from(root, trace)
}

fn spans_from(take span: Span, call: Call) -> List<Span> {
  proved require span.holdups.is_empty()
  spec is_critical = (old span).standing == :critical
  claim result.sum(row => row.solid_time()) == if is_critical { call.duration } else { 0 }

  var below = List<Span>(), now = span.start
  for number, step in call.steps {
    invariant span.solid_time() + below.sum(row => row.solid_time())
      == if is_critical { call.steps[..number].sum(done => done.duration()) } else { 0 }

    end = now + step.duration()
    if step is :work(_) and span.standing == :critical and now < end {
      span.holdups.push((now, end))
    }

    calls = calls_of(step, span.standing)
    spec earlier = below.sum(row => row.solid_time())
    for at, (child, standing) in calls {
      invariant below.sum(row => row.solid_time()) == earlier + critical_time(calls[..at])

      id = "{span.id}/{number}.{at}"
      below.append(
        spans_from(
          Span {
            id,
            parent: span.id,
            operation: child.operation,
            start: now,
            duration: child.duration,
            standing,
          },
          child,
        )
      )
    }

    now = end
  }

  [span] + below
}

spec fn critical_time(calls: [(Call, Standing)]) -> Int {
  calls.sum(((call, standing)) => if standing == :critical { call.duration } else { 0 })
}

fn calls_of(step: Step, caller: Standing) -> List<(Call, Standing)> {
  claim critical_time(result)
    == if caller == :critical and step is :wait(_) { step.duration() } else { 0 }

  match step {
    :work(_) => []
    :send(call) => [(call, :unawaited)]
    :wait(calls) => List.filled_by(calls.size, at => {
      lead = step.duration() - calls[at].duration
      (calls[at], standing_in_wait(caller, slowest(calls) == at, lead))
    })
  }
}

// `lead` is how long before the end of the wait this call ended.
fn standing_in_wait(caller: Standing, is_slowest: Bool, lead: Int) -> Standing {
  match caller {
    :critical => if is_slowest { :critical } else { :spare(lead) }
    :spare(time) => :spare(time + lead)
    :unawaited => :unawaited
  }
}
