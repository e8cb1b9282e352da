// Lays out one trace against the clock, a row for each call.
import ./services { Operation }
import ./traces { Call, Step, slowest }

// A call is on the critical chain, or could be so much slower without delaying the request, or
// isn't waited for at all.
pub type Standing = critical | spare(Int) | unawaited

// `holdups` has the start and end of each piece of the critical chain that's this call's own work.
pub data Span {
  id: Text,
  parent: Text?,
  operation: Operation,
  start: Int,
  duration: Int,
  standing: Standing,
  holdups: List<(Int, Int)> = [],
}

// Each call comes before the calls that it makes.
pub fn timeline(trace: Call) -> List<Span> {
  root = Span {
    id: "request",
    parent: none,
    operation: trace.operation,
    start: 0,
    duration: trace.duration,
    standing: :critical,
  }

  spans_from(root, trace)
}

fn spans_from(take span: Span, call: Call) -> List<Span> {
  var below = List<Span>(), now = span.start
  for number, step in call.steps {
    end = now + step.duration()
    if step is :work(_) and span.standing == :critical and now < end {
      span.holdups.push((now, end))
    }

    for at, (child, standing) in calls_of(step, span.standing) {
      id = "{span.id}/{number}.{at}"
      below.append(
        spans_from(
          Span {
            id,
            parent: span.id,
            operation: child.operation,
            start: now,
            duration: child.duration,
            standing,
          },
          child,
        )
      )
    }

    now = end
  }

  [span] + below
}

fn calls_of(step: Step, caller: Standing) -> List<(Call, Standing)> {
  match step {
    :work(_) => []
    :send(call) => [(call, :unawaited)]
    :wait(calls) => List.filled_by(calls.size, at => {
      lead = step.duration() - calls[at].duration
      (calls[at], standing_in_wait(caller, slowest(calls) == at, lead))
    })
  }
}

// `lead` is how long before the end of the wait this call ended.
fn standing_in_wait(caller: Standing, is_slowest: Bool, lead: Int) -> Standing {
  match caller {
    :critical => if is_slowest { :critical } else { :spare(lead) }
    :spare(time) => :spare(time + lead)
    :unawaited => :unawaited
  }
}
