// A trace is a tree of timed calls. It records what each call waited for, and not just when it
// ran, so that it can be replayed with other timings.
import ./services { Operation }

// Time is counted in whole tenths of a millisecond, which is just what the page shows. So a
// request's figures add up on the screen as exactly as they do here.
pub type Ticks = Int where it >= 0

pub const ticks_per_ms = 10

// A call takes its steps one after another. In each, it does some work of its own, or starts some
// calls in parallel and waits for them all, or sends off a call and doesn't wait for it.
pub type Step = work(Ticks) | wait(List<Call>) | send(Call)

pub type Call {
  pub readonly operation: Operation,
  pub readonly steps: List<Step>,
  pub readonly duration: Ticks,
}
  claim @duration == @steps.sum(step => step.duration())

pub fn Call.new(operation: Operation, take steps: List<Step>) -> Call {
  duration = steps.sum(step => step.duration())
  Call { operation, steps, duration }
}

// Returns how long the step holds up the call that takes it.
pub fn Step.duration(self) -> Int {
  claim result >= 0

  // A wait ends when the last of its calls does, and no sooner or later.
  claim if self is :wait(calls) {
    (every call in calls { call.duration <= result })
      and (result == 0 or any call in calls { call.duration == result })
  }

  match self {
    :work(time) => time
    :wait(calls) => if slowest(calls) is some(at) { calls[at].duration } else { 0 }
    :send(_) => 0
  }
}

// Returns the position of the parallel call that ends last. A tie goes to the first, so that only
// one call is ever blamed for a wait.
pub fn slowest(calls: [Call]) -> Size? {
  claim (result is none) == calls.is_empty()
  claim if result is some(at) {
    at < calls.size
      and (every call in calls { call.duration <= calls[at].duration })
      and (every earlier in 0..at { calls[earlier].duration < calls[at].duration })
  }

  if calls.is_empty() { return none }
  var found: Size = 0
  for at, call in calls {
    if call.duration > calls[found].duration { found = at }
  }

  found
}
