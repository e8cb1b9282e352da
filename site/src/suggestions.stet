// Which of the shop's services to try next, by what halving each would gain on top of a plan.
import ./caches { were_replayed }
import ./histograms { average, is_average }
import ./replays { Cuts, Speedup, call_time }
import ./requests { Request, total_time }
import ./services { Service }
import ./timings { Timings, is_p95 }

const most_suggestions = 3

pub table Measure | label: Str {
  mean            | "Average"
  p95             | "95th percentile"
}

// `gain` is rounded as the page shows it, so that gains that show the same are a tie.
pub data Suggestion { key service: Service, gain: Int }

pub fn halved(service: Service) -> Speedup { Speedup { service, cut: 50 } }

fn is_candidate(service: Service, kept: Cuts) -> Bool {
  not service.is_outside and kept.to(service) == 0
}

// The replays of the kept cuts, and of those with each candidate halved.
pub type Trials {
  before: Timings,
  trials: List<Trial>,
  requests: ProofOnly<List<Request>>,
  kept: ProofOnly<Cuts>,
}
  claim @before.are_of(@requests, @kept)
  claim every trial in @trials {
    trial.after.are_of(@requests, @kept.including(halved(trial.service)))
  }
  claim @trials.map(trial => trial.service)
    == Service.all.filter(service => is_candidate(service, @kept))

data Trial { service: Service, after: Timings }

pub fn Trials.new(requests: [Request], kept: Cuts) -> Trials {
  claim identical(result.requests, requests) and identical(result.kept, kept)

  candidates = Service.all.filter(service => is_candidate(service, kept))
  Trials {
    before: Timings(requests, kept),
    trials: candidates.map(service => Trial {
      service,
      after: Timings(requests, kept.including(halved(service))),
    }),
    requests: proof_only(requests),
    kept: proof_only(kept),
  }
}

spec fn Suggestion.is_of(self, selected: [Request], kept: Cuts, measure: Measure) -> Bool {
  after = kept.including(Speedup { service: @service, cut: 50 })
  match measure {
    :mean =>
      is_average(@gain, total_time(selected, kept) - total_time(selected, after), selected.size)
    :p95 => any request in selected {
      before = call_time(request.trace, kept)
      is_p95(before, selected, kept) and is_p95(before - @gain, selected, after)
    }
  }
}

// Returns the gain of each of the shop's services that isn't planned.
pub fn Trials.gains(self, selected: [Request], measure: Measure) -> List<Suggestion> {
  require not selected.is_empty()
  claim result.map(found => found.service)
    == Service.all.filter(service => not service.is_outside and @kept.to(service) == 0)
  claim if were_replayed(selected, @requests) {
    every found in result { found.is_of(selected, @kept, measure) }
  }

  (total, p95) = (@before.total(selected), @before.p95(selected))
  var gains = List<Suggestion>()
  for trial in @trials {
    invariant if were_replayed(selected, @requests) {
      every found in gains { found.is_of(selected, @kept, measure) }
    }

    gain = match measure {
      :mean => average(total - trial.after.total(selected), selected.size)
      :p95 => p95 - trial.after.p95(selected)
    }

    gains.push(Suggestion { service: trial.service, gain })
  }

  gains
}

spec fn Suggestion.is_no_worse_than(self, other: Suggestion) -> Bool {
  @gain > other.gain or (@gain == other.gain and Int(@service) <= Int(other.service))
}

// Returns the three largest gains above nothing. A tie goes by the services' fixed order.
pub fn best_of(gains: [Suggestion]) -> List<Suggestion> {
  claim result.size == min(3, gains.count(found => found.gain > 0))
  claim every found in result { gains.has(found) and found.gain > 0 }
  claim every at in 1..result.size { result[at - 1].is_no_worse_than(result[at]) }

  // Nothing that's left out is better than one that's listed.
  claim every other in gains {
    result.has(other) or every found in result { found.is_no_worse_than(other) }
  }

  var best = gains.filter(found => found.gain > 0)
  best.sort_by(found => (-found.gain, Int(found.service)))
  best.truncate(most_suggestions)
  best
}
