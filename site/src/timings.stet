// How long requests take under some cuts.
import ./caches { Cache, were_replayed }
import ./histograms { p95_of }
import ./replays { Cuts, call_time, replayed_duration }
import ./requests { Request, total_time }
import ./traces { Ticks }

pub fn replayed_durations(requests: [Request], cuts: Cuts) -> List<Ticks> {
  claim result.size == requests.size
  claim every i in 0..requests.size { result[i] == call_time(requests[i].trace, cuts) }
  claim result.sum(time => Int(time)) == total_time(requests, cuts)

  requests.map(request => replayed_duration(request.trace, cuts))
}

// Every request's duration under one set of cuts. A plan's figures need dozens of these.
pub type Timings {
  durations: Cache<Ticks>,
  requests: ProofOnly<List<Request>>,
  cuts: ProofOnly<Cuts>,
}
  claim every request in @requests {
    @durations.find(request) is some(time) and time == call_time(request.trace, @cuts)
  }

pub spec fn Timings.are_of(self, requests: [Request], cuts: Cuts) -> Bool {
  identical(@requests, requests) and identical(@cuts, cuts)
}

pub fn Timings.new(requests: [Request], cuts: Cuts) -> Timings {
  claim result.are_of(requests, cuts)

  Timings {
    durations: Cache(requests, replayed_durations(requests, cuts)),
    requests: proof_only(requests),
    cuts: proof_only(cuts),
  }
}

pub fn Timings.total(self, selected: [Request]) -> Int {
  claim if were_replayed(selected, @requests) { result == total_time(selected, @cuts) }

  selected.sum(request => Int(@durations.of(request)))
}

pub fn Timings.p95(self, selected: [Request]) -> Int {
  require not selected.is_empty()
  claim if were_replayed(selected, @requests) { is_p95(result, selected, @cuts) }

  durations = selected.map(request => @durations.of(request))
  prove if were_replayed(selected, @requests) {
    every at, request in selected { durations[at] == call_time(request.trace, @cuts) }
  }

  p95_of(durations)
}

// It's the shortest of the replayed durations that has at least 95% of them at or below it.
pub spec fn is_p95(time: Int, requests: [Request], cuts: Cuts) -> Bool {
  (any request in requests { call_time(request.trace, cuts) == time })
    and requests.count(request => call_time(request.trace, cuts) <= time) * 100
      >= requests.size * 95
    and requests.count(request => call_time(request.trace, cuts) < time) * 100 < requests.size * 95
}
