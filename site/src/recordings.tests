// The requests that the page invents, for a page test to work out its own answers from.
import ./requests { Request }
import ./traces { ticks_per_ms }
import ./traffic

// The page opens with the first traffic, and "Invent new traffic" brings the next.
pub fn requests_in(version: Str, seed: Int = 1) -> List<Request> {
  requests = traffic.invent(seed).filter(request => request.release.version == version)
  expect requests.size == traffic.requests_per_release
  requests
}

pub fn taking_at_least(requests: [Request], ms: Int) -> List<Request> {
  requests.filter(request => request.trace.duration >= ms * ticks_per_ms)
}

// The first traffic, with the fastest first. Of two that tie, the higher number is the slower.
pub fn by_duration() -> List<Request> {
  traffic.invent(1).sorted_by(request => (request.trace.duration, request.number))
}

// This is the one that the close-up opens with.
pub fn median_request() -> Request {
  requests = by_duration()
  requests[(requests.size - 1) / 2]
}
