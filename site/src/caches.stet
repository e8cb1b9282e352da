// Replaying all of the traffic is too slow to repeat as a brush moves. So what's needed of each
// request is worked out once, kept in a cache, and then read for each selection.
import ./requests { Request, are_numbered_in_order }

// The answers are in the requests' order, so a request's number says where its answer is.
pub type Cache<T: Owned> { answers: List<T> }

pub fn Cache.new(requests: [Request], take answers: List<T>) -> Cache<T> {
  // Two requests with one number would be given the same answer.
  require are_numbered_in_order(requests) and answers.size == requests.size

  Cache { answers }
}

pub fn Cache.of(self, request: Request) -> read T { @answers[request.number - 1] }

// The same for claims, where a number that it doesn't have gives none and not a panic.
pub spec fn Cache.find(self, request: Request) -> T? { @answers.get(request.number - 1) }

// A cache is only right for the traffic that it was made from. So each claim about a figure that's
// read from one holds only if every selected request was in that traffic.
pub spec fn were_replayed(selected: [Request], traffic: [Request]) -> Bool {
  every request in selected { traffic.has(request) }
}
