import ./samples { leaf, numbered }

test "a cache finds each request's answer, in any selection" {
  requests = numbered(List.filled(3, leaf(:place_order, 1)))
  cache = Cache<Int>.new(requests, [10, 20, 30])
  expect requests[1..].reversed().map(request => cache.of(request)) == [30, 20]
}
