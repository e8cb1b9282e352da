import ./samples { leaf }

fn four_requests() -> List<Request> {
  [
    Request(1, :baseline, leaf(:place_order, 199)),
    Request(2, :cached_rates, leaf(:place_order, 200)),
    Request(3, :baseline, leaf(:place_order, 400)),
    Request(4, :baseline, leaf(:place_order, 90_000)),
  ]
}

fn brushed(brush: Brush) -> List<Int> {
  under_brush(four_requests(), brush).map(request => request.number)
}

test "a brush picks the requests in its bars" {
  expect brushed(everything) == [1, 2, 3, 4]
  expect brushed(Brush.across(3, 2)) == [2]
  expect brushed(Brush.across(4, 99)) == [3, 4]
  expect brushed(Brush { low: 2, high: 2 }).is_empty()
}

test "a release picks its own requests" {
  expect in_release(four_requests(), Release.baseline).map(request => request.number) == [1, 3, 4]
  expect in_release(four_requests(), none) == four_requests()
}
