import ./samples { leaf }

fn requests() -> List<Request> {
  [
    Request { number: 1, release: :baseline, trace: Frozen.of(leaf(:place_order, 199)) },
    Request { number: 2, release: :cached_rates, trace: Frozen.of(leaf(:place_order, 200)) },
    Request { number: 3, release: :baseline, trace: Frozen.of(leaf(:place_order, 400)) },
    Request { number: 4, release: :baseline, trace: Frozen.of(leaf(:place_order, 90_000)) },
  ]
}

fn brushed(brush: Brush) -> List<Int> {
  under_brush(requests(), brush).map(request => request.number)
}

test "a brush picks the requests in its bars" {
  expect brushed(everything) == [1, 2, 3, 4]
  expect brushed(Brush.across(3, 2)) == [2]
  expect brushed(Brush.across(4, 99)) == [3, 4]
  expect brushed(Brush { low: 2, high: 2 }).is_empty()
}

test "a release picks its own requests" {
  expect in_release(requests(), Release.baseline).map(request => request.number) == [1, 3, 4]
  expect in_release(requests(), none) == requests()
}
