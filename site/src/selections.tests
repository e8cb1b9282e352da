import ./samples { leaf }

fn four_requests() -> List<Request> {
  [
    Request(1, :baseline, leaf(:place_order, 199)),
    Request(2, :cached_rates, leaf(:place_order, 200)),
    Request(3, :baseline, leaf(:place_order, 400)),
    Request(4, :baseline, leaf(:place_order, 90_000)),
  ]
}

fn brushed(brush: Brush) -> List<Int> {
  under_brush(four_requests(), brush).map(request => request.number)
}

test "a brush picks the requests in its bars" {
  expect brushed(everything) == [1, 2, 3, 4]
  expect brushed(Brush.across(3, 2)) == [2]
  expect brushed(Brush.across(4, 99)) == [3, 4]
  expect brushed(Brush { low: 2, high: 2 }).is_empty()
  expect brushed(Brush { low: 100, high: 100 }).is_empty()
}

test "a release picks its own requests" {
  expect in_release(four_requests(), Release.baseline).map(request => request.number) == [1, 3, 4]
  expect in_release(four_requests(), none) == four_requests()
}

test "a brush keeps its width as it slides, and stops at the ends" {
  brush = Brush { low: 10, high: 30 }
  expect brush.dragged(15, 20) == Brush { low: 15, high: 35 }
  expect brush.dragged(29, 0) == Brush { low: 0, high: 20 }
  expect brush.dragged(10, 99) == Brush { low: 80, high: 100 }
  expect brush.dragged(30, 40) == Brush { low: 30, high: 41 }
}

test "a brush names the range that it picks" {
  expect everything.words() == "any duration"
  expect Brush.across(0, 98).words() == "0 to 990 ms"
  expect Brush.across(99, 99).words() == "990 ms or more"
  expect Brush { low: 100, high: 100 }.words() == "an empty range"
}

test "the close-up goes by the nearest rank, whatever order the requests are in" {
  requests = four_requests().reversed()
  percents: List<Percent> = [0, 25, 26, 50, 51, 100]
  expect percents.filter_map(percent => at_percentile(requests, percent)?.number)
    == [1, 1, 2, 2, 3, 4]
  expect at_percentile([], 50) is none
}
