test "a bar has its lower edge, and the last has all that's slower" {
  heights = bar_heights([0, 99, 100, 9899, 9900, 500_000])
  expect (heights[0], heights[1], heights[98], heights[99]) == (2, 1, 1, 2)
}

test "durations in any order are summed up by their nearest ranks" {
  durations = List.filled_by(40, i => Ticks(400 - 10 * i))
  expect summarize(durations) == Summary { mean: 205, median: 200, p95: 380 }
  expect summarize([9, 1, 1]) == Summary { mean: 4, median: 1, p95: 9 }
  expect summarize([7]) == Summary { mean: 7, median: 7, p95: 7 }
  expect summarize([]) is none
}

expect average(5, 2) == 3 and average(-5, 2) == -3 and average(4, 3) == 1
