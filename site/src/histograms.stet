// Sorts durations into the histogram's bars, and sums them up.
import ./traces { Ticks, ticks_per_ms }

pub const bar_count = 100
pub const bar_ms = 10
pub const bar_width = bar_ms * ticks_per_ms

pub type Bar = Int where 0 <= it < bar_count

// The last bar takes everything that's too slow for the others.
pub fn bar_of(duration: Ticks) -> Bar {
  claim result * bar_width <= duration
  claim result == bar_count - 1 or duration < (result + 1) * bar_width

  min(duration / bar_width, bar_count - 1)
}

pub fn bar_heights(durations: [Ticks]) -> List<Int> {
  claim result.size == bar_count and result.sum() == durations.size
  claim every bar in 0..bar_count { result[bar] == durations.count(time => bar_of(time) == bar) }

  var heights = List.filled(bar_count, 0)
  for duration in durations { heights[bar_of(duration)] += 1 }
  heights
}

pub data Summary { mean: Int, median: Int, p95: Int }

pub fn summarize(durations: [Ticks]) -> Summary? {
  claim (result is none) == durations.is_empty()
  claim if result is some(summary) {
    is_average(summary.mean, durations.sum(time => Int(time)), durations.size)
      and is_percentile(summary.median, durations, 50)
      and is_percentile(summary.p95, durations, 95)
  }

  if durations.is_empty() { return none }
  sorted = durations.sorted()
  Summary {
    mean: average(durations.sum(time => Int(time)), durations.size),
    median: percentile(sorted, 50),
    p95: percentile(sorted, 95),
  }
}

pub fn p95_of(durations: [Ticks]) -> Ticks {
  require not durations.is_empty()
  claim is_percentile(result, durations, 95)

  percentile(durations.sorted(), 95)
}

// This goes by the nearest rank, so the answer is the duration of a real request.
fn percentile(sorted: [Ticks], percent: Int) -> Ticks {
  sorted[(sorted.size * percent).ceil_div(100) - 1]
}

// The average of nothing is 0.
pub fn average(total: Int, count: Int) -> Int {
  claim if count > 0 { is_average(result, total, count) }
  claim if count == 0 { result == 0 }

  if count == 0 { return 0 }
  rounded = (2 * total.abs() + count) / (2 * count)
  if total < 0 { -rounded } else { rounded }
}

// An average is the nearest whole number. A half goes away from zero, so that a loss reads the same
// as an equal gain.
pub spec fn is_average(rounded: Int, total: Int, count: Int) -> Bool {
  error = 2 * (rounded * count - total)
  if total < 0 { -count <= error < count } else { -count < error <= count }
}

// A percentile is the shortest of the durations that has at least that percent of them at or below
// it.
pub spec fn is_percentile(duration: Int, durations: [Ticks], percent: Int) -> Bool {
  shorter = durations.count(time => time < duration)
  (any time in durations { time == duration })
    and durations.count(time => time <= duration) * 100 >= durations.size * percent
    and (shorter == 0 or shorter * 100 < durations.size * percent)
}
