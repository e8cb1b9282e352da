// Which requests the dashboard is about.
import ./histograms { Bar, bar_count, bar_ms, bar_of, bar_width, is_percentile }
import ./releases { Release }
import ./replays { Percent }
import ./requests { Request }

pub type Edge = Int where 0 <= it <= bar_count

// The histogram's bars from `low` up to, but not including, `high`.
pub data Brush { low: Edge, high: Edge } where low <= high

pub const everything = Brush { low: 0, high: bar_count }

// A drag covers the bars at both of its ends, whichever way it goes.
pub fn Brush.across(from: Bar, to: Bar) -> Brush {
  claim every bar: Bar { result.has(bar) == (from <= bar <= to or to <= bar <= from) }

  Brush { low: min(from, to), high: max(from, to) + 1 }
}

pub fn Brush.has(self, bar: Int) -> Bool { @low <= bar < @high }

// A drag that begins on a brush slides it along, and any other draws a new one.
pub fn Brush.dragged(self, from: Bar, to: Bar) -> Brush {
  spec slides = self != everything and @low <= from < @high
  claim if not slides { result == Brush.across(from, to) }

  // A sliding brush keeps its width, and follows the pointer until it meets an end.
  claim if slides {
    result.high - result.low == @high - @low
      and (result.low - @low >= to - from or result.high == bar_count)
      and (result.low - @low <= to - from or result.low == 0)
  }

  if self == everything or not @has(from) { return Brush.across(from, to) }
  distance = (to - from).clamp(-@low, bar_count - @high)
  Brush { low: @low + distance, high: @high + distance }
}

pub fn Brush.words(self) -> Text {
  if self == everything { return "any duration" }
  if @low == @high { return "an empty range" }
  if @high == bar_count { return "{@low * bar_ms} ms or more" }
  "{@low * bar_ms} to {@high * bar_ms} ms"
}

// With no release, that's all of the requests.
pub fn in_release(requests: [Request], release: Release?) -> List<Request> {
  claim if release is none { result == requests }
  claim if release is some(chosen) {
    result == requests.filter(request => request.release == chosen)
  }

  requests.filter(request => release is none or release == request.release)
}

// Whether a duration is in the range that the page names. A brush that reaches the last bar has no
// upper limit, unless it's empty.
spec fn Brush.covers(self, duration: Int) -> Bool {
  @low < @high
    and duration >= @low * bar_width
    and (@high == bar_count or duration < @high * bar_width)
}

pub fn under_brush(requests: [Request], brush: Brush) -> List<Request> {
  // Every request in the range that the page names is picked, once and in order, and no other is.
  claim result == requests.filter(request => brush.covers(request.trace.duration))
  claim if brush == everything { result == requests }

  requests.filter(request => brush.has(bar_of(request.trace.duration)))
}

// Returns the request at a percentile of duration, by the nearest rank as the summary does.
pub fn at_percentile(requests: [Request], percent: Percent) -> Request? {
  claim (result is none) == requests.is_empty()
  claim if result is some(chosen) {
    requests.has(chosen)
      and is_percentile(
        chosen.trace.duration,
        requests.map(request => request.trace.duration),
        percent,
      )
  }

  if requests.is_empty() { return none }
  rank = max(1, (requests.size * percent).ceil_div(100))
  requests.sorted_by(request => request.trace.duration)[rank - 1]
}
