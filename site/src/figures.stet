// How the page writes its numbers.
import ./histograms { average }
import ./traces { ticks_per_ms }

pub fn ms(ticks: Int) -> Text {
  sign = if ticks < 0 { "−" } else { "" }
  "{sign}{(ticks.abs() / ticks_per_ms).with_commas()}.{ticks.abs() % ticks_per_ms} ms"
}

pub fn signed_ms(ticks: Int) -> Text {
  if ticks > 0 { "+{ms(ticks)}" } else { ms(ticks) }
}

// Returns none for about one call a request, which is what a reader takes for granted.
pub fn calls_per_request(calls: Int, requests: Int) -> Text? {
  tenths = average(10 * calls, requests)
  if tenths == 10 { none } else { "×{tenths / 10}.{tenths % 10}" }
}

// Returns a part's share of a whole in percent, which is how the charts place things.
pub fn share(part: Int, whole: Int) -> F64 {
  if whole == 0 { 0.0 } else { 100.0 * F64(part) / F64(whole) }
}

expect ms(12_345) == "1,234.5 ms" and ms(-7) == "−0.7 ms" and ms(0) == "0.0 ms"
expect share(1, 4) == 25.0 and share(0, 0) == 0.0

expect [1, 94, 95, 104, 105, 1000].map(calls => calls_per_request(calls, 100) else "none")
  == ["×0.0", "×0.9", "none", "none", "×1.1", "×10.0"]
