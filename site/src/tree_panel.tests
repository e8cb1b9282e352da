import test_tabs { BrowserTab, css, open_tab }
import ./model { mean_text, merged_by_path, time_of, timed }
import ./page_readings { selection }
import ./page_steps { choose_release }
import ./recordings { requests_in, taking_at_least }

with test_tabs

fn figures_of(tab: BrowserTab, service: Str) -> List<Text> {
  tab.texts(css(".branch.service-{service} .figure"))
}

test "the tree has the waits and the durations of the selected release" {
  tab = open_tab("/")
  tab.resize(1440, 1200)
  choose_release(tab, "v4.0")
  roots = requests_in("v4.0").map(request => timed(request.trace))
  mean = mean_text(roots.sum(root => root.end), roots.size)
  expect figures_of(tab, "checkout") == [mean, mean]

  offers = roots.map(root => root.call_to(:match_offers))
  expect figures_of(tab, "promotions") == [
    mean_text(time_of(roots.flat_map(root => root.blames()), :promotions), roots.size),
    mean_text(offers.sum(call => call.duration()), roots.size),
  ]
  expect figures_of(tab, "email")[0] == "0.0 ms"

  // Each request asks two carriers.
  carriers = roots.flat_map(root => root.calls_to(:quote_rate))
  expect figures_of(tab, "carrier")[1]
    == mean_text(carriers.sum(call => call.duration()), 2 * roots.size)
}

test "every row of a brushed release's tree has its own depth and figures" {
  set_time_limit(120s)
  tab = open_tab("/")
  tab.resize(1440, 1200)
  choose_release(tab, "v4.4")
  tab.type("Shortest duration in ms", "550")
  roots = taking_at_least(requests_in("v4.4"), ms: 550).map(request => timed(request.trace))
  var expected = List<(Int, Text, Text, Text)>(), shown = List<(Int, Text, Text, Text)>()
  for path, merged in merged_by_path(roots) {
    operation = path[path.size - 1]
    name = "{operation.service.label} {operation.label}"
    expected.push(
      (
        path.size,
        name,
        mean_text(merged.waited, roots.size),
        mean_text(merged.elapsed, merged.calls),
      )
    )
  }

  for depth in 1..=3 {
    row = "[aria-level='{depth}'] .branch"
    (waits, durations) = (tab.texts(css("{row} strong")), tab.texts(css("{row} .each")))
    for at, name in tab.texts(css("{row} .operation-name")) {
      shown.push((depth, name, waits[at], durations[at]))
    }
  }

  expect shown.sorted() == expected.sorted()
}

test "the tree empties with the selection, and comes back open" {
  tab = open_tab("/")
  expect tab.count(css(".call-rows .branch")) == 19
  tab.type("Longest duration in ms", "50")
  expect tab.count(css(".call-rows .branch")) == 0
  tab.click("Clear brush")
  expect tab.count(css(".call-rows .branch")) == 19
}

test "a folded branch stays folded as the selection changes" {
  tab = open_tab("/")
  tab.click(css(".branch.service-pricing"))
  expect tab.count(css(".call-rows .branch")) == 17
  tab.click("Slow tail")
  expect tab.count(css(".call-rows .branch")) == 17
  tab.click(css(".branch.service-pricing"))
  expect tab.count(css(".call-rows .branch")) == 19
}

test "Bank and Carrier are under their callers, whose waits include them" {
  tab = open_tab("/")
  expect tab.texts(
    css(":is(.service-shipping, .service-carrier).branch :is(.operation-name, strong)")
  ) == ["Shipping find rates", "86.1 ms", "Carrier quote", "79.5 ms"]
  expect tab.texts(css(":is(.service-payments, .service-bank).branch :is(.operation-name, strong)"))
    == ["Payments authorize", "127.7 ms", "Bank approve", "117.2 ms"]

  tab.click(css(".branch.service-payments"))
  expect (tab.count(css(".branch.service-bank")), tab.count(css(".branch.service-carrier")))
    == (0, 1)
  tab.click(css(".branch.service-shipping"))
  expect tab.count(css(".branch.service-carrier")) == 0
}

fn counted_calls(tab: BrowserTab) -> List<Text> { tab.texts(css(".call:has(.count)")) }

test "a row that isn't called about once a request says how often it is" {
  set_time_limit(120s)
  tab = open_tab("/")
  expect counted_calls(tab)
    == ["Database lock row ×3.6", "Carrier quote ×1.7", "Recommender score ×6.0"]

  // In the last release most rates are cached, and a slow request often asks the bank twice.
  choose_release(tab, "v4.4")
  tab.type("Shortest duration in ms", "650")
  roots = taking_at_least(requests_in("v4.4"), ms: 650).map(request => timed(request.trace))
  var expected = List<Text>()
  for path, merged in merged_by_path(roots) {
    operation = path[path.size - 1]
    count = ((10.0 * F64(merged.calls) / F64(roots.size)).round() / 10.0).to_fixed(1)
    if count != "1.0" {
      expected.push("{operation.service.label} {operation.label} ×{count}")
    }
  }

  expect expected.any(row => row.starts_with("Carrier quote ×0."))
  expect expected.any(row => row.starts_with("Bank approve"))
  expect counted_calls(tab).sorted() == expected.sorted()
}

test "all nineteen rows have a name and both figures" {
  tab = open_tab("/")
  expect tab.texts(css(".branch.service-database:has(.count) :is(.call, .figure)"))
    == ["Database lock row ×3.6", "60.6 ms", "39.1 ms"]
  expect figures_of(tab, "email") == ["0.0 ms", "133.6 ms"]
  expect tab.texts(css(".branch .operation-name")).size == 19
  expect tab.texts(css(".call-rows .branch .figure")).size == 2 * 19
}

test "the ten slowest requests wait for nearly all of Promotions' time" {
  tab = open_tab("/")
  tab.type("Shortest duration in ms", "900")
  expect selection(tab).starts_with("10 of")
  expect figures_of(tab, "promotions") == ["420.6 ms", "429.9 ms"]
}
