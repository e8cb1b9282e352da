// Measures the bars in a real browser, and compares them with the model's times.
import test_tabs { BrowserTab, css, open_tab }
import ./model { Timed, mean_text, time_of, timed }
import ./page_readings { ranked }
import ./recordings { median_request, requests_in, taking_at_least }
import ./replays { Speedup }
import ./services { Service }
import ./traffic

with test_tabs

// Checks that the bars in a row's track have these starts and ends, to the nearest pixel.
fn expect_bars(tab: BrowserTab, row: Str, bar: Str, times: [(Int, Int)], scale: Int) {
  track = tab.bounding_box(css("{row} .track"))
  boxes = tab.bounding_boxes(css("{row} {bar}"))
  expect boxes.size == times.size
  for i, (start, end) in times {
    expect (boxes[i].x - track.x - track.width * F64(start) / F64(scale)).abs() < 0.5
    expect (boxes[i].width - track.width * F64(end - start) / F64(scale)).abs() < 0.5
  }
}

fn open_tall_tab() -> BrowserTab {
  tab = open_tab("/")
  tab.resize(1440, 2200)
  tab.set_reduced_motion(true)  // Otherwise a bar could be measured while it's still sliding.
  tab
}

// Returns the work of a call whose children are its own service's, and all run in parallel.
fn fanned_out_work(call: Timed) -> Int {
  times = call.children.map(child => child.duration())
  call.duration() - (times.max() else 0) + times.sum()
}

test "the ranking's bars show the wait inside the work, on the busiest service's scale" {
  set_time_limit(120s)
  tab = open_tall_tab()
  roots = traffic.invent(1).map(request => timed(request.trace))
  carrier = roots.flat_map(root => root.calls_to(:quote_rate)).sum(call => call.duration())
  recommender = roots.sum(root => fanned_out_work(root.call_to(:suggest_extras)))
  waited = time_of(roots.flat_map(root => root.blames()), :carrier)

  expect ranked(tab, :carrier).work == mean_text(carrier, roots.size)
  expect_bars(tab, ".service.service-carrier", ".pale", [(0, carrier)], recommender)
  expect_bars(tab, ".service.service-carrier", ".solid", [(0, waited)], recommender)
}

test "the merged tree's last call ends where the whole request does" {
  set_time_limit(120s)
  tab = open_tall_tab()
  roots = traffic.invent(1).map(request => timed(request.trace))
  whole = roots.sum(root => root.end)
  start = whole - roots.sum(root => root.call_to(:create_order).duration())
  own = time_of(roots.flat_map(root => root.blames()), :orders)

  expect_bars(tab, ".branch.service-orders", ".pale", [(start, whole)], whole)
  expect_bars(tab, ".branch.service-orders", ".solid", [(start, start + own)], whole)
}

test "the merged tree's solid parts fill the track, for a selection too" {
  set_time_limit(120s)
  tab = open_tall_tab()
  tab.click("Slow tail")
  track = tab.bounding_box(css(".branch.service-checkout .track"))
  var edge = track.x
  for solid in tab.bounding_boxes(css(".branch .solid")) {
    expect (solid.x - edge).abs() < 0.5
    edge = solid.x + solid.width
  }

  expect (edge - track.x - track.width).abs() < 0.5
}

test "one request's chain and calls are drawn at their times" {
  set_time_limit(120s)
  tab = open_tall_tab()
  root = timed(median_request().trace)
  (blames, fraud) = (root.blames(), root.call_to(:assess_risk))
  scale = root.call_to(:send_receipt).end  // It's the last call to end.

  own = blames.filter(blame => blame.operation == :place_order)
  expect_bars(tab, ".chain", ".bar", blames.map(blame => (blame.start, blame.end)), scale)
  expect_bars(
    tab,
    ".lane.service-checkout",
    ".solid",
    own.map(blame => (blame.start, blame.end)),
    scale,
  )
  expect_bars(tab, ".lane.service-fraud", ".pale", [(fraud.start, fraud.end)], scale)
}

test "a replay's chain and calls are drawn at their new times, on the recorded scale" {
  set_time_limit(120s)
  tab = open_tall_tab()
  tab.click("Speed up Database")
  trace = median_request().trace
  (before, after) = (timed(trace), timed(trace, Speedup { service: :database, cut: 50 }))
  scale = before.call_to(:send_receipt).end
  (order, receipt) = (after.call_to(:create_order), after.call_to(:send_receipt))

  expect_bars(
    tab,
    ".chain:first-child",
    ".bar",
    before.blames().map(blame => (blame.start, blame.end)),
    scale,
  )
  expect_bars(
    tab,
    ".chain + .chain",
    ".bar",
    after.blames().map(blame => (blame.start, blame.end)),
    scale,
  )
  expect_bars(
    tab,
    ".lane.service-orders",
    ".solid",
    order.blames()
      .filter(blame => blame.operation == :create_order)
      .map(blame => (blame.start, blame.end)),
    scale,
  )
  expect_bars(tab, ".lane.service-email", ".pale", [(receipt.start, receipt.end)], scale)
  expect tab.texts(css(".call-rows .lane .figure:not(.standing)")).sorted()
    == after.calls().map(call => mean_text(call.duration(), 1)).sorted()

  // The dotted line is where the request now ends.
  whole = tab.bounding_box(css(".lane.service-checkout .pale"))
  expect (tab.bounding_box(css(".lane.service-email .response")).x - whole.x - whole.width).abs()
    < 0.5
}

// Returns a selector, which can't go by a card's words.
fn card_of(tab: BrowserTab, version: Str) -> Text {
  at = tab.texts(css(".release strong")).find(version) else panic("each release has a card")
  ".release:nth-child({at + 1})"
}

test "a release's card shows each service's wait, on the slowest release's scale" {
  set_time_limit(120s)
  tab = open_tall_tab()
  blames = requests_in("v4.0").flat_map(request => timed(request.trace).blames())
  slowest = requests_in("v4.3").sum(request => request.trace.duration)

  card = card_of(tab, "v4.0")
  track = tab.bounding_box(css("{card} .waits"))
  for service in Service.all.filter(waited => time_of(blames, waited) > 0) {
    bar = tab.bounding_box(css("{card} .service-{service.name}"))
    expect (bar.width - track.width * F64(time_of(blames, service)) / F64(slowest)).abs() < 0.5
  }
}

// Returns how many of the durations are in each bar that has any.
fn filled_bars(durations: [Int]) -> List<Int> {
  counts = List.filled_by(100, bar => Int(durations.count(time => min(time / 100, 99) == bar)))
  counts.filter(count => count > 0)
}

test "the selected and the replayed bars stand on the axis, and the tallest just fits" {
  set_time_limit(120s)
  tab = open_tall_tab()
  tab.type("Shortest duration in ms", "350")
  tab.click("Speed up Database")
  tab.type("Cut its time by", "100")
  traces = taking_at_least(traffic.invent(1), ms: 350).map(request => request.trace)
  recorded = filled_bars(traces.map(trace => timed(trace).end))
  replayed =
    filled_bars(traces.map(trace => timed(trace, Speedup { service: :database, cut: 100 }).end))

  // The replay piles up higher than the selection did, so it sets the scale.
  tallest = replayed.max() else 0
  expect recorded.all(count => count < tallest)

  plot = tab.bounding_box(css(".plot svg"))
  for (bars, counts) in [(".picked", recorded), (".replayed", replayed)] {
    boxes = tab.bounding_boxes(css("{bars}:not([height='0'])"))
    expect boxes.size == counts.size
    for at, box in boxes {
      expect (box.height - plot.height * F64(counts[at]) / F64(tallest)).abs() < 0.5
      expect (box.y + box.height - plot.y - plot.height).abs() < 0.5
    }
  }
}
