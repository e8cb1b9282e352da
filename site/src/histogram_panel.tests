import test_tabs { BrowserTab, css, open_tab }
import ./model { median_of, tail_of }
import ./page_readings { selection }
import ./page_steps { choose_release }
import ./recordings { requests_in }
import ./traffic

with test_tabs

const plot = ".plot"

fn point_at_bar(tab: BrowserTab, bar: Int) {
  width = tab.bounding_box(css(plot)).width
  tab.point_at(css(plot), width * (F64(bar) + 0.5) / 100.0, 40.0)
}

fn hold_and_move(tab: BrowserTab, from: Int, to: Int) {
  point_at_bar(tab, from)
  tab.pointer_down()
  point_at_bar(tab, to)
}

// `from` is counted in bars, and the distance in pixels.
fn press_and_slip(tab: BrowserTab, from: F64, distance: F64) {
  x = tab.bounding_box(css(plot)).width * from / 100.0
  tab.point_at(css(plot), x, 40.0)
  tab.pointer_down()
  tab.point_at(css(plot), x + distance, 40.0)
  tab.pointer_up()
}

test "the bars and the percentiles are those of the brushed requests" {
  tab = open_tab("/")
  tab.type("Shortest duration in ms", "400")
  tab.type("Longest duration in ms", "500")
  all = traffic.invent(1).map(request => Int(request.trace.duration))
  times = all.filter(time => 4000 <= time < 5000)

  expect selection(tab) == "{times.size.with_commas()} of 2,000 requests, 400 to 500 ms"
  expect tab.texts(css(".percentiles dd"))
    == [ms(median_of(times)), ms((times.sum() + times.size / 2) / times.size), ms(tail_of(times))]
  expect tab.count(css(".recorded.picked")) == 10
  expect tab.attribute(css(".picked[x='40']"), "height") == "{all.count(time => time / 100 == 40)}"
  expect tab.attribute(css(".recorded[x='99']"), "height") == "{all.count(time => time >= 9900)}"
}

test "the last bar has the requests that are too slow for the others" {
  set_time_limit(120s)
  tab = open_tab("/")
  for _ in 0..2 { tab.click("Invent new traffic") }
  slowest = traffic.invent(3).count(request => request.trace.duration >= 9900)
  expect slowest > 0 and tab.attribute(css(".recorded[x='99']"), "height") == "{slowest}"
}

test "a drag brushes either way, a second slides the brush, and a click outside clears it" {
  tab = open_tab("/")
  hold_and_move(tab, 59, 40)
  tab.pointer_up()
  expect selection(tab).ends_with(", 400 to 600 ms")
  expect tab.value("Longest duration in ms") == "600"

  hold_and_move(tab, 45, 95)
  tab.pointer_up()
  point_at_bar(tab, 10)
  expect selection(tab).ends_with(", 800 ms or more")

  tab.pointer_down()
  tab.pointer_up()
  expect selection(tab) == "2,000 of 2,000 requests, any duration"
}

test "a click inside the brush leaves it, and a slide keeps its width and stops at the end" {
  set_time_limit(120s)
  tab = open_tab("/")
  tab.type("Shortest duration in ms", "400")
  tab.type("Longest duration in ms", "600")
  expect selection(tab) == "934 of 2,000 requests, 400 to 600 ms"
  press_and_slip(tab, 50.5, 0.0)
  expect selection(tab) == "934 of 2,000 requests, 400 to 600 ms"

  hold_and_move(tab, 50, 0)
  tab.pointer_up()
  expect selection(tab) == "0 of 2,000 requests, 0 to 200 ms"
}

test "a drag from the last bar and off the end selects that bar" {
  tab = open_tab("/")
  press_and_slip(tab, 99.2, 40.0)
  expect selection(tab).ends_with(", 990 ms or more")
}

test "a click that slips over the edge of a bar still clears the brush" {
  tab = open_tab("/")
  tab.click("Slow tail")
  press_and_slip(tab, 9.9, 2.0)
  expect selection(tab) == "2,000 of 2,000 requests, any duration"
}

test "a press is a click or a drag by how far it goes, wherever in a bar it begins" {
  set_time_limit(240s)
  tab = open_tab("/")
  tab.resize(1600, 800)
  choose_release(tab, "v4.0")
  bar_pixels = tab.bounding_box(css(plot)).width / 100.0
  for from in [40.1, 40.3, 40.9] {
    for distance in [-13.0, -6.0, -2.0, 2.0, 6.0, 14.0] {
      tab.click("Slow tail")
      press_and_slip(tab, from, distance)
      to = (from + distance / bar_pixels).floor().to_int_clamped(0, 99)
      range = "{min(40, to) * 10} to {max(40, to) * 10 + 10} ms"
      expect selection(tab).ends_with(if distance.abs() <= 2.0 { "any duration" } else { range })
    }
  }
}

test "Escape during a drag brings back the brush from before it" {
  tab = open_tab("/")
  tab.click("Slow tail")
  before = selection(tab)
  hold_and_move(tab, 10, 30)
  expect selection(tab).ends_with(", 100 to 310 ms")
  tab.press("escape")
  point_at_bar(tab, 35)
  tab.pointer_up()
  expect selection(tab) == before
}

test "a touch that turns into a scroll leaves no brush" {
  tab = open_tab("/")
  tab.finger_down(css(plot), 100.0, 40.0)
  tab.finger_move(css(plot), 200.0, 40.0)
  expect tab.is_enabled("Clear brush")
  tab.cancel_touch()
  expect tab.is_disabled("Clear brush")
}

test "the slow tail begins at the bar with the 95th percentile" {
  tab = open_tab("/")
  tab.click("Slow tail")
  p95 = tail_of(traffic.invent(1).map(request => Int(request.trace.duration)))
  expect selection(tab).ends_with(", {p95 / 100 * 10} ms or more")
  tab.click("Clear brush")
  expect selection(tab) == "2,000 of 2,000 requests, any duration"
}

test "a release has its own bars and its own slow tail, and the brush is drawn over that" {
  set_time_limit(120s)
  tab = open_tab("/")
  choose_release(tab, "v4.0")
  tab.click("Slow tail")
  times = requests_in("v4.0").map(request => Int(request.trace.duration))
  first_bar = tail_of(times) / 100

  picked = times.count(time => time / 100 >= first_bar)
  expect selection(tab) == "{picked} of 400 requests, {first_bar * 10} ms or more"
  expect tab.attribute(css(".recorded[x='40']"), "height")
    == "{times.count(time => time / 100 == 40)}"

  (whole, brush) = (tab.bounding_box(css(".plot svg")), tab.bounding_box(css(".brush")))
  expect (brush.x - tab.bounding_box(css(".recorded[x='{first_bar}']")).x).abs() < 0.5
  expect (brush.x + brush.width - whole.x - whole.width).abs() < 0.5
}

test "the scale closes in on a brush of low bars" {
  tab = open_tab("/")
  heights = bar_heights(traffic.invent(1).map(request => request.trace.duration))
  expect tab.texts(css(".peak")) == ["{heights.max() else 0} requests"]
  tab.type("Shortest duration in ms", "450")
  expect tab.texts(css(".peak")) == ["{heights[45..].max() else 0} requests (zoomed in)"]
  tab.type("Longest duration in ms", "450")
  expect tab.texts(css(".peak")) == ["{heights.max() else 0} requests"]
}

test "a second finger doesn't take over a drag" {
  tab = open_tab("/")
  tab.finger_down(css(plot), 100.0, 40.0)
  tab.finger_move(css(plot), 200.0, 40.0)
  before = selection(tab)
  tab.finger_down(css(plot), 300.0, 40.0, finger: 2)
  tab.finger_up(finger: 2)
  tab.finger_up()
  expect selection(tab) == before and tab.is_enabled("Clear brush")
}

test "the histogram stays where it is during a drag, on a large phone" {
  tab = open_tab("/")
  tab.resize(470, 900)
  top = tab.bounding_box(css(plot)).y
  hold_and_move(tab, 30, 99)
  expect tab.bounding_box(css(plot)).y == top
}

fn places_by_width(tab: BrowserTab) -> List<(Int, F64)> {
  widths = List.filled_by(16, i => 320 + 20 * i) + [700, 900, 1100, 1300]
  widths.map(width => {
    tab.resize(width, 900)
    (width, tab.bounding_box(css(plot)).y - tab.bounding_box(css("main")).y)
  })
}

test "no selection or speedup moves the histogram, in a window of any width" {
  set_time_limit(240s)
  tab = open_tab("/")
  places = places_by_width(tab)
  tab.click("Speed up Recommender")
  for shortest in ["300", "900", "1000"] {
    tab.type("Shortest duration in ms", shortest)
    expect places_by_width(tab).filter(place => not places.has(place)) == []
  }
}

test "the legend is clear of the plot, and moves nothing when it appears" {
  set_time_limit(120s)
  tab = open_tab("/")
  tab.resize(each(320, 900, 1440), 900)
  tab.click("Slow tail")
  height = tab.bounding_box(css(".histogram-body")).height
  tab.click("Speed up Recommender")
  tab.type("Cut its time by", "100")
  expect tab.texts(css(".legend li")) == ["As recorded", "Recommender cut 100%"]
  expect tab.bounding_box(css(".histogram-body")).height == height

  chart = tab.bounding_boxes(css(".plot, .axis, .histogram-body input"))
  for entry in tab.bounding_boxes(css(".legend li")) {
    expect not chart.any(part => part.overlaps(entry))
  }
}
