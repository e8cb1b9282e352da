import test_tabs { BrowserTab, css, open_tab }
import ./model { Timed, mean_text, median_of, tail_of, time_of, timed, timed_with }
import ./page_readings { legend, ranked, saving }
import ./page_steps { add_to_plan, choose_release, open_with_pair, try_cut }
import ./recordings { requests_in, taking_at_least }
import ./replays { Percent, Speedup }
import ./requests { Request }
import ./traffic

with test_tabs

const slider_cuts: List<Percent> = List.filled_by(21, step => Percent(5 * step))

fn replayed(requests: [Request], speedups: [Speedup]) -> List<Timed> {
  requests.map(request => timed_with(request.trace, speedups))
}

fn with_bank_cut(requests: [Request], cut: Percent) -> List<Timed> {
  replayed(requests, [Speedup { service: :bank, cut }])
}

// The chart is 250 units wide, and 100 high from the service's whole wait down to no gain.
fn curve_height(gain: Int, waited: Int) -> Text {
  (100.0 - 100.0 * F64(gain) / F64(waited)).to_fixed(1)
}

fn curve_point(cut: Percent, gain: Int, waited: Int) -> Text {
  "{(2.5 * F64(cut)).to_fixed(1)},{curve_height(gain, waited)}"
}

fn wait_for(roots: [Timed], service: Service) -> Int {
  time_of(roots.flat_map(root => root.blames()), service)
}

test "the page opens with Database chosen, and no cut" {
  tab = open_tab("/")
  expect (tab.value("Service to speed up"), tab.value("Cut its time by")) == ("database", "0")
  expect tab.texts(css(".ranking [aria-pressed=true]")) == ["Database"]
}

test "the saving, the shifts and the curve are those of the selected traces" {
  set_time_limit(120s)
  tab = open_tab("/")
  tab.type("Service to speed up", "Bank")
  tab.type("Cut its time by", "70")
  choose_release(tab, "v4.0")
  tab.type("Shortest duration in ms", "380")
  requests = taking_at_least(requests_in("v4.0"), ms: 380)
  count = requests.size
  (before, after) = (with_bank_cut(requests, 0), with_bank_cut(requests, 70))
  gain = before.sum(root => root.end) - after.sum(root => root.end)
  waited = wait_for(before, :bank)

  percent = (100.0 * F64(gain) / F64(before.sum(root => root.end))).to_fixed(1)
  expect tab.texts(css(".saving")) == ["{mean_text(gain, count)} saved per request ({percent}%)"]
  expect tab.texts(css(".shifts li")) == [
    "Bank −{mean_text(waited - wait_for(after, :bank), count)}",
    "Fraud +{mean_text(wait_for(after, :fraud) - wait_for(before, :fraud), count)}",
    "Database +{mean_text(wait_for(after, :database) - wait_for(before, :database), count)}",
    "Payments −{mean_text(wait_for(before, :payments) - wait_for(after, :payments), count)}",
    "The whole request −{mean_text(gain, count)}",
  ]

  expect tab.attribute(css(".marker"), "cy") == curve_height(gain, waited)
  expect (tab.attribute(css(".curve"), "points") else "").contains(
    " {curve_point(70, gain, waited)} "
  )
  expect tab.is_visible("its whole wait, {mean_text(waited, count)}")

  best = before.sum(root => root.end) - with_bank_cut(requests, 100).sum(root => root.end)
  expect tab.has_text(css("figcaption"), "An instant Bank would save {mean_text(best, count)}.")
}

fn saved_by_fraud(requests: [Request], cut: Percent) -> Int {
  speedup = Speedup { service: :fraud, cut }
  requests.sum(request => request.trace.duration - timed(request.trace, speedup).end)
}

test "the whole curve follows a new service and new traffic, and ends at what it can save" {
  set_time_limit(120s)
  tab = open_tab("/")
  choose_release(tab, "v4.3")
  tab.type("Shortest duration in ms", "550")
  tab.click("Speed up Fraud")
  tab.click("Invent new traffic")
  requests = taking_at_least(requests_in("v4.3", seed: 2), ms: 550)
  waited = wait_for(requests.map(request => timed(request.trace)), :fraud)
  points = slider_cuts.map(cut => curve_point(cut, saved_by_fraud(requests, cut), waited))
  expect tab.attribute(css(".curve"), "points") == points.join(" ")
  expect tab.attribute(css(".marker"), "cx")?.to_float() == 125.0
  expect tab.attribute(css(".marker"), "cy") == curve_height(saved_by_fraud(requests, 50), waited)

  can_save = mean_text(saved_by_fraud(requests, 100), requests.size)
  expect ranked(tab, :fraud).can_save == can_save
  tab.type("Cut its time by", "100")
  expect saving(tab) == can_save
}

fn signed_mean(total: Int, count: Int) -> Text {
  size = mean_text(total.abs(), count)
  if size == "0.0 ms" { size } else if total < 0 { "−{size}" } else { "+{size}" }
}

test "every service has the right caption, and lists each wait that grows or shrinks" {
  set_time_limit(240s)

  // In one of these ranges, a service can save nearly all of its wait, but not quite.
  (low, high) = each((0, 330), (740, 790))
  tab = open_tab("/")
  tab.type("Shortest duration in ms", "{low}")
  tab.type("Longest duration in ms", "{high}")
  requests = traffic.invent(1).filter(request => low * 10 <= request.trace.duration < high * 10)
  before = requests.map(request => timed(request.trace))
  for service in Service.all {
    name = service.label
    tab.type("Service to speed up", name)
    tab.type("Cut its time by", "100")
    after = requests.map(request => timed(request.trace, Speedup { service, cut: 100 }))
    gain = before.sum(root => root.end) - after.sum(root => root.end)
    caption: Text = match wait_for(before, service) {
      0 => "None of these requests waits for {name},"
      waited if waited == gain => "No parallel call takes over from {name},"
      else => "An instant {name} would save {mean_text(gain, requests.size)}."
    }

    expect tab.has_text(css("figcaption"), caption)

    moves = Service.all
      .map(other => (other, wait_for(after, other) - wait_for(before, other)))
      .filter(((other, change)) => other == service or 2 * change.abs() >= requests.size)
      .sorted_by(((other, change)) => (other != service, -change))
    expect tab.texts(css(".shifts li:not(.total)"))
      == moves.map(((other, change)) => "{other.label} {signed_mean(change, requests.size)}")
  }
}

test "a cut redraws the histogram from just the brushed requests" {
  tab = open_tab("/")
  tab.type("Shortest duration in ms", "450")
  tab.type("Service to speed up", "Bank")
  tab.type("Cut its time by", "100")
  after = with_bank_cut(taking_at_least(traffic.invent(1), ms: 450), 100)
  for bar in 25..80 by 3 {
    expect tab.attribute(css(".replayed[x='{bar}']"), "height")
      == "{after.count(root => root.end / 100 == bar)}"
  }

  times = after.map(root => root.end)
  expect tab.texts(css(".percentiles .after")) == [
    "→ {mean_text(median_of(times), 1)}",
    "→ {mean_text(times.sum(), times.size)}",
    "→ {mean_text(tail_of(times), 1)}",
  ]

  tab.type("Cut its time by", "0")
  expect tab.count(css(".replayed, .percentiles .after, .shifts")) == 0
}

test "a service that nobody waits for is picked from the ranking, and saves nothing" {
  tab = open_tab("/")
  tab.click("Speed up Email")
  expect (tab.value("Service to speed up"), tab.value("Cut its time by")) == ("email", "50")
  expect tab.texts(css(".saving")) == ["0.0 ms saved per request (0.0%)"]
  expect tab.is_visible("None of these requests waits for Email, so no cut saves anything.")
}

test "a service that can save next to nothing is still said to be waited for" {
  set_time_limit(120s)
  tab = open_tab("/")
  tab.click("Speed up Recommender")
  instant = Speedup { service: :recommender, cut: 100 }
  requests = traffic.invent(1)
  gain = requests.sum(request => request.trace.duration - timed(request.trace, instant).end)
  expect tab.has_text(
    css("figcaption"),
    "An instant Recommender would save {mean_text(gain, requests.size)}.",
  )
}

test "the cut stays as the service changes" {
  tab = open_tab("/")
  tab.type("Cut its time by", "20")
  tab.type("Service to speed up", "Cart")
  expect tab.is_visible("Cart cut 20%")
  expect tab.is_visible("No parallel call takes over from Cart, so all of its wait can be saved.")
}

test "an empty selection has nothing to replay" {
  tab = open_tab("/")
  tab.type("Cut its time by", "20")
  tab.type("Longest duration in ms", "0")
  expect tab.is_visible("There's nothing to replay. Widen or clear the brush.")
  expect tab.texts(css(".percentiles dd")) == ["–", "–", "–"]
}

test "halving Payments saves only its own work, and none of the bank's" {
  set_time_limit(120s)
  tab = open_tab("/")
  tab.click("Speed up Payments")
  expect tab.value("Cut its time by") == "50"
  expect saving(tab) == "5.1 ms"
}

test "halving Bank moves the wait to Fraud, and off the Payments that called it" {
  set_time_limit(120s)
  tab = open_tab("/")
  tab.type("Service to speed up", "Bank")
  expect saving(tab) == "45.8 ms"
  expect tab.texts(css(".shifts li:not(.total)"))
    == ["Bank −91.5 ms", "Fraud +47.4 ms", "Database +5.2 ms", "Payments −7.0 ms"]
}

test "the panel says when the chosen service is outside the shop, even with nothing selected" {
  set_time_limit(120s)
  tab = open_tab("/")
  tab.click("Speed up Carrier, outside the shop")
  expect tab.texts(css("aside .outside")) == ["Carrier is outside the shop."]
  tab.click("Speed up Shipping")
  expect not tab.has_text(css("aside"), "outside")
  tab.type("Longest duration in ms", "0")
  tab.type("Service to speed up", "Bank")
  expect tab.texts(css("aside .outside")) == ["Bank is outside the shop."]
}

test "the plan and the slider's cut are replayed together, and the ranking stays as recorded" {
  set_time_limit(120s)
  tab = open_tab("/")
  expect tab.is_disabled("Add to plan")
  as_recorded = css(".releases, .finding, .ranking td, .call-rows .branch")
  recorded = tab.texts(as_recorded)
  add_to_plan(tab, "Bank", 50)
  tab.click("Speed up Fraud")

  expect tab.texts(css(".saving")) == ["89.5 ms saved per request (19.9%)"]
  expect legend(tab) == "2 cuts"
  expect tab.texts(css(".percentiles .after")) == ["→ 329.8 ms", "→ 359.6 ms", "→ 578.9 ms"]
  expect tab.texts(css(".shifts li")) == [
    "Bank −58.0 ms",
    "Fraud −31.6 ms",
    "Payments +0.1 ms",
    "Database −0.1 ms",
    "The whole request −89.5 ms",
  ]
  expect tab.is_visible("its whole wait, 109.4 ms")
  expect tab.has_text(css("figcaption"), "An instant Fraud would add 51.9 ms.")
  expect ranked(tab, :fraud).waited == "62.0 ms"
  expect tab.texts(as_recorded) == recorded

  tab.click("Add to plan")
  expect tab.has_text(css(".trace h2"), "Request 649 from")
  expect tab.texts(css(".chain strong")) == ["Chain as recorded", "414.9 ms", "2 cuts", "350.7 ms"]
}

test "the slider tries a cut in place of the planned one, which is forgotten unless it's kept" {
  set_time_limit(120s)
  tab = open_with_pair()
  try_cut(tab, "Bank", 0)
  expect (saving(tab), legend(tab)) == ("17.5 ms", "Fraud cut 50%")
  expect tab.is_disabled("Update plan") and tab.is_visible("Planned at 50%")

  tab.type("Cut its time by", "80")
  expect saving(tab) == "115.7 ms"
  tab.click("Speed up Fraud")
  expect (tab.value("Cut its time by"), saving(tab)) == ("50", "89.5 ms")

  tab.type("Service to speed up", "Bank")
  expect tab.value("Cut its time by") == "50"
  tab.type("Cut its time by", "80")
  tab.click("Update plan")

  // A service with no row takes the slider as it finds it.
  tab.click("Speed up Email")
  expect (tab.value("Cut its time by"), saving(tab), legend(tab)) == ("80", "115.7 ms", "3 cuts")
  expect tab.is_enabled("Add to plan")
}

test "under a plan, the curve, the shifts and the bars are those of the selected traces" {
  set_time_limit(240s)
  tab = open_tab("/")
  choose_release(tab, "v4.3")
  tab.type("Shortest duration in ms", "550")
  add_to_plan(tab, "Email", 20)
  add_to_plan(tab, "Database", 85)
  add_to_plan(tab, "Carrier", 40)
  try_cut(tab, "Recommender", 35)
  requests = taking_at_least(requests_in("v4.3"), ms: 550)
  others = [
    Speedup { service: :email, cut: 20 },
    Speedup { service: :database, cut: 85 },
    Speedup { service: :carrier, cut: 40 },
  ]
  uncut = replayed(requests, others)
  waited = wait_for(uncut, :recommender)
  points = slider_cuts.map(cut => {
    roots = replayed(requests, others + [Speedup { service: :recommender, cut }])
    curve_point(cut, uncut.sum(root => root.end) - roots.sum(root => root.end), waited)
  })

  expect tab.attribute(css(".curve"), "points") == points.join(" ")
  expect tab.is_visible("its whole wait, {mean_text(waited, requests.size)}")

  before = replayed(requests, [])
  after = replayed(requests, others + [Speedup { service: :recommender, cut: 35 }])
  leading: List<Service> = [:email, :database, :carrier, :recommender]
  rest = Service.all
    .filter(other => not leading.has(other))
    .filter(other => 2 * (wait_for(after, other) - wait_for(before, other)).abs() >= requests.size)
    .sorted_by(other => wait_for(before, other) - wait_for(after, other))
  expect tab.texts(css(".shifts li:not(.total)")) == (leading + rest).map(other => {
    "{other.label} {signed_mean(wait_for(after, other) - wait_for(before, other), requests.size)}"
  })

  for bar in 30..80 by 3 {
    expect tab.attribute(css(".replayed[x='{bar}']"), "height")
      == "{after.count(root => root.end / 100 == bar)}"
  }
}

test "the caption goes by the wait that the other cuts leave" {
  set_time_limit(120s)
  tab = open_tab("/")
  add_to_plan(tab, "Fraud", 100)
  expect tab.has_text(css("figcaption"), "An instant Fraud would save")

  add_to_plan(tab, "Database", 100)
  tab.type("Service to speed up", "Bank")
  expect tab.texts(css("figcaption")) == [
    "The plan's other cuts are made first. No parallel call takes over from Bank, so all of its"
      + " wait can be saved.",
  ]

  tab.type("Service to speed up", "Email")
  expect tab.has_text(css("figcaption"), "waits for Email, so no cut adds anything.")
}
