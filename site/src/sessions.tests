// Whole sessions that go through several panels, with the figures that a person sees on the way.
import test_tabs { BrowserTab, css, open_tab }
import ./page_readings {
  legend, plan_total, ranked, ranked_names, ranked_total, saving, selection, suggested,
}
import ./page_steps { add_to_plan, choose_release, try_cut }
import ./recordings { by_duration }

with test_tabs

fn close_up(tab: BrowserTab) -> (Text, Text) {
  (tab.texts(css(".trace h2"))[0], tab.texts(css(".chain .figure"))[0])
}

test "the README's example of a plan of two cuts is just as it's shown" {
  set_time_limit(120s)
  tab = open_tab("/")
  expect tab.texts(css(".percentiles div", showing: "Average"))[0].ends_with("449.1 ms")
  expect tab.has_text(
    css(".finding", showing: "Does the most work in the shop"),
    "Recommender can save 0.2 ms",
  )

  expect tab.texts(css(".panel:has(.ranking) h2")) == ["Who it waits for"]
  tab.click(css(".ranking button", showing: "Bank"))
  expect (tab.value("Cut its time by"), saving(tab)) == ("50", "45.8 ms")
  expect tab.texts(css(".shifts li")).has("Fraud +47.4 ms")

  tab.click("Add to plan")
  expect suggested(tab)[0] == "Fraud 43.7 ms"

  tab.click("Fraud 43.7 ms")
  tab.click("Add to plan")
  expect tab.texts(css(".plan-total")) == ["The whole plan saves 89.5 ms per request."]
  expect tab.texts(css(".plan :is(th, td):not(:last-child)")).chunks(5).map(row => row.join(" | "))
    == [
      "Service | Cut | Alone | Adds | 95th percentile",
      "Bank | 50% | 45.8 ms | 45.8 ms | 645.3 ms",
      "Fraud | 50% | 17.5 ms | 43.7 ms | 578.9 ms",
    ]
}

test "a finding chooses a planned service at its planned cut, and forgets the cut being tried" {
  set_time_limit(120s)
  tab = open_tab("/")
  add_to_plan(tab, "Database", 30)
  try_cut(tab, "Cart", 70)
  expect saving(tab) == "36.0 ms"
  tab.click(css(".finding", showing: "Best one to speed up in the shop"))
  expect (tab.value("Service to speed up"), tab.value("Cut its time by")) == ("database", "30")
  expect tab.is_enabled("Update plan") and tab.is_visible("Planned at 30%")
  expect (legend(tab), saving(tab)) == ("Database cut 30%", "26.2 ms")
}

test "with one request selected, every panel is about that request" {
  set_time_limit(120s)
  tab = open_tab("/")
  choose_release(tab, "v4.0")
  tab.type("Shortest duration in ms", "850")
  expect selection(tab) == "1 of 400 requests, 850 ms or more"
  expect tab.texts(css(".percentiles dd")) == ["909.9 ms", "909.9 ms", "909.9 ms"]
  expect close_up(tab) == ("Request 68 from v4.0, up close", "909.9 ms")
  tab.type("Request by percentile", "0")
  expect close_up(tab) == ("Request 68 from v4.0, up close", "909.9 ms")

  promotions = ranked(tab, :promotions)
  expect tab.has_text(css(".sum"), "Promotions 621.1 ms")
  expect (promotions.waited, promotions.can_save) == ("621.1 ms", "495.1 ms")
  expect ranked_total(tab, :shop).all() == ["755.0 ms", "1,537.4 ms", "600.3 ms"]
  for measure in ["Average", "95th percentile"] {
    tab.click(measure)
    expect suggested(tab) == ["Promotions 310.5 ms", "Pricing 20.7 ms", "Database 12.6 ms"]
  }
}

test "the slow tail goes by the whole release as recorded, whatever is brushed or planned" {
  set_time_limit(120s)
  tab = open_tab("/")
  choose_release(tab, "v4.3")
  tab.type("Longest duration in ms", "500")
  add_to_plan(tab, "Database", 60)
  add_to_plan(tab, "Fraud", 40)
  add_to_plan(tab, "Bank", 25)
  tab.click("Slow tail")
  adds = css(".plan td strong")
  expect selection(tab) == "21 of 400 requests, 730 ms or more"
  expect (tab.texts(adds), plan_total(tab)) == (["78.6 ms", "29.2 ms", "81.0 ms"], ["188.8 ms"])

  tab.click("Move Fraud down")
  expect tab.texts(css(".plan .service-name")) == ["Database", "Bank", "Fraud"]
  expect (tab.texts(adds), plan_total(tab)) == (["78.6 ms", "76.6 ms", "33.6 ms"], ["188.8 ms"])
  expect tab.texts(css(".plan td[data-label='95th percentile']"))
    == ["890.0 ms", "890.0 ms", "809.0 ms"]
}

test "the sort, the measure and the close-up's place outlast an empty selection and new traffic" {
  set_time_limit(120s)
  tab = open_tab("/")
  tab.click("Work")
  tab.click("95th percentile")
  tab.type("Request by percentile", "0")

  // These two tie, so the lower number is the faster.
  expect by_duration()[..2].map(request => (request.number, Int(request.trace.duration)))
    == [(368, 2885), (768, 2885)]
  expect close_up(tab) == ("Request 368 from v4.0, up close", "288.5 ms")

  tab.type("Longest duration in ms", "100")
  expect selection(tab) == "0 of 2,000 requests, 0 to 100 ms"
  tab.click("Invent new traffic")
  tab.click("Clear brush")
  expect ranked_names(tab)[..3] == ["Recommender", "Carrier", "Database"]
  expect suggested(tab) == ["Database 50.0 ms", "Promotions 37.0 ms", "Checkout 10.3 ms"]
  expect close_up(tab) == ("Request 387 from v4.0, up close", "282.8 ms")
}

// Returns how many rows a service has in the merged tree, and how many in the close-up.
fn rows_of(tab: BrowserTab, service: Str) -> (Int, Int) {
  (tab.count(css(".branch.service-{service}")), tab.count(css(".lane.service-{service}")))
}

test "each tree keeps just its own folds, even with new traffic" {
  set_time_limit(120s)
  tab = open_tab("/")
  tab.click(css(".branch", showing: "Recommender suggest"))
  expect tab.count(css(".call-rows .branch")) == 18 and rows_of(tab, "recommender") == (1, 7)
  tab.click(css(".lane", showing: "Payments authorize"))
  expect rows_of(tab, "bank") == (1, 0)
  tab.click("Invent new traffic")
  expect rows_of(tab, "recommender") == (1, 7) and rows_of(tab, "bank") == (1, 0)
}
