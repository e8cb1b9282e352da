import test_tabs { BrowserTab, css, open_tab }
import ./page_readings { plan_figures, plan_total, saving, selection }
import ./page_steps { add_to_plan, choose_release, open_with_pair, try_cut }
import ./services { Service }

with test_tabs

fn planned(tab: BrowserTab) -> List<Text> { tab.texts(css(".plan td:nth-child(-n + 2)")) }
fn slider(tab: BrowserTab) -> Text { tab.value("Cut its time by") }

test "an update keeps its row, and removing the chosen service's row puts the slider at 0%" {
  set_time_limit(120s)
  tab = open_with_pair()
  tab.click("Choose Bank")
  tab.type("Cut its time by", "80")
  expect planned(tab) == ["Bank", "50%", "Fraud", "50%"]
  tab.click("Update plan")
  expect planned(tab) == ["Bank", "80%", "Fraud", "50%"]

  tab.click("Remove Bank")
  expect (planned(tab), slider(tab), saving(tab)) == (["Fraud", "50%"], "0", "17.5 ms")
  tab.click("Clear plan")
  expect (planned(tab), saving(tab)) == ([], "0.0 ms")
  expect tab.count(css(".replayed, .percentiles .after, .shifts, .legend li, .chain + .chain")) == 0
  expect tab.is_disabled("Clear plan") and tab.has_text(css("#plan"), "The plan is empty.")
}

test "the slider goes to 0% only with its own service's row" {
  set_time_limit(120s)
  tab = open_with_pair()
  tab.click("Remove Bank")
  expect slider(tab) == "50"
  tab.click("Clear plan")
  expect slider(tab) == "0"

  add_to_plan(tab, "Cart", 30)
  try_cut(tab, "Orders", 70)
  tab.click("Clear plan")
  expect (planned(tab), slider(tab)) == ([], "70")
}

test "the keys make, reorder and empty a plan, and the focus is never lost" {
  set_time_limit(120s)
  tab = open_with_pair()
  tab.press_in("Speed up Cart", "enter")
  tab.press_in("Cut its time by", "right")
  tab.press("tab")
  tab.press("enter")
  expect tab.is_focused("Update plan")

  // The third press finds the row at an end already.
  tab.focus("Move Cart up")
  for _ in 0..3 { tab.press("enter") }
  expect planned(tab) == ["Cart", "55%", "Bank", "50%", "Fraud", "50%"]
  expect tab.texts(css(".shifts .service-name"))[..3] == ["Cart", "Bank", "Fraud"]
  expect tab.is_focused("Move Cart up") and tab.attribute("Move Cart up", "aria-disabled") == "true"
  tab.press("tab")
  for _ in 0..3 { tab.press("space") }
  expect planned(tab) == ["Bank", "50%", "Fraud", "50%", "Cart", "55%"]
  expect tab.is_focused("Move Cart down")

  tab.press_in("Remove Fraud", "enter")
  expect tab.is_focused("Remove Cart")
  tab.press("enter")
  expect tab.is_focused("Remove Bank")
  tab.press("enter")
  expect planned(tab) == [] and tab.is_focused(css("#plan"))

  add_to_plan(tab, "Bank", 5)
  tab.press_in("Clear plan", "enter")
  expect planned(tab) == [] and tab.is_focused(css("#plan"))
}

test "a reload empties the plan" {
  set_time_limit(120s)
  tab = open_with_pair()
  tab.reload()
  expect planned(tab) == [] and tab.is_disabled("Add to plan")
}

test "moving a row changes what each adds, and not the total" {
  set_time_limit(120s)
  tab = open_with_pair()
  expect tab.texts(css(".plan th"))[..5] == ["Service", "Cut", "Alone", "Adds", "95th percentile"]
  expect plan_figures(tab) == ["Bank (45.8, 45.8, 645.3)", "Fraud (17.5, 43.7, 578.9)"]
  expect plan_total(tab) == ["89.5 ms"]
  tab.click("Move Fraud up")
  expect plan_figures(tab) == ["Fraud (17.5, 17.5, 689.7)", "Bank (45.8, 72.1, 578.9)"]
  expect plan_total(tab) == ["89.5 ms"]
}

test "the figures are of the kept cuts, whatever the slider is trying" {
  set_time_limit(120s)
  tab = open_tab("/")
  add_to_plan(tab, "Bank", 50)
  tab.click("Speed up Fraud")
  expect (plan_total(tab), saving(tab)) == (["45.8 ms"], "89.5 ms")
  tab.click("Add to plan")
  try_cut(tab, "Bank", 80)
  expect (plan_total(tab), saving(tab)) == (["89.5 ms"], "115.7 ms")
  expect plan_figures(tab) == ["Bank (45.8, 45.8, 645.3)", "Fraud (17.5, 43.7, 578.9)"]
  tab.click("Update plan")
  expect plan_figures(tab) == ["Bank (53.5, 53.5, 638.6)", "Fraud (17.5, 62.2, 559.4)"]
}

test "the plan outlasts a release and new traffic, and its figures follow them" {
  set_time_limit(120s)
  tab = open_with_pair()
  choose_release(tab, "v4.4")
  expect plan_figures(tab) == ["Bank (16.0, 16.0, 694.2)", "Fraud (43.1, 87.5, 594.2)"]
  expect plan_total(tab) == ["103.5 ms"]
  tab.click("Invent new traffic")
  expect plan_figures(tab) == ["Bank (12.0, 12.0, 678.5)", "Fraud (41.3, 87.2, 589.7)"]
  expect plan_total(tab) == ["99.2 ms"]
  expect tab.has_text(css("figcaption"), "An instant Fraud would add 106.6 ms.")
}

test "the plan outlasts a brush, and with nothing selected has no figures but can be edited" {
  set_time_limit(120s)
  tab = open_with_pair()
  tab.click("Slow tail")
  expect selection(tab).starts_with("113 of") and plan_total(tab) == ["186.3 ms"]
  tab.type("Shortest duration in ms", "0")
  tab.type("Longest duration in ms", "100")
  expect planned(tab) == ["Bank", "50%", "Fraud", "50%"]
  expect (plan_figures(tab), plan_total(tab)) == (["Bank (–, –, –)", "Fraud (–, –, –)"], [])

  add_to_plan(tab, "Cart", 10)
  tab.click("Move Bank down")
  tab.click("Remove Cart")
  tab.click("Clear brush")
  expect plan_figures(tab) == ["Fraud (17.5, 17.5, 689.7)", "Bank (45.8, 72.1, 578.9)"]
}

test "a plan of all fourteen services leaves nothing" {
  set_time_limit(240s)
  tab = open_tab("/")
  for service in Service.all { add_to_plan(tab, service.label, 100) }
  expect plan_figures(tab)[12..] == ["Bank (53.9, 160.1, 166.9)", "Carrier (28.5, 109.7, 0.0)"]
  expect tab.texts(css(".saving")) == ["449.1 ms saved per request (100.0%)"]
  expect tab.texts(css(".chain + .chain strong")) == ["14 cuts", "0.0 ms"]
  expect tab.texts(css("#next :is(li, .hint)")) == ["Nothing is left to try."]
}
