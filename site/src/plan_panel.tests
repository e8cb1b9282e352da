import test_tabs { BrowserTab, css, open_tab }
import ./planning { add_to_plan, open_with_pair, try_cut }

with test_tabs

fn planned(tab: BrowserTab) -> List<Text> { tab.texts(css(".plan td:nth-child(-n + 2)")) }
fn saving(tab: BrowserTab) -> Text { tab.texts(css(".saving strong"))[0] }
fn slider(tab: BrowserTab) -> Text { tab.value("Cut its time by") }

test "an update keeps its row, and removing the chosen service's row puts the slider at 0%" {
  set_time_limit(120s)
  tab = open_with_pair()
  tab.click("Choose Bank")
  tab.type("Cut its time by", "80")
  expect planned(tab) == ["Bank", "50%", "Fraud", "50%"]
  tab.click("Update plan")
  expect planned(tab) == ["Bank", "80%", "Fraud", "50%"]

  tab.click("Remove Bank")
  expect (planned(tab), slider(tab), saving(tab)) == (["Fraud", "50%"], "0", "17.5 ms")
  tab.click("Clear plan")
  expect (planned(tab), saving(tab)) == ([], "0.0 ms")
  expect tab.count(css(".replayed, .percentiles .after, .shifts, .legend li, .chain + .chain")) == 0
  expect tab.is_disabled("Clear plan") and tab.has_text(css("#plan"), "The plan is empty.")
}

test "the slider goes to 0% only with its own service's row" {
  set_time_limit(120s)
  tab = open_with_pair()
  tab.click("Remove Bank")
  expect slider(tab) == "50"
  tab.click("Clear plan")
  expect slider(tab) == "0"

  add_to_plan(tab, "Cart", 30)
  try_cut(tab, "Orders", 70)
  tab.click("Clear plan")
  expect (planned(tab), slider(tab)) == ([], "70")
}

test "the keys make, reorder and empty a plan, and the focus is never lost" {
  set_time_limit(120s)
  tab = open_with_pair()
  tab.press_in("Speed up Cart", "enter")
  tab.press_in("Cut its time by", "right")
  tab.press("tab")
  tab.press("enter")
  expect tab.is_focused("Update plan")

  // The third press finds the row at an end already.
  tab.focus("Move Cart up")
  for _ in 0..3 { tab.press("enter") }
  expect planned(tab) == ["Cart", "55%", "Bank", "50%", "Fraud", "50%"]
  expect tab.texts(css(".shifts .service-name"))[..3] == ["Cart", "Bank", "Fraud"]
  expect tab.is_focused("Move Cart up") and tab.attribute("Move Cart up", "aria-disabled") == "true"
  tab.press("tab")
  for _ in 0..3 { tab.press("space") }
  expect planned(tab) == ["Bank", "50%", "Fraud", "50%", "Cart", "55%"]
  expect tab.is_focused("Move Cart down")

  tab.press_in("Remove Fraud", "enter")
  expect tab.is_focused("Remove Cart")
  tab.press("enter")
  expect tab.is_focused("Remove Bank")
  tab.press("enter")
  expect planned(tab) == [] and tab.is_focused(css("#plan"))

  add_to_plan(tab, "Bank", 5)
  tab.press_in("Clear plan", "enter")
  expect planned(tab) == [] and tab.is_focused(css("#plan"))
}

test "a reload empties the plan" {
  set_time_limit(120s)
  tab = open_with_pair()
  tab.reload()
  expect planned(tab) == [] and tab.is_disabled("Add to plan")
}
