import test_tabs { BrowserTab, css, open_tab }
import ./fitting { Pointer, holds, misfit_widths, open_with, select_longest_figures }
import ./page_readings { plan_figures, plan_total, saving, selection }
import ./page_steps { add_to_plan, choose_release, open_with_pair, try_cut }
import ./services { Service }

with test_tabs

fn planned(tab: BrowserTab) -> List<Text> { tab.texts(css(".plan td:nth-child(-n + 2)")) }
fn slider(tab: BrowserTab) -> Text { tab.value("Cut its time by") }

test "an update keeps its row, and removing the chosen service's row puts the slider at 0%" {
  set_time_limit(120s)
  tab = open_with_pair()
  tab.click("Choose Bank")
  tab.type("Cut its time by", "80")
  expect planned(tab) == ["Bank", "50%", "Fraud", "50%"]
  tab.click("Update plan")
  expect planned(tab) == ["Bank", "80%", "Fraud", "50%"]

  tab.click("Remove Bank")
  expect (planned(tab), slider(tab), saving(tab)) == (["Fraud", "50%"], "0", "17.5 ms")
  tab.click("Clear plan")
  expect (planned(tab), saving(tab)) == ([], "0.0 ms")
  expect tab.count(css(".replayed, .percentiles .after, .shifts, .legend li, .chain + .chain")) == 0
  expect tab.is_disabled("Clear plan") and tab.has_text(css("#plan"), "The plan is empty.")
}

test "the slider goes to 0% only with its own service's row" {
  set_time_limit(120s)
  tab = open_with_pair()
  tab.click("Remove Bank")
  expect slider(tab) == "50"
  tab.click("Clear plan")
  expect slider(tab) == "0"

  add_to_plan(tab, "Cart", 30)
  try_cut(tab, "Orders", 70)
  tab.click("Clear plan")
  expect (planned(tab), slider(tab)) == ([], "70")
}

test "the keys make, reorder and empty a plan, and the focus is never lost" {
  set_time_limit(120s)
  tab = open_with_pair()
  tab.press_in("Speed up Cart", "enter")
  tab.press_in("Cut its time by", "right")
  tab.press("tab")
  tab.press("enter")
  expect tab.is_focused("Update plan")

  // The third press finds the row at an end already.
  tab.focus("Move Cart up")
  for _ in 0..3 { tab.press("enter") }
  expect planned(tab) == ["Cart", "55%", "Bank", "50%", "Fraud", "50%"]
  expect tab.texts(css(".shifts .service-name"))[..3] == ["Cart", "Bank", "Fraud"]
  expect tab.is_focused("Move Cart up") and tab.attribute("Move Cart up", "aria-disabled") == "true"
  tab.press("tab")
  for _ in 0..3 { tab.press("space") }
  expect planned(tab) == ["Bank", "50%", "Fraud", "50%", "Cart", "55%"]
  expect tab.is_focused("Move Cart down")

  tab.press_in("Remove Fraud", "enter")
  expect tab.is_focused("Remove Cart")
  tab.press("enter")
  expect tab.is_focused("Remove Bank")
  tab.press("enter")
  expect planned(tab) == [] and tab.is_focused(css("#plan"))

  add_to_plan(tab, "Bank", 5)
  tab.press_in("Clear plan", "enter")
  expect planned(tab) == [] and tab.is_focused(css("#plan"))
}

test "a reload empties the plan" {
  set_time_limit(120s)
  tab = open_with_pair()
  tab.reload()
  expect planned(tab) == [] and tab.is_disabled("Add to plan")
}

test "moving a row changes what each adds, and not the total" {
  set_time_limit(120s)
  tab = open_with_pair()
  expect tab.texts(css(".plan th"))[..5] == ["Service", "Cut", "Alone", "Adds", "95th percentile"]
  expect plan_figures(tab) == ["Bank (45.8, 45.8, 645.3)", "Fraud (17.5, 43.7, 578.9)"]
  expect plan_total(tab) == ["89.5 ms"]
  tab.click("Move Fraud up")
  expect plan_figures(tab) == ["Fraud (17.5, 17.5, 689.7)", "Bank (45.8, 72.1, 578.9)"]
  expect plan_total(tab) == ["89.5 ms"]
}

test "the figures are of the kept cuts, whatever the slider is trying" {
  set_time_limit(120s)
  tab = open_tab("/")
  add_to_plan(tab, "Bank", 50)
  tab.click("Speed up Fraud")
  expect (plan_total(tab), saving(tab)) == (["45.8 ms"], "89.5 ms")
  tab.click("Add to plan")
  try_cut(tab, "Bank", 80)
  expect (plan_total(tab), saving(tab)) == (["89.5 ms"], "115.7 ms")
  expect plan_figures(tab) == ["Bank (45.8, 45.8, 645.3)", "Fraud (17.5, 43.7, 578.9)"]
  tab.click("Update plan")
  expect plan_figures(tab) == ["Bank (53.5, 53.5, 638.6)", "Fraud (17.5, 62.2, 559.4)"]
}

test "the plan outlasts a release and new traffic, and its figures follow them" {
  set_time_limit(120s)
  tab = open_with_pair()
  choose_release(tab, "v4.4")
  expect plan_figures(tab) == ["Bank (16.0, 16.0, 694.2)", "Fraud (43.1, 87.5, 594.2)"]
  expect plan_total(tab) == ["103.5 ms"]
  tab.click("Invent new traffic")
  expect plan_figures(tab) == ["Bank (12.0, 12.0, 678.5)", "Fraud (41.3, 87.2, 589.7)"]
  expect plan_total(tab) == ["99.2 ms"]
  expect tab.has_text(css("figcaption"), "An instant Fraud would add 106.6 ms.")
}

test "the plan outlasts a brush, and with nothing selected has no figures but can be edited" {
  set_time_limit(120s)
  tab = open_with_pair()
  tab.click("Slow tail")
  expect selection(tab).starts_with("113 of") and plan_total(tab) == ["186.3 ms"]
  tab.type("Shortest duration in ms", "0")
  tab.type("Longest duration in ms", "100")
  expect planned(tab) == ["Bank", "50%", "Fraud", "50%"]
  expect (plan_figures(tab), plan_total(tab)) == (["Bank (–, –, –)", "Fraud (–, –, –)"], [])

  add_to_plan(tab, "Cart", 10)
  tab.click("Move Bank down")
  tab.click("Remove Cart")
  tab.click("Clear brush")
  expect plan_figures(tab) == ["Fraud (17.5, 17.5, 689.7)", "Bank (45.8, 72.1, 578.9)"]
}

// Whether each cell is inside the panel, with all of its words, and lies on no other.
fn fits(tab: BrowserTab) -> Bool {
  panel = tab.bounding_box(css("#plan"))
  parts = tab.bounding_boxes(css(".plan button, .plan td:not(:has(button))"))
  parts.size == 14 * 8
    and parts.all(part => panel.x <= part.x and part.x + part.width <= panel.x + panel.width)
    and parts.all(part => panel.y <= part.y and part.y + part.height <= panel.y + panel.height)
    and parts.all(part => parts.count(other => other.overlaps(part)) == 1)
    and not tab.overflows_horizontally(
      css("html, aside, .plan, .plan :is(td, button, th:not(:last-child))")
    )
}

test "a plan of all fourteen services leaves nothing, and shows whole at any width" {
  set_time_limit(480s)
  tab = open_tab("/")
  for service in Service.all { add_to_plan(tab, service.label, 100) }
  expect plan_figures(tab)[12..] == ["Bank (53.9, 160.1, 166.9)", "Carrier (28.5, 109.7, 0.0)"]
  expect tab.texts(css(".saving")) == ["449.1 ms saved per request (100.0%)"]
  expect tab.texts(css(".chain + .chain strong")) == ["14 cuts", "0.0 ms"]
  expect tab.texts(css("#next :is(li, .hint)")) == ["Nothing is left to try."]

  widths = [
    320, 340, 390, 480, 590, 600, 610, 700, 860, 880, 900, 1023, 1024, 1100, 1210, 1230, 1380, 1400,
    1440,
  ]
  misfits = widths.filter(width => {
    tab.resize(width, 700)
    not fits(tab)
  })

  expect misfits == []

  for width in [320, 900, 1440] {
    tab.resize(width, 700)
    for service in Service.all {
      tab.click("Choose {service.label}")
      expect tab.value("Service to speed up") == service.name
    }
  }

  // The slowest requests have the longest figures. These are the narrowest of each layout.
  tab.type("Shortest duration in ms", "900")
  for width in [320, 602, 603, 1024] {
    tab.resize(width, 700)
    expect fits(tab)
  }
}

// The button has to be what's at that point, or `finger_down` fails.
fn tap_middle(tab: BrowserTab, button: Str) {
  box = tab.bounding_box(button)
  tab.finger_down(button, box.width / 2.0, box.height / 2.0)
  tab.finger_up()
}

test "on a narrow phone, a tap on the middle of “Move up” moves its row" {
  set_time_limit(120s)
  tab = open_with(:finger)
  tab.resize(320, 700)
  add_to_plan(tab, "Bank", 50)
  add_to_plan(tab, "Fraud", 50)
  tap_middle(tab, "Move Fraud up")
  expect plan_figures(tab) == ["Fraud (17.5, 17.5, 689.7)", "Bank (45.8, 72.1, 578.9)"]
  expect plan_total(tab) == ["89.5 ms"]
}

test "on a touch screen, a plan of fourteen rows shows its buttons, and a tap removes a row" {
  set_time_limit(240s)
  tab = open_with(:finger)
  for service in Service.all { add_to_plan(tab, service.label, 100) }
  misfits = [320, 360, 640, 900, 1240, 1440].filter(width => {
    tab.resize(width, 700)
    not fits(tab)
  })

  expect misfits == []
  tab.resize(900, 700)
  tap_middle(tab, "Remove Carrier")
  expect (plan_figures(tab).size, plan_total(tab)) == (13, ["339.5 ms"])
}

// Whether each row's three buttons are inside their own cell, and at least `side` pixels square.
fn has_whole_buttons(tab: BrowserTab, side: F64) -> Bool {
  cells = tab.bounding_boxes(css(".plan td:last-child"))
  buttons = tab.bounding_boxes(css(".plan td:last-child button"))
  for at, button in buttons {
    if not holds(cells[at / 3], button) or min(button.width, button.height) < side { return false }
  }

  buttons.size == 3 * cells.size
}

test "by mouse or by finger, the plan's longest figures and its buttons show whole at any width" {
  set_time_limit(480s)
  (pointer, side) = each((Pointer.mouse, 26.0), (Pointer.finger, 36.0))
  tab = open_with(pointer)
  select_longest_figures(tab)
  for service in Service.all { add_to_plan(tab, service.label, 100) }
  expect tab.has_text(css(".plan td:nth-child(5)"), "1,")
  expect misfit_widths(tab, () => fits(tab) and has_whole_buttons(tab, side)) == []

  // A pointer fails the test if something else is at its point. The corners are rounded.
  for width in [320, 390, 640, 1440] {
    tab.resize(width, 700)
    for button in ["Move Recommender up", "Move Recommender down", "Remove Recommender"] {
      for x in [2.0, side - 3.0] {
        for y in [2.0, side - 3.0] { tab.point_at(button, x, y) }
      }
    }
  }
}
