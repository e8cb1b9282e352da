// That the page fits any window. Each test holds one promise, and lists the scenes that it's tried
// in. `misfit_widths` then tries each scene at all of the widths in fitting.tests.
import test_tabs { BoundingBox, BrowserTab, css }
import ./fitting {
  Pointer, Selection, are_apart, are_level, holds, line_up, misfit_widths, open_with, right_of,
  window_height,
}
import ./page_readings { plan_figures, plan_total, ranked_total, suggested }
import ./page_steps { add_to_plan, try_cut }
import ./services { Service }

with test_tabs

test "the suggestions show whole, and the page doesn't scroll sideways, with a cut or without" {
  set_time_limit(120s)
  tab = open_with(:mouse, :everything)
  if each(false, true) { tab.click("Speed up Recommender") }
  expect misfit_widths(tab, _ => {
    suggested(tab).size == 3
      and not tab.overflows_horizontally(css("html, .ranking, #next, #next button"))
  }) == []
}

// The ranking

fn has_whole_ranking(tab: BrowserTab) -> Bool {
  [panel, table] = tab.bounding_boxes(css(".panel:has(.ranking), .ranking table")) else return false
  panel.x <= table.x
    and right_of(table) <= right_of(panel)
    and not tab.overflows_horizontally(css("html, .ranking, .ranking :is(td, button), .total th"))
}

test "the ranking shows whole, however it's selected and sorted" {
  set_time_limit(480s)
  (selection, is_sorted_by_all) = each(
    (Selection.everything, false),
    (Selection.slow_at_the_bank, false),
    (Selection.slow_at_the_bank, true),
    (Selection.slowest_of_a_release, false),
    (Selection.nothing, true),
  )
  tab = open_with(each(Pointer.mouse, Pointer.finger), selection)

  // Each heading that's sorted by is numbered, so they're widest when all are.
  if is_sorted_by_all {
    for heading in ["Waited", "Work", "Can save"] { tab.press_in(heading, "shift+enter") }
  }

  expect misfit_widths(tab, _ => has_whole_ranking(tab)) == []
}

fn has_totals_in_columns(tab: BrowserTab) -> Bool {
  [headings, shop, outside] =
    tab.bounding_boxes(css(".ranking thead th, .total > *")).chunks(4).list() else return false
  for at, heading in headings {
    if not line_up(shop[at], heading) or not line_up(outside[at], heading) { return false }
  }

  true
}

// Whether the shop's "Work" ends where the figures above it do, and is no taller.
fn has_longest_work_in_line(tab: BrowserTab) -> Bool {
  works = tab.bounding_boxes(css(".ranking td > span.muted"))
  (first, longest) = (works[0], works[Service.all.size])
  are_level(right_of(longest), right_of(first)) and are_level(longest.height, first.height)
}

test "the ranking's totals show whole, with each figure on one line under its heading" {
  set_time_limit(240s)
  tab = open_with(:mouse, :slow_tail)
  expect ranked_total(tab, :shop).work == "1,158.5 ms"

  // In what a scrollbar leaves of 320 pixels, the longest figure may wrap.
  expect misfit_widths(tab, width => {
    has_whole_ranking(tab)
      and has_totals_in_columns(tab)
      and (width < 320 or has_longest_work_in_line(tab))
  }) == []
}

// The plan

// Returns how many pixels square a row's buttons have to be.
fn button_side(pointer: Pointer) -> F64 {
  if pointer == :finger { 36.0 } else { 26.0 }
}

fn open_with_full_plan(pointer: Pointer, selection: Selection) -> BrowserTab {
  tab = open_with(pointer, selection)
  for service in Service.all { add_to_plan(tab, service.label, 100) }
  tab
}

// Whether each cell is inside the panel, with all of its words, and lies on no other. A row has its
// name, four figures and three buttons.
fn has_whole_plan(tab: BrowserTab) -> Bool {
  boxes = tab.bounding_boxes(css("#plan, .plan button, .plan td:not(:has(button))"))
  (panel, parts) = (boxes[0], boxes[1..])
  parts.size == 8 * Service.all.size
    and parts.all(part => panel.x <= part.x and right_of(part) <= right_of(panel))
    and parts.all(part => panel.y <= part.y and part.y + part.height <= panel.y + panel.height)
    and are_apart(parts)
    and not tab.overflows_horizontally(
      css("html, aside, .plan, .plan :is(td, button, th:not(:last-child))")
    )
}

// Whether each row's three buttons are inside their own cell, and at least `side` pixels square.
fn has_whole_buttons(tab: BrowserTab, side: F64) -> Bool {
  boxes = tab.bounding_boxes(css(".plan td:last-child, .plan td:last-child button"))
  boxes.size == 4 * Service.all.size and boxes.chunks(4).all(row => {
    (cell, buttons) = (row[0], row[1..])
    buttons.all(button => holds(cell, button) and min(button.width, button.height) >= side)
  })
}

test "a plan of all fourteen services shows every name, figure and button whole" {
  set_time_limit(480s)
  (pointer, selection) = each(
    (Pointer.mouse, Selection.everything),
    (Pointer.mouse, Selection.ten_slowest),
    (Pointer.mouse, Selection.over_a_second),
    (Pointer.finger, Selection.everything),
    (Pointer.finger, Selection.over_a_second),
  )
  tab = open_with_full_plan(pointer, selection)
  if selection == :over_a_second {
    expect tab.has_text(css(".plan td[data-label='95th percentile']"), "1,")
  }

  expect misfit_widths(
    tab,
    _ => has_whole_plan(tab) and has_whole_buttons(tab, button_side(pointer)),
  ) == []
}

// A step fails its test if something else is at its point. Steps are slow, so these have fewer
// widths.
const pressing_widths: List<Int> = [320, 390, 640, 900, 1440]

test "nothing covers a plan's names" {
  set_time_limit(240s)
  tab = open_with_full_plan(:mouse, :everything)
  for width in pressing_widths {
    tab.resize(width, window_height)
    for service in Service.all {
      tab.click("Choose {service.label}")
      expect tab.value("Service to speed up") == service.name
    }
  }
}

test "nothing covers any corner of a plan's buttons" {
  set_time_limit(240s)
  pointer = each(Pointer.mouse, Pointer.finger)
  tab = open_with_full_plan(pointer, :over_a_second)
  edges = [2.0, button_side(pointer) - 3.0]  // The corners are rounded.
  for width in pressing_widths {
    tab.resize(width, window_height)
    for button in ["Move Recommender up", "Move Recommender down", "Remove Recommender"] {
      for x in edges {
        for y in edges { expect tab.point_at(button, x, y) succeeds }
      }
    }
  }
}

fn tap_middle(tab: BrowserTab, button: Str) {
  box = tab.bounding_box(button)
  tab.finger_down(button, box.width / 2.0, box.height / 2.0)
  tab.finger_up()
}

test "on a narrow phone, a tap on the middle of “Move up” moves its row" {
  set_time_limit(120s)
  tab = open_with(:finger, :everything)
  tab.resize(320, window_height)
  add_to_plan(tab, "Bank", 50)
  add_to_plan(tab, "Fraud", 50)
  tap_middle(tab, "Move Fraud up")
  expect plan_figures(tab) == ["Fraud (17.5, 17.5, 689.7)", "Bank (45.8, 72.1, 578.9)"]
  expect plan_total(tab) == ["89.5 ms"]
}

test "on a tablet, a tap on the middle of “Remove” removes its row" {
  set_time_limit(240s)
  tab = open_with_full_plan(:finger, :everything)
  tab.resize(900, window_height)
  tap_middle(tab, "Remove Carrier")
  expect (plan_figures(tab).size, plan_total(tab)) == (13, ["339.5 ms"])
}

// The two trees. `row` is ".branch" for the merged tree's rows, and ".lane" for the close-up's.

// Whether each row has its name, its bars and its two figures inside it, whole and clear of each
// other.
fn has_whole_rows(tab: BrowserTab, row: Str) -> Bool {
  boxes = tab.bounding_boxes(
    css(".call-rows {row}, .call-rows {row} :is(.operation-name, .track, .figure)")
  )
  if boxes.size != 5 * tab.count(css(".call-rows {row}")) { return false }
  var parts = List<BoundingBox>()
  for found in boxes.chunks(5) {
    if not found[1..].all(part => holds(found[0], part)) { return false }
    parts.extend(found[1..])
  }

  are_apart(parts)
    and not tab.overflows_horizontally(
      css("html, .call-rows:has({row}), {row}, {row} :is(.call, .operation-name, .figure)")
    )
}

// Whether the bars have room, and are all on one scale, as are any chains above them.
fn has_one_scale(tab: BrowserTab, row: Str) -> Bool {
  tracks = tab.bounding_boxes(css("{row} .track"))
  tracks[0].width >= 48.0 and tracks.all(track => line_up(track, tracks[0]))
}

// Returns the widths at which a tree says less than it does at the widest, or doesn't show it
// whole.
fn tree_misfits(tab: BrowserTab, row: Str, fits_otherwise: fn() -> Bool) -> List<Int> {
  tab.resize(1920, window_height)
  words = css("{row} :is(.operation-name, .count, .figure)")
  widest = tab.texts(words)
  misfit_widths(tab, _ => {
    tab.texts(words) == widest
      and has_whole_rows(tab, row)
      and has_one_scale(tab, row)
      and fits_otherwise()
  })
}

// A small cut adds a second chain to the close-up, and leaves the figures as long.
fn open_trees(pointer: Pointer, selection: Selection, row: Str) -> BrowserTab {
  tab = open_with(pointer, selection)
  if selection == :over_a_second {
    try_cut(tab, "Recommender", 5)
    expect tab.texts(css("{row} .figure")).any(figure => figure.starts_with("1,"))
  }

  tab
}

// Whether each of the merged tree's figures ends under its own heading.
fn has_headed_columns(tab: BrowserTab) -> Bool {
  ends = tab.bounding_boxes(css(".branch .figure")).map(right_of)
  tab.texts(css(".headings .figure")) == ["Waited", "Each call"]
    and ends[0] < ends[1]
    and ends.chunks(2).all(pair => (pair[0] - ends[0]).abs() + (pair[1] - ends[1]).abs() < 0.5)
}

// Whether each count such as ×3.6 is in its own row, and clear of the bars.
fn has_clear_counts(tab: BrowserTab) -> Bool {
  boxes = tab.bounding_boxes(css(".branch:has(.count), .branch:has(.count) :is(.count, .track)"))
  not boxes.is_empty() and boxes.chunks(3).all(found => {
    [row, count, track] = found else return false
    holds(row, count) and not count.overlaps(track)
  })
}

test "the merged tree shows every name, count and figure whole, with its bars on one scale" {
  set_time_limit(480s)
  (pointer, selection) = each(
    (Pointer.mouse, Selection.everything),
    (Pointer.mouse, Selection.over_a_second),
    (Pointer.finger, Selection.ten_slowest),
    (Pointer.finger, Selection.over_a_second),
  )
  tab = open_trees(pointer, selection, ".branch")
  expect tree_misfits(tab, ".branch", () => has_headed_columns(tab) and has_clear_counts(tab)) == []
}

test "the close-up shows every name and figure whole, with its bars and chains on one scale" {
  set_time_limit(480s)
  (pointer, selection, percentile) = each(
    (Pointer.mouse, Selection.everything, 50),
    (Pointer.mouse, Selection.over_a_second, 50),
    (Pointer.finger, Selection.ten_slowest, 90),
    (Pointer.finger, Selection.ten_slowest, 100),
    (Pointer.finger, Selection.over_a_second, 50),
  )
  tab = open_trees(pointer, selection, ".lane")
  tab.type("Request by percentile", "{percentile}")
  expect tree_misfits(tab, ".lane", () => true) == []
}

test "at 1440 pixels each row of the merged tree is one line, even with figures of over a second" {
  set_time_limit(120s)
  tab = open_with(:mouse, :over_a_second)
  tab.resize(1440, window_height)
  expect tab.texts(css(".branch.service-checkout .figure")) == ["1,093.6 ms", "1,093.6 ms"]
  expect tab.bounding_boxes(css("[role=treeitem]:has(.branch)")).all(row => row.height == 28.0)
}
