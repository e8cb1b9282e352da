// The widths, pointers and selections at which fit.tests tries the page.
import test_tabs { BoundingBox, BrowserTab, open_blank_tab }
import ./page_steps { choose_release }

// A touch screen gets larger words and buttons.
pub type Pointer = mouse | finger

// The third traffic is the first to have requests of over a second, whose figures are the longest.
pub table Selection    | traffic: Int | version: Str | shortest_ms: Int {
  everything           | 1            | "All"        | 0
  slow_tail            | 1            | "All"        | 710
  ten_slowest          | 1            | "All"        | 900
  over_a_second        | 3            | "All"        | 990
  slow_at_the_bank     | 1            | "v4.1"       | 600
  slowest_of_a_release | 1            | "v4.3"       | 900
  nothing              | 1            | "v4.0"       | 1000
}

pub fn open_with(pointer: Pointer, selection: Selection) -> BrowserTab {
  tab = open_blank_tab()
  if pointer == :finger { tab.add_touch_screen() }
  tab.visit("/")
  for _ in 1..selection.traffic { tab.click("Invent new traffic") }
  choose_release(tab, selection.version)
  tab.type("Shortest duration in ms", "{selection.shortest_ms}")
  tab
}

// This is short enough for the side panel to scroll.
pub const window_height = 700

// A layout is tightest where it begins. The first of these is what a scrollbar leaves of 320
// pixels, and the rest are where a panel just reaches a width that the style sheets name.
const tightest_widths: List<Int> = [305, 338, 403, 419, 486, 503, 536, 603, 736, 769, 1024]

// These are just short of a change in the layout, or are those of common screens.
const other_widths: List<Int> = [
  530, 590, 602, 610, 640, 700, 768, 860, 880, 1023, 1100, 1210, 1240, 1280, 1400,
]

// Every 10 pixels on a phone, and then every 30 up to a wide monitor's.
const even_widths: List<Int> =
  List.filled_by(20, i => 320 + 10 * i) + List.filled_by(37, i => 540 + 30 * i)

// Returns the widths at which `fits` is false.
pub fn misfit_widths(tab: BrowserTab, fits: fn(Int) -> Bool) -> List<Int> {
  (tightest_widths + other_widths + even_widths).filter(width => {
    tab.resize(width, window_height)
    not fits(width)
  })
}

pub fn are_level(a: F64, b: F64) -> Bool { (a - b).abs() < 0.5 }

pub fn line_up(a: BoundingBox, b: BoundingBox) -> Bool {
  are_level(a.x, b.x) and are_level(a.width, b.width)
}

pub fn right_of(box: BoundingBox) -> F64 { box.x + box.width }

pub fn are_apart(boxes: [BoundingBox]) -> Bool {
  boxes.all(box => boxes.count(other => other.overlaps(box)) == 1)
}

// The browser places boxes to a 64th of a pixel.
pub fn holds(outer: BoundingBox, inner: BoundingBox) -> Bool {
  slack = 1.0 / 64.0
  outer.x - slack <= inner.x
    and inner.x + inner.width <= outer.x + outer.width + slack
    and outer.y - slack <= inner.y
    and inner.y + inner.height <= outer.y + outer.height + slack
}
