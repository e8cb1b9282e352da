// What the page tests share, for seeing that a panel fits any screen.
import test_tabs { BoundingBox, BrowserTab, open_blank_tab }

// A touch screen gets larger words and buttons.
pub type Pointer = mouse | finger

pub fn open_with(pointer: Pointer) -> BrowserTab {
  tab = open_blank_tab()
  if pointer == :finger { tab.add_touch_screen() }
  tab.visit("/")
  tab
}

// The third traffic is the first to have requests of over a second, whose figures are the longest.
pub fn select_longest_figures(tab: BrowserTab) {
  for _ in 0..2 { tab.click("Invent new traffic") }
  tab.type("Shortest duration in ms", "990")
}

// A layout is tightest where it begins. The first of these is what a scrollbar leaves of 320
// pixels, and the rest are where a panel just reaches a width that the style sheets name.
const tightest_widths: List<Int> = [305, 338, 403, 419, 486, 503, 536, 603, 736, 769, 1024]

// Returns the widths, from a narrow phone's to a wide monitor's, at which `fits` is false.
pub fn misfit_widths(tab: BrowserTab, fits: fn() -> Bool) -> List<Int> {
  widths =
    tightest_widths + List.filled_by(20, i => 320 + 10 * i) + List.filled_by(37, i => 540 + 30 * i)
  widths.filter(width => {
    tab.resize(width, 900)
    not fits()
  })
}

// The browser places boxes to a 64th of a pixel.
pub fn holds(outer: BoundingBox, inner: BoundingBox) -> Bool {
  slack = 1.0 / 64.0
  outer.x - slack <= inner.x
    and inner.x + inner.width <= outer.x + outer.width + slack
    and outer.y - slack <= inner.y
    and inner.y + inner.height <= outer.y + outer.height + slack
}
