// What the page tests share, for seeing that a panel fits any screen.
import test_tabs { BrowserTab, open_blank_tab }

// A touch screen gets larger words and buttons.
pub type Pointer = mouse | finger

pub fn open_with(pointer: Pointer) -> BrowserTab {
  tab = open_blank_tab()
  if pointer == :finger { tab.add_touch_screen() }
  tab.visit("/")
  tab
}
