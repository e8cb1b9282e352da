// Steps that the page tests share, for using the page as a person would.
import test_tabs { BrowserTab, css, open_tab }

// A release goes by the name on its card, such as "v4.3", or "All".
pub fn choose_release(tab: BrowserTab, version: Str) {
  tab.click(css(".release", showing: version))
}

pub fn try_cut(tab: BrowserTab, service: Str, cut: Int) {
  tab.type("Service to speed up", service)
  tab.type("Cut its time by", "{cut}")
}

pub fn add_to_plan(tab: BrowserTab, service: Str, cut: Int) {
  try_cut(tab, service, cut)
  tab.click("Add to plan")
}

// The pair is Bank at 50% and then Fraud at 50%, with Fraud still chosen.
pub fn open_with_pair() -> BrowserTab {
  tab = open_tab("/")
  add_to_plan(tab, "Bank", 50)
  add_to_plan(tab, "Fraud", 50)
  tab
}
