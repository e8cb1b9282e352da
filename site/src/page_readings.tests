// What the page tests share, for reading back what the page shows.
import test_tabs { BrowserTab, css }
import ./services { Service, Side }

pub fn selection(tab: BrowserTab) -> Text { tab.texts(css("#selection"))[0] }
pub fn legend(tab: BrowserTab) -> Text { tab.texts(css(".legend .after"))[0] }
pub fn saving(tab: BrowserTab) -> Text { tab.texts(css(".saving strong"))[0] }
pub fn suggested(tab: BrowserTab) -> List<Text> { tab.texts(css(".suggestions li")) }
pub fn ranked_names(tab: BrowserTab) -> List<Text> { tab.texts(css(".ranking .service-name")) }

// The figures in one row of the ranking.
pub data Ranked { waited: Text, work: Text, can_save: Text }

pub fn Ranked.all(self) -> List<Text> { [@waited, @work, @can_save] }

pub fn ranked(tab: BrowserTab, service: Service) -> Ranked {
  cells = tab.texts(css(".ranking tr:has(.service-{service.name}) td"))
  [_, waited, work, can_save] = cells else panic("a row has a name and three figures")
  Ranked { waited, work, can_save }
}

pub fn ranked_total(tab: BrowserTab, side: Side) -> Ranked {
  at = tab.texts(css(".total th")).find(side.label) else panic("each side has a total")
  cells = tab.texts(css(".total td")).chunks(3).list()[at]
  Ranked { waited: cells[0], work: cells[1], can_save: cells[2] }
}

// Returns each row as "Service (alone, adds, 95th percentile)", in ms.
pub fn plan_figures(tab: BrowserTab) -> List<Text> {
  cells = tab.texts(css(".plan td:not(:last-child)")).map(text => text.replace(" ms", ""))
  cells.chunks(5).map(row => "{row[0]} ({row[2..].join(", ")})")
}

// This is empty if the plan has no figures.
pub fn plan_total(tab: BrowserTab) -> List<Text> { tab.texts(css(".plan-total strong")) }
