import random
import test_tabs { BrowserTab, css, open_tab }
import ./services { Service }

with test_tabs

// v4.4's fastest requests ask no carrier, so Shipping has nothing to fold there.
table Selection | card: Int | longest_ms: Int {
  every_request | 1         | 1000
  first_release | 2         | 1000
  cached_rates  | 6         | 310
  nothing       | 1         | 100
}

const foldable: List<Service> = [:cart, :shipping, :payments]

fn select(tab: BrowserTab, selection: Selection) {
  tab.click(css(".release:nth-child({selection.card})"))
  tab.type("Longest duration in ms", "{selection.longest_ms}")
}

test "in both trees, nothing but a click on a call folds or unfolds it" {
  set_time_limit(240s)
  row = each(".branch", ".lane")
  tab = open_tab("/")
  var rng = random.new(1), folded = Set<Service>()
  for _ in 0..24 {
    select(tab, Selection.all[rng.below(Selection.all.size)])
    callers =
      foldable.filter(service => tab.count(css("[aria-expanded] {row}.service-{service.name}")) > 0)
    if rng.choice(callers) is some(service) {
      tab.click(css("[aria-expanded] {row}.service-{service.name}"))
      if folded.has(service) { _ = folded.swap_remove(service) } else { _ = folded.add(service) }
    }

    expect tab.texts(css("[aria-expanded=false] {row} .service-name"))
      == callers.filter(service => folded.has(service)).map(service => "{service.label}")
  }
}
