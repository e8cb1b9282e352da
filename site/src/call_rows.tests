import random
import test_tabs { BrowserTab, css, open_tab }
import ./page_steps { choose_release }
import ./services { Service }

with test_tabs

// v4.4's fastest requests ask no carrier, so Shipping has nothing to fold there.
table Selection | version: Str | longest_ms: Int {
  every_request | "All"        | 1000
  first_release | "v4.0"       | 1000
  cached_rates  | "v4.4"       | 310
  nothing       | "All"        | 100
}

const foldable: List<Service> = [:cart, :shipping, :payments]

fn select(tab: BrowserTab, selection: Selection) {
  choose_release(tab, selection.version)
  tab.type("Longest duration in ms", "{selection.longest_ms}")
}

test "in both trees, nothing but a click on a call folds or unfolds it" {
  set_time_limit(240s)
  row = each(".branch", ".lane")
  tab = open_tab("/")
  var rng = random.new(1), folded = Set<Service>()
  for _ in 0..24 {
    select(tab, Selection.all[rng.below(Selection.all.size)])
    callers =
      foldable.filter(service => tab.count(css("[aria-expanded] {row}.service-{service.name}")) > 0)
    if rng.choice(callers) is some(service) {
      tab.click(css("[aria-expanded] {row}.service-{service.name}"))
      if folded.has(service) { _ = folded.swap_remove(service) } else { _ = folded.add(service) }
    }

    expect tab.texts(css("[aria-expanded=false] {row} .service-name"))
      == callers.filter(service => folded.has(service)).map(service => "{service.label}")
  }
}
