import test_tabs { BrowserTab, css, open_tab }
import ./model { mean_text, times_with }
import ./page_readings { suggested }
import ./page_steps { add_to_plan, choose_release, open_with_pair, try_cut }
import ./recordings { requests_in }
import ./replays { Speedup }

with test_tabs

test "a fresh page suggests by the average, and the switch goes to the 95th percentile and back" {
  set_time_limit(120s)
  tab = open_tab("/")
  by_average: List<Text> = ["Database 40.8 ms", "Fraud 17.5 ms", "Checkout 9.5 ms"]
  expect tab.has_text(css("#plan"), "The plan is empty.") and tab.is_disabled("Add to plan")
  expect suggested(tab) == by_average and tab.texts(css("#next [aria-pressed=true]")) == ["Average"]
  tab.press_in("95th percentile", "enter")
  expect suggested(tab) == ["Database 60.4 ms", "Promotions 41.9 ms", "Fraud 30.1 ms"]
  tab.press_in("Average", "space")
  expect suggested(tab) == by_average
}

test "the gains are on top of the kept cuts, and choosing one tries it at 50%" {
  set_time_limit(120s)
  tab = open_tab("/")
  add_to_plan(tab, "Bank", 50)
  try_cut(tab, "Database", 90)
  expect suggested(tab) == ["Fraud 43.7 ms", "Database 43.2 ms", "Checkout 9.5 ms"]
  tab.press_in("Fraud 43.7 ms", "enter")
  expect (tab.value("Service to speed up"), tab.value("Cut its time by")) == ("fraud", "50")
  expect tab.texts(css(".saving strong, .plan-total strong")) == ["89.5 ms", "45.8 ms"]
  expect tab.is_focused("Fraud 43.7 ms")
}

test "the suggestions follow the selection, and there are none without one" {
  set_time_limit(120s)
  tab = open_with_pair()
  tab.click("95th percentile")
  expect suggested(tab) == ["Database 74.8 ms", "Promotions 44.8 ms", "Pricing 17.6 ms"]
  tab.click("Slow tail")
  expect suggested(tab) == ["Promotions 166.3 ms", "Pricing 31.7 ms", "Database 26.9 ms"]
  tab.type("Shortest duration in ms", "0")
  tab.type("Longest duration in ms", "100")
  expect tab.texts(css("#next :is(li, .hint)")) == ["Select some requests to see what to try."]
  tab.click("Clear brush")
  expect suggested(tab)[0] == "Database 74.8 ms"
}

test "the suggestions follow new traffic" {
  set_time_limit(120s)
  tab = open_with_pair()
  choose_release(tab, "v4.4")
  tab.click("Invent new traffic")
  requests = requests_in("v4.4", seed: 2)
  pair = [Speedup { service: :bank, cut: 50 }, Speedup { service: :fraud, cut: 50 }]
  gain = times_with(requests, pair).sum()
    - times_with(requests, pair + [Speedup { service: :database, cut: 50 }]).sum()
  expect suggested(tab)[0] == "Database {mean_text(gain, requests.size)}"
}
