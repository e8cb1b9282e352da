import test_tabs { css, open_tab }
import ./model { mean_text, timed }
import ./page_readings { ranked, saving }
import ./page_steps { choose_release }
import ./recordings { requests_in }
import ./replays { Speedup }
import ./services { Service }
import ./traffic

with test_tabs

test "the findings name the busiest service and the best one to speed up, and try it" {
  set_time_limit(120s)
  tab = open_tab("/")
  requests = traffic.invent(1)
  gains = Service.all.map(service => {
    requests.sum(
      request => request.trace.duration - timed(request.trace, Speedup { service, cut: 100 }).end
    )
  })

  best = gains[Int(Service.database)]
  expect gains.max() == best
  expect tab.texts(css(".finding .answer")) == [
    "Recommender can save {mean_text(gains[Int(Service.recommender)], requests.size)}",
    "Database can save {mean_text(best, requests.size)}",
  ]

  tab.click(css(".finding:has(.service-database)"))
  tab.type("Cut its time by", "100")
  expect saving(tab) == mean_text(best, requests.size)
}

test "the findings are about the selected requests" {
  set_time_limit(120s)
  tab = open_tab("/")
  choose_release(tab, "v4.0")
  requests = requests_in("v4.0")
  answers = [Service.recommender, Service.database].map(service => {
    instant = Speedup { service, cut: 100 }
    gain = requests.sum(request => request.trace.duration - timed(request.trace, instant).end)
    "{service.label} can save {mean_text(gain, requests.size)}"
  })

  expect tab.texts(css(".finding .answer")) == answers
  tab.type("Longest duration in ms", "100")
  expect tab.texts(css(".finding .answer")) == ["–", "–"]
}

test "the best one to speed up is the shop's, though Bank and Carrier could save more" {
  set_time_limit(120s)
  tab = open_tab("/")
  choose_release(tab, "v4.0")
  expect ranked(tab, :bank).can_save == "77.5 ms"
  expect ranked(tab, :carrier).can_save == "39.2 ms"
  expect tab.texts(css(".finding .answer"))[1] == "Database can save 31.8 ms"
}

test "both findings say that they choose within the shop" {
  expect open_tab("/").texts(css(".finding small"))
    == ["Does the most work in the shop", "Best one to speed up in the shop"]
}

test "neither finding is Bank, where it does the most work and could save the most" {
  set_time_limit(120s)
  tab = open_tab("/")
  choose_release(tab, "v4.1")
  tab.type("Shortest duration in ms", "600")
  expect tab.texts(css("#selection")) == ["31 of 400 requests, 600 ms or more"]
  bank = ranked(tab, :bank)
  expect (bank.work, bank.can_save) == ("323.3 ms", "239.5 ms")
  expect tab.texts(css(".finding .answer"))
    == ["Recommender can save 0.0 ms", "Promotions can save 157.0 ms"]
}

test "new traffic replaces the traces, and keeps the selection and the speedup" {
  set_time_limit(120s)
  tab = open_tab("/")
  choose_release(tab, "v4.0")
  tab.click("Speed up Cart")
  tab.click("Invent new traffic")
  requests = requests_in("v4.0", seed: 2)
  mean = mean_text(requests.sum(request => timed(request.trace).end), requests.size)
  expect tab.texts(css(".release[aria-pressed=true] .mean")) == ["avg {mean}"]
  expect tab.texts(css(".branch.service-checkout strong")) == [mean]
  expect tab.texts(css(".legend .after")) == ["Cart cut 50%"]
}

test "random use breaks nothing" {
  set_time_limit(120s)
  open_tab("/").run_random_steps(40)
}
