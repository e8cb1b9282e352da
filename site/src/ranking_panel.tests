import test_tabs { css, open_tab }
import ./model { mean_text, time_of, timed }
import ./replays { Speedup }
import ./services { Service }
import ./traffic

with test_tabs

test "a brush ranks the services by the chains of just the brushed requests" {
  set_time_limit(120s)
  tab = open_tab("/")
  tab.type("Shortest duration in ms", "700")
  slow = traffic.invent(1).filter(request => request.trace.duration >= 7000)
  blames = slow.flat_map(request => timed(request.trace).blames())
  order = Service.all.sorted_by(service => -time_of(blames, service))

  expect tab.texts(css(".ranking .service-name")) == order.map(service => "{service.label}")
  expect tab.texts(css(".ranking td:nth-child(2)"))
    == order.map(service => mean_text(time_of(blames, service), slow.size))
  expect tab.texts(css(".ranking td:nth-child(4)")) == order.map(service => {
    instant = Speedup { service, cut: 100 }
    mean_text(
      slow.sum(request => request.trace.duration - timed(request.trace, instant).end),
      slow.size,
    )
  })
}

test "an empty selection has no ranking" {
  tab = open_tab("/")
  tab.type("Longest duration in ms", "50")
  expect tab.count(css(".ranking .service-name")) == 0
  expect tab.has_text(css(".ranking"), "No requests are selected.")
}
