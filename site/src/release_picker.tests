import test_tabs { css, open_tab }
import ./model { mean_text, time_of, timed }
import ./traffic

with test_tabs

test "a release's card sums it up, and a click ranks just its requests" {
  tab = open_tab("/")
  tab.click(css(".release:nth-child(5)"))
  own = traffic.invent(1).filter(request => request.release == :big_fraud_model)
  fraud = mean_text(time_of(own.flat_map(request => timed(request.trace).blames()), :fraud), 400)
  mean = mean_text(own.sum(request => timed(request.trace).end), 400)

  expect tab.texts(css(".release[aria-pressed=true] :is(strong, .mean)")) == ["v4.3", "avg {mean}"]
  expect tab.attribute(css(".release[aria-pressed=true] .service-fraud"), "data-tip")
    == "Fraud: {fraud}"
  expect tab.texts(css(".ranking td"))[..2] == ["Fraud", fraud]
}

test "the brush stays as the release changes" {
  tab = open_tab("/")
  tab.type("Shortest duration in ms", "600")
  tab.click(css(".release:nth-child(2)"))
  slow = traffic.invent(1).filter(request => request.trace.duration >= 6000)
  in_first = slow.count(request => request.number <= 400)
  expect tab.texts(css("#selection")) == ["{in_first} of 400 requests, 600 ms or more"]

  tab.click(css(".release:first-child"))
  expect tab.texts(css("#selection")) == ["{slow.size} of 2,000 requests, 600 ms or more"]
}

test "the cards say that their customers are the same" {
  expect open_tab("/")
    .has_text(css(".releases + p"), "Every release serves the same 400 customers.")
}
