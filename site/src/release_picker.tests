import test_tabs { css, open_tab }
import ./model { mean_text, time_of, timed }
import ./page_steps { choose_release }
import ./recordings { requests_in, taking_at_least }
import ./traffic

with test_tabs

test "a release's card sums it up, and a click ranks just its requests" {
  tab = open_tab("/")
  choose_release(tab, "v4.3")
  own = requests_in("v4.3")
  fraud =
    mean_text(time_of(own.flat_map(request => timed(request.trace).blames()), :fraud), own.size)
  mean = mean_text(own.sum(request => timed(request.trace).end), own.size)

  expect tab.texts(css(".release[aria-pressed=true] :is(strong, .mean)")) == ["v4.3", "avg {mean}"]
  expect tab.attribute(css(".release[aria-pressed=true] .service-fraud"), "data-tip")
    == "Fraud: {fraud}"
  expect tab.texts(css(".ranking td"))[..2] == ["Fraud", fraud]
}

test "the brush stays as the release changes" {
  tab = open_tab("/")
  tab.type("Shortest duration in ms", "600")
  choose_release(tab, "v4.0")
  slow = taking_at_least(traffic.invent(1), ms: 600)
  in_first = taking_at_least(requests_in("v4.0"), ms: 600).size
  expect tab.texts(css("#selection")) == ["{in_first} of 400 requests, 600 ms or more"]

  choose_release(tab, "All")
  expect tab.texts(css("#selection")) == ["{slow.size} of 2,000 requests, 600 ms or more"]
}

test "the cards are in the releases' order, after the one for all of them" {
  expect open_tab("/").texts(css(".release strong"))
    == ["All", "v4.0", "v4.1", "v4.2", "v4.3", "v4.4"]
}

test "the cards say that their customers are the same" {
  expect open_tab("/")
    .has_text(css(".releases + p"), "Every release serves the same 400 customers.")
}
