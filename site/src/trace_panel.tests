import test_tabs { BrowserTab, css, open_tab }
import ./model { Timed, mean_text, time_of, timed }
import ./page_steps { choose_release }
import ./recordings { by_duration, median_request }
import ./replays { Speedup }

with test_tabs

fn terms(root: Timed) -> Text {
  blames = root.blames()
  services = Service.all.filter(service => time_of(blames, service) > 0)
  services.map(service => "{service.label} {mean_text(time_of(blames, service), 1)}").join(" + ")
}

fn shown_sum(tab: BrowserTab) -> Text { tab.texts(css(".sum > *")).join(" ") }

test "the median request is shown first, and its chain adds up to its duration" {
  tab = open_tab("/")
  request = median_request()
  root = timed(request.trace)
  expect tab.is_visible("Request {request.number} from {request.release.version}, up close")
  expect shown_sum(tab) == "{terms(root)} = {mean_text(root.end, 1)}"
  expect tab.count(css(".lane .solid")) == root.blames().size
  expect tab.texts(css(".lane.service-email .standing")) == ["not waited for"]
}

test "a speedup replays the request, and its chain moves to another call" {
  tab = open_tab("/")
  tab.type("Request by percentile", "0")
  tab.type("Service to speed up", "Bank")
  tab.type("Cut its time by", "100")
  request = by_duration()[0]
  root = timed(request.trace, Speedup { service: :bank, cut: 100 })
  (fraud, payments) = (root.call_to(:assess_risk), root.call_to(:authorize_card))

  expect tab.texts(css(".chain .figure"))
    == [mean_text(request.trace.duration, 1), mean_text(root.end, 1)]
  expect shown_sum(tab) == "{terms(root)} = {mean_text(root.end, 1)}"
  expect tab.texts(css(".lane.service-fraud .standing")) == ["on the chain"]
  expect tab.texts(css(".lane.service-payments .standing"))[0]
    == "{mean_text(fraud.end - payments.end, 1)} to spare"
}

test "the sum ends with Bank and Carrier, and a cut of Bank leaves Payments time to spare" {
  set_time_limit(120s)
  tab = open_tab("/")
  expect tab.has_text(css(".trace h2"), "Request 649 from")
  expect shown_sum(tab)
    == "Checkout 18.1 ms + Cart 15.5 ms + Shipping 9.9 ms + Payments 15.1 ms + Orders 16.2 ms"
      + " + Database 35.9 ms + Bank 128.4 ms + Carrier 175.8 ms = 414.9 ms"

  tab.type("Service to speed up", "Bank")
  expect tab.texts(css(".chain .figure")) == ["414.9 ms", "372.4 ms"]
  expect tab.texts(css(".lane.service-payments .figure")) == ["79.3 ms", "21.7 ms to spare"]
}

test "a cut of Email shortens its receipt, and not the request" {
  set_time_limit(120s)
  tab = open_tab("/")
  tab.click("Speed up Email")
  trace = median_request().trace
  receipt = timed(trace).call_to(:send_receipt)

  expect tab.texts(css(".lane.service-email .figure"))
    == [mean_text(receipt.duration().ceil_div(2), 1), "not waited for"]
  expect tab.texts(css(".chain .figure")) == List.filled(2, mean_text(trace.duration, 1))
}

test "the request comes from the selection, even after that has been empty" {
  tab = open_tab("/")
  tab.type("Request by percentile", "100")
  tab.type("Longest duration in ms", "100")
  expect tab.count(css(".lane")) == 0
  tab.type("Longest duration in ms", "400")
  slowest = by_duration().filter(request => request.trace.duration < 4000).reversed()[0]
  expect tab.has_text(css(".trace h2"), "Request {slowest.number} from")
}

test "a call stays folded after the selection has been empty" {
  set_time_limit(120s)
  tab = open_tab("/")
  tab.click(css(".lane.service-recommender", showing: "suggest"))
  tab.type("Longest duration in ms", "100")
  tab.click("Clear brush")
  expect tab.count(css(".lane.service-recommender")) == 1
}

test "a call stays folded if another is folded while it makes no calls" {
  set_time_limit(120s)
  tab = open_tab("/")
  choose_release(tab, "v4.0")
  tab.type("Request by percentile", "0")
  tab.click(css(".lane.service-shipping", showing: "find rates"))

  // The last release's fastest request has its rates in the cache, and asks no carrier.
  choose_release(tab, "v4.4")
  expect tab.count(css("[aria-expanded] .lane.service-shipping")) == 0
  tab.click(css(".lane.service-cart"))
  choose_release(tab, "v4.0")
  expect tab.count(css(".lane:is(.service-shipping, .service-carrier)")) == 1
}

test "each call says how it stands to the chain" {
  set_time_limit(120s)
  tab = open_tab("/")
  expect tab.has_text(css(".trace h2"), "Request 649 from")
  expect tab.texts(css(".lane.service-pricing .figure")) == ["64.8 ms", "120.9 ms to spare"]
  expect tab.texts(css(".lane.service-bank .figure")) == ["128.4 ms", "on the chain"]
  expect tab.texts(css(".lane.service-email .figure")) == ["148.1 ms", "not waited for"]
  expect tab.texts(css(".lane .operation-name", text: "Recommender score")).size == 6
}

test "of two requests that tie, the higher number is the slower" {
  set_time_limit(120s)
  tab = open_tab("/")
  tab.type("Shortest duration in ms", "900")

  // These are one customer's requests in two releases, and they tie for the slowest.
  for (percentile, request) in [(90, 1268), (100, 1668)] {
    tab.type("Request by percentile", "{percentile}")
    expect tab.has_text(css(".trace h2"), "Request {request} from")
    expect tab.texts(css(".chain .figure")) == ["966.7 ms"]
    expect tab.texts(css("[aria-level='3'] .lane.service-recommender .figure"))[..2]
      == ["30.8 ms", "621.1 ms to spare"]
  }
}
