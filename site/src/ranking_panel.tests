import random
import test_tabs { BrowserTab, css, open_tab }
import ./model { joint_figures, mean_text, sides, time_of, timed }
import ./page_readings { ranked, ranked_names, ranked_total }
import ./page_steps { choose_release }
import ./recordings { taking_at_least }
import ./replays { Speedup }
import ./services { Service }
import ./traffic

with test_tabs

test "a brush ranks the services by the chains of just the brushed requests" {
  set_time_limit(120s)
  tab = open_tab("/")
  tab.type("Shortest duration in ms", "700")
  slow = taking_at_least(traffic.invent(1), ms: 700)
  blames = slow.flat_map(request => timed(request.trace).blames())
  order = Service.all.sorted_by(service => -time_of(blames, service))

  expect ranked_names(tab) == order.map(service => "{service.label}")
  expect order.map(service => ranked(tab, service).waited)
    == order.map(service => mean_text(time_of(blames, service), slow.size))
  expect order.map(service => ranked(tab, service).can_save) == order.map(service => {
    instant = Speedup { service, cut: 100 }
    mean_text(
      slow.sum(request => request.trace.duration - timed(request.trace, instant).end),
      slow.size,
    )
  })
}

test "an empty selection has no ranking" {
  tab = open_tab("/")
  tab.type("Longest duration in ms", "50")
  expect tab.count(css(".ranking .service-name")) == 0
  expect tab.has_text(css(".ranking"), "No requests are selected.")
}

test "Bank and Carrier have rows of their own, far above their callers" {
  tab = open_tab("/")
  names = ranked_names(tab)
  figures = tab.texts(css(".ranking td:not(:first-child)"))
  expect names.size == 14
  expect [0, 1, 2, 8, 9].map(at => "{names[at]}: {figures[3 * at..3 * at + 3].join(", ")}") == [
    "Bank: 117.2 ms, 160.1 ms, 53.9 ms",
    "Database: 95.8 ms, 197.1 ms, 63.0 ms",
    "Carrier: 79.5 ms, 194.7 ms, 28.5 ms",
    "Payments: 10.4 ms, 15.4 ms, 10.1 ms",
    "Shipping: 6.6 ms, 11.4 ms, 6.3 ms",
  ]

  expect tab.texts(css(".percentiles dd")) == ["414.9 ms", "449.1 ms", "719.8 ms"]
}

test "only Bank and Carrier say that they're outside, to a screen reader too" {
  tab = open_tab("/")
  expect tab.texts(css(".ranking td", showing: "outside")) == ["Bank outside", "Carrier outside"]
  spoken = Service.all.map(service => tab.name_of(css(".service.service-{service.name}")))
  expect spoken.filter(name => name.contains("outside"))
    == ["Speed up Bank, outside the shop", "Speed up Carrier, outside the shop"]
}

test "a click on a column puts the largest first, and another reverses that" {
  tab = open_tab("/")
  tab.click("Can save")
  expect ranked_names(tab)[..3] == ["Database", "Bank", "Carrier"]
  tab.click("Can save")
  expect ranked_names(tab)[..2] == ["Email", "Recommender"]
  tab.click("Work")
  expect ranked_names(tab)[..3] == ["Recommender", "Database", "Carrier"]
}

const headings: List<Text> = ["Waited", "Work", "Can save"]

fn figures_under(tab: BrowserTab, heading: Str) -> List<F64> {
  tab.texts(css(".ranking tr:not(.total) td[data-label='{heading}']"))
    .map(text => text.replace(" ms", "").to_float() else panic("a figure is a number of ms"))
}

test "by mouse or keys, any new column has the largest first, and the same one is reversed" {
  set_time_limit(240s)
  tab = open_tab("/")
  cards = tab.texts(css(".release strong"))
  var rng = random.new(1), sorted_column = 0, is_descending = true
  for _ in 0..40 {
    column = rng.below(headings.size)
    match rng.below(3) {
      0 => tab.click(headings[column])
      1 => tab.press_in(headings[column], "enter")
      else => tab.press_in(headings[column], "space")
    }

    is_descending = column != sorted_column or not is_descending
    sorted_column = column
    if rng.chance(0.2) { choose_release(tab, cards[rng.below(cards.size)]) }

    shown = figures_under(tab, headings[column])
    expect shown.size == 14
    expect last_rows(tab) == total_names
    expect shown == if is_descending { shown.sorted().reversed() } else { shown.sorted() }
    expect tab.attribute(css(".ranking th", text: headings[column]), "aria-sort")
      == if is_descending { "descending" } else { "ascending" }
  }
}

test "with Shift, a second column settles ties, and has the largest first too" {
  set_time_limit(120s)
  tab = open_tab("/")
  choose_release(tab, "v4.1")
  tab.type("Shortest duration in ms", "600")

  // These requests wait for none of the three.
  tab.press_in("Work", "shift+enter")
  expect figures_under(tab, "Waited")[11..] == [0.0, 0.0, 0.0]
  expect ranked_names(tab)[11..] == ["Recommender", "Email", "Inventory"]
  expect last_rows(tab) == total_names
  tab.press_in("Work", "shift+enter")
  expect ranked_names(tab)[11..] == ["Inventory", "Email", "Recommender"]
  expect last_rows(tab) == total_names

  tab.click("Work")
  expect tab.texts(css("th[aria-sort]")) == ["Work"]
  expect ranked_names(tab)[..2] == ["Bank", "Recommender"]
}

const total_names: List<Text> = ["In the shop", "Outside the shop"]

fn last_rows(tab: BrowserTab) -> List<Text> {
  tab.texts(css(".ranking tbody tr:nth-child(n + 15) > :first-child"))
}

test "the totals' waits make up the average, and the findings still name services" {
  tab = open_tab("/")
  expect last_rows(tab) == total_names
  (shop, outside) = (ranked_total(tab, :shop), ranked_total(tab, :outside))
  expect (shop.waited, outside.waited) == ("252.4 ms", "196.7 ms")
  expect (shop.work, outside.work) == ("966.9 ms", "354.8 ms")
  expect tab.texts(css(".percentiles dd"))[1] == "449.1 ms"
  expect tab.texts(css(".finding .service-name")) == ["Recommender", "Database"]
}

test "the totals follow the release" {
  set_time_limit(120s)
  tab = open_tab("/")
  choose_release(tab, "v4.2")
  expect ranked_total(tab, :shop).waited == "222.4 ms"
  expect ranked_total(tab, :outside).all() == ["227.6 ms", "394.4 ms", "99.7 ms"]
  choose_release(tab, "v4.3")
  expect ranked_total(tab, :shop).waited == "366.7 ms"
  expect ranked_total(tab, :outside).all() == ["126.8 ms", "394.4 ms", "40.7 ms"]
}

test "the totals follow the brush, and not the plan or the slider" {
  set_time_limit(120s)
  tab = open_tab("/")
  choose_release(tab, "v4.0")
  tab.type("Shortest duration in ms", "440")
  tab.type("Longest duration in ms", "450")
  expect tab.texts(css("#selection")) == ["14 of 400 requests, 440 to 450 ms"]
  recorded: List<Text> = ["109.9 ms", "950.9 ms", "109.9 ms", "335.4 ms", "440.1 ms", "170.9 ms"]
  expect tab.texts(css(".total td")) == recorded

  tab.click("Speed up Bank, outside the shop")
  tab.click("Add to plan")
  expect tab.texts(css(".legend .after")) == ["Bank cut 50%"]
  expect tab.texts(css(".total td")) == recorded
  tab.click("Speed up Checkout")
  tab.type("Cut its time by", "100")
  expect tab.texts(css(".legend .after")) == ["2 cuts"]
  expect tab.texts(css(".total td")) == recorded
}

test "a total's “Can save” is a replay with all of its services cut, and not its rows' sum" {
  set_time_limit(120s)
  tab = open_tab("/")
  tab.type("Shortest duration in ms", "700")
  slow = taking_at_least(traffic.invent(1), ms: 700)
  exact = sides.flat_map(services => joint_figures(slow, services))
  expect tab.texts(css(".total td")).map(text => text.replace(",", ""))
    == exact.map(total => mean_text(total, slow.size))

  // These requests tell the two apart.
  [_, _, shop_can_save, _, _, outside_can_save] = exact else panic("each total has three figures")
  expect F64(shop_can_save + outside_can_save) / F64(10 * slow.size)
    > figures_under(tab, "Can save").sum() + 10.0
}

test "the totals stay last in either direction, and can't be chosen" {
  set_time_limit(120s)
  tab = open_tab("/")
  tab.click("Work")
  expect ranked_names(tab)[0] == "Recommender" and last_rows(tab) == total_names
  tab.click("Work")
  expect ranked_names(tab)[13] == "Recommender" and last_rows(tab) == total_names

  for name in total_names {
    tab.click(css(".total th", text: name))
    expect tab.value("Service to speed up") == "database" and tab.value("Cut its time by") == "0"
  }

  expect tab.count(css(".total :is(button, [tabindex], .bar)")) == 0
}

test "the totals go with an empty selection, and follow new traffic" {
  set_time_limit(120s)
  tab = open_tab("/")
  tab.type("Longest duration in ms", "100")
  expect total_names.all(name => not tab.is_visible(name))
  tab.click("Clear brush")
  expect total_names.all(name => tab.is_visible(name))
  tab.click("Invent new traffic")
  expect ranked_total(tab, :shop).waited == "248.7 ms"
  expect ranked_total(tab, :outside).all() == ["192.5 ms", "346.6 ms", "79.6 ms"]
}

test "a screen reader has each total as a row of the table, with a row header" {
  tab = open_tab("/")
  expect tab.texts(css(".ranking thead th[scope=col]")) == ["Service"] + headings
  expect tab.texts(css(".ranking tbody th[scope=row]:first-child")) == total_names
  expect tab.count(css(".ranking tbody th ~ td")) == 2 * headings.size
  expect tab.attribute(css(".ranking table"), "aria-rowcount") == "17"
  expect [14, 15, 16].map(
    at => tab.attribute(css(".ranking tbody tr:nth-child({at})"), "aria-rowindex") else "none"
  ) == ["15", "16", "17"]
}

test "the totals follow the slow tail, where the shop works for over a second" {
  set_time_limit(120s)
  tab = open_tab("/")
  tab.click("Slow tail")
  expect ranked_total(tab, :shop).work == "1,158.5 ms"
  expect ranked_total(tab, :outside).all() == ["351.6 ms", "529.1 ms", "238.7 ms"]
}
