import random
import test_tabs { BrowserTab, css, open_tab }
import ./fitting { Pointer, holds, misfit_widths, open_with, select_longest_figures }
import ./page_steps { choose_release, try_cut }
import ./services { Service }

with test_tabs

// v4.4's fastest requests ask no carrier, so Shipping has nothing to fold there.
table Selection | version: Str | longest_ms: Int {
  every_request | "All"        | 1000
  first_release | "v4.0"       | 1000
  cached_rates  | "v4.4"       | 310
  nothing       | "All"        | 100
}

const foldable: List<Service> = [:cart, :shipping, :payments]

fn select(tab: BrowserTab, selection: Selection) {
  choose_release(tab, selection.version)
  tab.type("Longest duration in ms", "{selection.longest_ms}")
}

test "in both trees, nothing but a click on a call folds or unfolds it" {
  set_time_limit(240s)
  row = each(".branch", ".lane")
  tab = open_tab("/")
  var rng = random.new(1), folded = Set<Service>()
  for _ in 0..24 {
    select(tab, Selection.all[rng.below(Selection.all.size)])
    callers =
      foldable.filter(service => tab.count(css("[aria-expanded] {row}.service-{service.name}")) > 0)
    if rng.choice(callers) is some(service) {
      tab.click(css("[aria-expanded] {row}.service-{service.name}"))
      if folded.has(service) { _ = folded.swap_remove(service) } else { _ = folded.add(service) }
    }

    expect tab.texts(css("[aria-expanded=false] {row} .service-name"))
      == callers.filter(service => folded.has(service)).map(service => "{service.label}")
  }
}

// Whether each row has its name, its bars and its two figures inside it, whole and clear of each
// other. `row` is either tree's class for a row.
fn has_whole_rows(tab: BrowserTab, row: Str) -> Bool {
  rows = tab.bounding_boxes(css(".call-rows {row}"))
  parts = tab.bounding_boxes(css(".call-rows {row} :is(.operation-name, .track, .figure)"))
  if parts.size != 4 * rows.size { return false }
  for at, part in parts {
    if not holds(rows[at / 4], part) or parts.count(other => other.overlaps(part)) != 1 {
      return false
    }
  }

  not tab.overflows_horizontally(
    css("html, .call-rows:has({row}), {row}, {row} :is(.call, .operation-name, .figure)")
  )
}

// Whether the bars have room, and are all on one scale, as are any chains above them.
fn has_one_scale(tab: BrowserTab, row: Str) -> Bool {
  tracks = tab.bounding_boxes(css("{row} .track"))
  tracks[0].width >= 48.0
    and tracks.all(
      track => (track.x - tracks[0].x).abs() < 0.5 and (track.width - tracks[0].width).abs() < 0.5
    )
}

// Whether each of the merged tree's figures ends under its own heading.
fn has_headed_columns(tab: BrowserTab) -> Bool {
  ends = tab.bounding_boxes(css(".branch .figure")).map(figure => figure.x + figure.width)
  tab.texts(css(".headings .figure")) == ["Waited", "Each call"]
    and ends[0] < ends[1]
    and ends.chunks(2).all(pair => (pair[0] - ends[0]).abs() + (pair[1] - ends[1]).abs() < 0.5)
}

test "by mouse or by finger, both trees show at any width all that they show at the widest" {
  set_time_limit(480s)
  row = each(".branch", ".lane")
  tab = open_with(each(Pointer.mouse, Pointer.finger))
  select_longest_figures(tab)
  try_cut(tab, "Recommender", 5)
  tab.resize(1920, 900)
  words = css("{row} :is(.operation-name, .count, .figure)")
  widest = tab.texts(words)
  expect widest.any(figure => figure.starts_with("1,"))

  expect misfit_widths(tab, () => {
    tab.texts(words) == widest
      and has_whole_rows(tab, row)
      and has_one_scale(tab, row)
      and (row == ".lane" or has_headed_columns(tab))
  }) == []
}

test "on a narrow phone, both trees show the slowest requests whole" {
  set_time_limit(120s)
  tab = open_with(:finger)
  tab.resize(320, 700)
  tab.type("Shortest duration in ms", "900")
  expect tab.texts(css("#selection"))[0].starts_with("10 of")
  expect tab.texts(css(".branch.service-promotions .figure")) == ["420.6 ms", "429.9 ms"]
  expect has_whole_rows(tab, ".branch")

  // These are one customer's requests in two releases, and they tie for the slowest.
  for (percentile, request) in [(90, 1268), (100, 1668)] {
    tab.type("Request by percentile", "{percentile}")
    expect tab.has_text(css(".trace h2"), "Request {request} from")
    expect tab.texts(css(".chain .figure")) == ["966.7 ms"]
    expect tab.texts(css("[aria-level='3'] .lane.service-recommender .figure"))[..2]
      == ["30.8 ms", "621.1 ms to spare"]
    expect has_whole_rows(tab, ".lane")
  }
}
