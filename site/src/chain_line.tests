import test_tabs { BoundingBox, BrowserTab, css, open_tab, role, wait }
import ./fitting { holds }
import ./model { Timed, mean_text, timed }
import ./recordings { median_request }
import ./replays { Speedup }

with test_tabs

fn tips_after(tab: BrowserTab, key: Str) -> List<Text> {
  tab.press(key)
  wait(500ms)
  tab.texts(role(:tooltip))
}

fn tips_of(root: Timed) -> List<Text> {
  root.blames()
    .map(blame => "{blame.operation.service.label}: {mean_text(blame.end - blame.start, 1)}")
}

test "Tab reaches the chain, and shows how long its first piece took" {
  set_time_limit(120s)
  tab = open_tab("/")
  tab.focus("Request by percentile")
  expect tips_after(tab, "tab") == tips_of(timed(median_request().trace))[..1]
}

test "the keys can read all that the page's tooltips say" {
  set_time_limit(240s)
  tab = open_tab("/")
  tab.click("Speed up Database")
  tab.focus("Request by percentile")
  trace = median_request().trace
  var reached = 0
  for root in [timed(trace), timed(trace, Speedup { service: :database, cut: 50 })] {
    for at, tip in tips_of(root) {
      expect tips_after(tab, if at == 0 { "tab" } else { "right" }) == [tip]
      reached += 1
    }
  }

  // A release's card has tooltips too, but pressing it puts the same figures in the ranking.
  expect reached == tab.count(css("[data-tip]")) - tab.count(css(".release [data-tip]"))
}

test "Tab shows the first piece's tooltip, though the page has to scroll to it" {
  set_time_limit(120s)
  tab = open_tab("/")
  tab.resize(1280, 720)
  tab.focus("Request by percentile")
  slider = tab.bounding_box("Request by percentile")
  tab.scroll_by(css(".trace h2"), 0.0, slider.y + slider.height - 720.0)
  expect tab.bounding_box(css(".chain")).y > 720.0

  // This is too soon for a tooltip that waits, as the pointer's does.
  tab.press("tab")
  wait(50ms)
  expect tab.texts(role(:tooltip)) == ["Checkout: 4.8 ms"]
  expect tips_after(tab, "right") == ["Cart: 4.9 ms"]
}

test "a piece that any key reaches shows its tooltip, wherever the page was scrolled to" {
  set_time_limit(240s)
  scroll = each(-5000.0, 5000.0, 0.0)
  tab = open_tab("/")
  tab.resize(1280, 500)
  window = BoundingBox { x: 0.0, y: 0.0, width: 1280.0, height: 500.0 }
  tab.click("Speed up Checkout")
  trace = median_request().trace
  recorded = tips_of(timed(trace))
  replayed = tips_of(timed(trace, Speedup { service: :checkout, cut: 50 }))
  last = recorded.size - 1

  // This goes through both chains to the rows, and back. An arrow at an end stays on its piece.
  walk: List<(Str, Text?)> = [
    ("tab", recorded[0]),
    ("left", recorded[0]),
    ("right", recorded[1]),
    ("end", recorded[last]),
    ("right", recorded[last]),
    ("left", recorded[last - 1]),
    ("tab", replayed[0]),
    ("right", replayed[1]),
    ("home", replayed[0]),
    ("tab", none),
    ("shift+tab", replayed[0]),
    ("shift+tab", recorded[0]),
  ]

  tab.focus("Request by percentile")
  var misses = List<(Int, Str)>()
  for at, (key, expected) in walk {
    if scroll != 0.0 {
      tab.scroll_by(css("html"), 0.0, scroll)
      expect tab.bounding_boxes(css(".chain")).all(chain => not chain.overlaps(window))
    }

    tips = tips_after(tab, key)
    is_shown = match expected {
      some(tip) => tips == [tip]
        and holds(window, tab.bounding_box(role(:tooltip)))
        and holds(window, tab.bounding_box(css(".bar:focus")))
      none => tips.is_empty()
    }

    if not is_shown { misses.push((at, key)) }
  }

  expect misses == []
}

test "Escape or a person's own scroll still hides a piece's tooltip, and leaves it the focus" {
  set_time_limit(120s)
  tab = open_tab("/")
  tab.focus("Request by percentile")
  expect tips_after(tab, "tab") == ["Checkout: 4.8 ms"]
  expect tips_after(tab, "escape") == []
  expect tips_after(tab, "right") == ["Cart: 4.9 ms"]
  tab.scroll_by(css(".trace h2"), 0.0, -50.0)
  wait(500ms)
  expect tab.texts(role(:tooltip)) == [] and tab.is_focused(css("#recorded-chain-1"))
}
