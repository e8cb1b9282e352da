# What Checkout Waits For

A tracing dashboard that adds up only the calls that held up each request, and estimates the gain from speeding up one service. It invents 2,000 checkouts across five releases of an online shop, and runs wholly in the browser. It's written in Stet, whose pages are experimental.

    stet run --watch    # serves it at http://127.0.0.1:8080, with Node 22.15 or later
    stet prove          # proves the claims
    stet test           # runs the tests, some of them in Chromium
    stet release        # writes the site to site/dist

## Using it

- **Select requests.** Click a release, and drag across the histogram or move the thumbs under it. Drag the brush to slide it, click outside it to clear it, or press Escape to give up a drag. The service ranking and the merged call tree follow.
- **Speed up a service.** Click it in the ranking, and move the slider. The selected traces are replayed into the histogram, and the side panel shows where the gain levels off and who takes over.
- **Watch one request.** The last panel draws a trace with its critical chain, which jumps to another call as the slider moves.

Try the Recommender, which does the most work and saves next to nothing. Then press "Slow tail", or see what Payments is worth before and after v4.3.

## The rules that it keeps

A call takes steps in order. In each it works, or waits for some parallel calls, or sends off a call that nobody waits for. The *critical chain* is its own work, and the chain of the slowest call in each wait. A speedup shrinks only a service's own work, and not the other services that it calls.

These are proved for every trace. The files are in site/src.

| Rule | Where |
|-|-|
| A chain's pieces add up exactly to the request's duration. They lie inside the request, and no two overlap. | chains.stet |
| A wait lasts as long as its slowest call, and only that call is blamed for it. A tie goes to the first. | traces.stet, chains.stet |
| A replay takes just the time that the shrunk work gives, with each wait ending when its slowest call now does. | replays.stet |
| No speedup ends a wait before a parallel call that the service wasn't holding up. | savings.stet |
| A cut of n% saves at most n% of the service's time on the chain, so a service that's off the chain saves nothing. | savings.stet |
| A speedup never slows a request, and a deeper cut never saves less. | savings.stet |
| A service's total wait is the sum of its time on the requests' chains, and those totals add up to the requests' durations. | profiles.stet, requests.stet |
| The merged tree's root has that same total, and each node's wait is its own work plus its children's waits. | merging.stet, requests.stet |
| The histogram counts each duration that it's given in just one bar. | histograms.stet |

The rest is only tested: that a selection has all of its requests, how the tree shares its total among its rows, the "Work" and "Can save" columns, the gain curve, how the wait moves, time to spare, averages and percentiles, the invented traffic, the gestures, and all that's drawn. The page tests read back the figures and measure the bars. They compare them with model.tests, which finds chains in another way, from timestamps alone.

## What the numbers assume

- A replay keeps the same calls in the same order. It has no queues, timeouts or shared resources, so a real system could gain more or less.
- Time spent at the bank or a carrier counts as the work of Payments or Shipping.
- Time is in whole tenths of a millisecond, and each step's saving is rounded down. One request's figures add up exactly on the screen. Averages are rounded one by one, so their sum can be a few tenths off.
- A brush selects by recorded duration, so a replay never changes which requests are selected. The ranking and the merged tree also stay as recorded.
- The last bar has everything from 990 ms up. Percentiles go by the nearest rank.
- Nothing is saved, and a reload brings back the first traffic.

## Stet's parts

The ranking is extra/data_table, both call trees are extra/tree_view, and the thumbs are widgets/range_slider. It also uses the starter's look, tooltips and icons. There's no part for charts, so those are drawn by hand. These might have fitted:

- widgets/tabs, for the releases. They filter several panels and don't switch one, so they're toggle buttons.
- extra/panes, for the layout. Its panes fill a fixed parent, and these panels scroll with the page and stack on a phone.
