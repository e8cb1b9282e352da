# What Checkout Waits For

This page shows a shop's developers which service is worth speeding up. It adds up only the calls that held up each checkout, and estimates the gain from speeding up one service or several. It invents 2,000 checkouts across five releases, and runs wholly in the browser.

A *trace* is the record of one request, as a tree of timed calls. A call takes steps in order. In each it does its own work, or waits for some parallel calls, or sends off a call that nobody waits for.

The *critical chain* is the work that decided how long the request took. It's the first call's own work, and the chain of the slowest call in each wait. If Checkout waits for Bank and Fraud together and Bank takes longer, then Bank is on the chain, and a faster Fraud would save nothing.

## Running it

The page is written in Stet, whose pages are experimental. Its code is in site/src.

    stet run --watch     # serves it at http://127.0.0.1:8080, with Node 22.15 or later
    stet prove           # proves the claims
    stet test            # runs the tests, some of them in Chromium
    stet test --scripts  # also looks at the page in high contrast and on paper
    stet release         # writes the site to site/dist

### A plan of two cuts

1. Open the page. The average checkout takes 449.1 ms. The top of the page says that Recommender does the most work in the shop, and yet can save only 0.2 ms.
2. Click Bank in the ranking, which is headed "Who it waits for". The slider moves to a cut of 50%, and shows 45.8 ms saved per request. "How the wait moves" has Fraud at +47.4 ms, because Fraud runs beside Bank and takes over from it.
3. Press "Add to plan". "Try next" now begins with Fraud, at 43.7 ms.
4. Click Fraud there, and press "Add to plan" again. The whole plan saves 89.5 ms per request, which is more than its two cuts save alone.

| Service | Cut | Alone | Adds | 95th percentile |
|-|-|-|-|-|
| Bank | 50% | 45.8 ms | 45.8 ms | 645.3 ms |
| Fraud | 50% | 17.5 ms | 43.7 ms | 578.9 ms |

## The rules

### The traffic and its figures

1. The requests are numbered from 1, and each is a call to place an order.
2. Every release serves the same 400 customers with the same luck, and changes only the work that its card names. Nothing is saved, so a reload brings back the first traffic and empties the plan.
3. There are fourteen services, and any can be sped up. Bank and Carrier, which stands for both carriers, are outside the shop. Their only calls are "Bank approve" and "Carrier quote", whose time is never a shop service's own work, and which no cut to a shop service shortens.
4. Time is in whole tenths of a millisecond, so one request's figures add up exactly. An average is rounded once, to the nearest tenth, so a sum of averages can be off by 0.05 ms for each. The median, the 95th percentile and the close-up's request go by the nearest rank.
5. A wait lasts as long as its slowest call, and only that call is blamed, or the first of those that tie. A chain's pieces lie inside the request, never overlap, and add up exactly to its duration, as recorded or under any cuts.

### Selecting requests

6. Click a release, and drag a *brush* across the histogram or move the thumbs under it. "Slow tail" brushes from the bar that has the release's recorded 95th percentile. Click outside the brush to clear it, or press Escape to give up a drag. A press that moves under 4 pixels is a click.
7. A new brush covers the bars at both ends of the drag. A drag that begins on the brush slides it, keeping its width, until it meets an end.
8. Each duration counts in just the bar whose range has it, and the last bar has everything from 990 ms up. A selection has just the requests of its release whose recorded durations are under the brush, once each.

### The ranking and the merged tree

9. The ranking has a row for each service, with the longest wait first, and its figures are per selected request. "Waited" is the service's time on the chains, and the waits add up to the average request. "Work" is all of its own work, waited for or not. "Can save" is what a cut of 100% to it saves. In any row or total, "Can save" is never more than "Waited", nor "Waited" more than "Work".
10. Two totals follow, "In the shop" and then "Outside the shop", and every service is in just one. A total's "Waited" and "Work" are the sums of its services'. Its "Can save" is what's saved if they all take no time at once, which is no less than any one saves, and needn't be their sum. With nothing selected, there are no rows or totals.
11. Choosing a new column puts the largest first, and choosing it again reverses that. Rows that tie keep the longer wait first, unless you choose a second column with Shift held. The totals stay last, have no bar and can't be chosen.
12. The two *findings* at the top name the shop's services with the most "Work" and the most "Can save", and never an outside one. A tie goes to the longer wait, and then by the services' fixed order.
13. The merged tree combines the selected traces, and lists no operation twice under one caller. A call's wait is its solid part plus the waits of the calls that it makes. The solid parts lie end to end, make up the whole request, and give each service the same wait as the ranking does.
14. In that tree, "Waited" is per request and "Each call" is per call. A row whose calls per selected request don't round to 1.0 shows them, as in "×3.6".

### Speeding up a service

15. Choose a service, as by clicking it in the ranking, and move the slider. The histogram, its percentiles, "saved per request", "How the wait moves" and the close-up replay the plan and the slider's cut together. The selection, the cards, the findings, the ranking and the merged tree stay as recorded.
16. A replay has the same calls and steps in the same order, and takes as long as its shortened steps do. A cut shrinks all of its service's own work just once, even in a call that nobody waits for, and no other service's. Each step's saving is rounded down.
17. **A speedup saves time only until another parallel call becomes the slowest.** It never ends a wait before a call that its service wasn't holding up, once any other cuts are made.
18. A cut of n% saves at most n% of the service's time on the chain that the other cuts leave, so a service that's off that chain saves nothing. Adding or deepening a cut never slows a request.
19. Each point of the gain curve is what that cut adds to the plan's other cuts, and with no others the curve ends at "Can save". It never falls, or rises above its straight line, which ends at the service's wait once the other cuts are made.
20. "How the wait moves" is each service's time on the replayed chains less that on the recorded ones. It misses no change, and the changes add up to the change in duration.

### The plan

21. A plan has at most one row for a service and none at 0%, and makes just the cuts in its rows. "Add to plan" adds a last row, and "Update plan" keeps a cut in its own row. Keeping, moving or removing a row leaves the others as they were, and in order.
22. Choosing a planned service, as by its name in the plan, puts the slider at its planned cut. The slider then tries another in its place, which is forgotten unless it's kept. Removing the chosen service's row, by its button or by "Clear plan", puts the slider at 0%, but a cut being tried on a service with no row stays.
23. The plan's figures are for the selected requests and the kept cuts, whatever the slider is trying. "Alone" is what a row saves by itself. "Adds" and the 95th percentile are with the rows above it. No "Adds" is negative, and they sum to what the whole plan saves, which is the same in any order.
24. "Try next" weighs the shop's services that have no row, by what halving each would gain on top of the kept cuts, in the average or the 95th percentile. It lists the three largest gains that show as more than 0.0 ms, or as many as there are, with the largest first. Gains that show the same go by the services' fixed order.
25. Each row has buttons to move or remove it. The plan outlasts changes of release, brush and traffic. With nothing selected it can be edited, and shows no figures.

### The close-up

26. The last panel draws one selected request, whose solid pieces add up to its duration. Of two requests that tie, the higher number is the slower.
27. To see a piece's service and time, point at it, or Tab to the chain and use the arrow keys. A piece that a key reaches shows them even if the page had to scroll. Escape or a later scroll hides them.
28. Both trees show every call, even one that nobody waits for. Click a call to fold it, and it stays folded in that tree whatever is selected.

### Screens and paper

29. The page fits any window from 320 pixels up, by mouse or touch, and nothing scrolls sideways. The plan, the ranking and both trees show every name, figure and button whole. On a touch screen a plan's buttons are 36 pixels square. In a narrow panel a tree's row takes more lines, a name wraps between its words if it has to, and the bars stay on one scale.
30. With the system's forced colors, and in a printout that leaves out backgrounds, every bar keeps its service's color, and solid is still told from pale. Whatever is chosen stays readable, and still looks chosen.

## What is proved, and what is only tested

A replay has no queues, timeouts or shared resources, so a real system could gain more or less than the page says.

### Proved

These rules are proved for every trace, selection and plan, within the limits below. Sums are proved exact before they're rounded for the screen.

| Rules | About | Where |
|-|-|-|
| 1, 3 | The requests, and what's outside the shop | traffic.stet, services.stet, work.stet |
| 4 | Averages and percentiles | histograms.stet, selections.stet, rankings.stet |
| 5, 26 | A chain's pieces, and the close-up's sum | traces.stet, chains.stet, timelines.stet |
| 7, 8 | The brush, the bars and the selection | selections.stet, histograms.stet |
| 9, 10, 12 | The ranking, its totals and the findings | services.stet, profiles.stet, requests.stet, rankings.stet |
| 13 | The merged tree | merging.stet, requests.stet |
| 16, 17, 18 | Replays, and what a cut can save | replays.stet, work.stet, savings.stet |
| 19, 20 | The gain curve and "How the wait moves" | gain_curves.stet, wait_shifts.stet |
| 21, 23, 24 | The plan, its figures and "Try next" | plans.stet, payoffs.stet, timings.stet, suggestions.stet |

- The proofs cover working the figures out. Nothing proves that a panel asks about the right selection and cuts, or draws the answer.
- The panels do a little unproved work of their own. They subtract two totals for "saved per request", and turn totals into averages for the plan, the merged tree and the side panel. They also pick the curve's caption, and hide a change in wait that rounds to nothing.
- The curve, the plan's figures and "Try next" read their replays from caches, which are proved right for the traffic that they were made from. That the page renews them for new traffic is only tested, and a stale one would give wrong figures with no warning.
- The chain and both trees are proved by their sums, with every row open. A folded call hides the solid parts below it.
- The proofs don't rule out a panic, as from an overflow or a trace that's too deep for the stack. The page panics, and shows no wrong figure, if a cache is given requests that aren't numbered from 1 or is asked for a number that it doesn't have, or if a trace is merged into a node of another operation. Overflow, indexes and the ranges of a time, a cut and a brush are checked as it runs wherever they aren't proved.

### Only tested

The other rules are only tested, and so are these details.

- The ties in rules 12 and 26 are only tested. So are the order of "How the wait moves", and that neither it nor "Try next" names a service twice.
- In the close-up, that goes for the order of a chain's pieces, which row gets a piece, which call is said to be on the chain, when each call and piece begins, and how long each call takes. Time to spare is tested by slowing a call by just that much, and then by a tenth of a millisecond more.
- Only tests cover how the merged tree's rows nest, that the totals line up under their headings, that the legend is clear of the plot, how figures and cuts are written, the gestures and keys, and all that's drawn.
- They also cover the rest of the invented traffic, such as putting the bank's and the carriers' time in their own calls. Rule 2 is tried on generated seeds.

The page tests read back the figures and measure the bars. They compare them with model.tests, which finds chains in another way, from timestamps alone. Chains, merged trees, the totals, a plan's figures and the gains in "Try next" are also compared with it on generated traces. sessions.tests follows the example above.

The tests have limits too.

- fit.tests tries rule 29 at 83 widths, with a plan of fourteen rows, a mouse and Chromium's emulated touch screen. It uses the browser's usual font size, and the one font that the tests' machine picks. A larger font needs a wider window, and a wider font than the tested one may scroll sideways.
- Those tests see no scrollbars. Where scrollbars take up room, a wide close-up's rows get one, which puts their bars about 15 pixels to the left of the chain's.
- Rule 27 is tried with the chain above, below and in the window. The page gives the piece the focus a second time for it, which wasn't tried with a screen reader. Nor were the totals' row headers, which are checked in the markup.
- test/displays.mjs tries rule 30 in Chromium at 1440 pixels, in light and in dark. No real system's theme or other browser was tried.
  - With emulated forced colors, it reads the pixels of every word, every service's key, whatever is chosen, and each bar that has 7 pixels showing. It doesn't check the histogram's bars, their legend or the curve.
  - In a PDF, it checks that leaving out backgrounds loses no shape, and that Bank's bars are there. It doesn't check the words on paper, where the pages break, or a printer with no color.

## Stet's parts

The ranking and the plan are extra/data_table, both call trees are extra/tree_view, and the thumbs are widgets/range_slider. The page also uses the starter's look, tooltips, list_keys and icons. There's no part for charts, so those are drawn by hand. Four other parts might have fitted.

- data_table's groups put a subtotal above its own rows. The ranking's totals go under one sorted list, and are drawn by hand so that each has a row header.
- widgets/tabs switches one panel. The releases filter several, so they're toggle buttons.
- extra/sortable doesn't suit a table, as its guide says, so each of the plan's rows has buttons to move it.
- extra/panes fills a fixed parent, and these panels scroll with the page and stack on a phone.
