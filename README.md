# What Checkout Waits For

A tracing dashboard that adds up only the calls that held up each request, and estimates the gain from speeding up one service, or several together. It invents 2,000 checkouts across five releases of an online shop, and runs wholly in the browser. It's written in Stet, whose pages are experimental.

    stet run --watch     # serves it at http://127.0.0.1:8080, with Node 22.15 or later
    stet prove           # proves the claims
    stet test            # runs the tests, some of them in Chromium
    stet test --scripts  # also looks at the page in high contrast and on paper
    stet release         # writes the site to site/dist

## Using it

- **Select requests.** Click a release, and drag across the histogram or move the thumbs under it. Drag the brush to slide it, click outside it to clear it, or press Escape to give up a drag. A press that moves under 4 pixels is a click. The service ranking and the merged call tree follow.
- **Sort the ranking.** Choosing a new column puts the largest first, and choosing it again reverses that. Rows that tie keep the longer wait first, unless you choose another column with Shift held to settle them.
- **See how much is the shop's.** The ranking's last two rows total the shop's services and the outside ones.
- **Speed up a service.** Click it in the ranking, and move the slider. The selected traces are replayed into the histogram, and the side panel shows where the gain levels off and who takes over.
- **Plan several speedups.** Press "Add to plan" to keep a cut, and go on to another service, or to one that "Try next" suggests. Each row of the plan has buttons to move or remove it, and its name chooses that service.
- **Watch one request.** The last panel draws a trace with its critical chain, which jumps to another call as the slider moves. To see how long a piece took, point at it, or Tab to the chain and use the arrow keys.
- **Fold a call.** Click it in either tree. It stays folded whatever is selected.

Try the Recommender, which does the most work and saves next to nothing. Then press "Slow tail", or see what Bank can save in v4.2 and then in v4.3, where a slower Fraud runs beside it. Halving Bank saves 45.8 ms and halving Fraud 17.5 ms, but a plan of both saves 89.5 ms.

## The rules that it keeps

A call takes steps in order. In each it works, or waits for some parallel calls, or sends off a call that nobody waits for. The *critical chain* is its own work, and the chain of the slowest call in each wait. A speedup shrinks only a service's own work, and not the other services that it calls. On top of any other cuts, it never ends a wait before a parallel call that its service wasn't holding up once those are made.

There are fourteen services. Bank and Carrier are outside the shop, and can be sped up like any other, since a shop can change its bank. The two findings at the top are advice to the shop's developers, so they choose among the other twelve. A tie there goes to the longer wait, and then by the services' fixed order.

The ranking ends with two *totals*: "In the shop" for those twelve, and then "Outside the shop" for Bank and Carrier.

- Every service is in just one. Before rounding, the two waits sum exactly to the selected requests' durations.
- "Waited" and "Work" are the sums of its services' own. "Can save" is what's saved if all of them took no time at once. That isn't the sum of their rows, since parallel calls get in each other's way.
- Each figure is per selected request, as recorded, and is rounded once, at the end.
- The totals stay last in any sort, have no bar and can't be chosen. With nothing selected, they aren't shown.

A *plan* keeps several cuts in order, with at most one row for each service and none at 0%.

- "Add to plan" keeps the chosen service's cut as the last row. Choosing a planned service puts the slider at its planned cut. The slider then tries another cut in place of that one, which "Update plan" keeps in the same row, and which is otherwise forgotten.
- Removing the chosen service's row puts the slider at 0%, whether by its own button or by "Clear plan". A cut that's being tried on a service with no row stays.
- The histogram, its percentiles, "saved per request", "How the wait moves" and the close-up replay the plan and the slider's cut together. The gain curve shows what the chosen service adds to the plan's other cuts.
- The plan's own figures are for the selected requests and the kept cuts, whatever the slider is trying. "Alone" is what a row saves by itself, and "Adds" is what it saves on top of the rows above it. Its 95th percentile is with those rows too.
- "Try next" lists up to three of the shop's services that have no row, by what halving each would gain on top of the kept cuts, in the average or the 95th percentile. Gains that show the same go by the services' fixed order, and one that shows as 0.0 ms is left out.
- The plan outlasts changes of release, brush and traffic. With nothing selected it can be edited, and shows no figures. A reload empties it.

In the merged tree, "Waited" is per request and "Each call" is per call. So a row whose calls per selected request don't round to 1.0 shows them, as in "×3.6".

The page fits any window from 320 pixels up, by mouse or touch, at the browser's usual font size. A larger font needs a wider window.

- The plan and the ranking show every name, figure and button whole, and nothing scrolls sideways. On a touch screen a plan's buttons are 36 pixels square.
- So do both trees. In a narrow panel a row takes more lines, a name wraps between its words if it has to, and the bars stay on one scale.

With the system's forced colors, and in a printout that leaves out backgrounds, every bar keeps its service's color, and solid is still told from pale. Whatever is chosen stays readable, and still looks chosen.

A piece of a chain that the keys have just reached shows its service and its time, even if the page had to scroll to it. Escape or a later scroll hides that.

### Proved

These hold for every trace, every selection and every plan, within the limits under "Where the proofs stop". Sums are exact before they're rounded for the screen. The files are in site/src.

| One request | Where |
|-|-|
| A chain's pieces add up exactly to the request's duration, as recorded or under any cuts. They lie inside the request, and no two overlap. | chains.stet |
| A wait lasts as long as its slowest call, and only that call is blamed for it. A tie goes to the first. | traces.stet, chains.stet |
| The solid pieces in the close-up's rows add up to the request's duration too. | timelines.stet |

| Speedups | Where |
|-|-|
| A replay has the same calls and steps in the same order. It cuts all of a service's own work just once, even in a call that nobody waits for. A service with no cut keeps all of its work. | replays.stet, work.stet |
| A replay takes just as long as its shortened steps do, with each wait ending when its slowest call now does. | replays.stet |
| A cut never ends a wait before a parallel call that its service wasn't holding up. That holds on top of any other cuts too, for the parallel call as they leave it. | savings.stet |
| A cut of n% saves at most n% of the service's time on the chain, so a service that's off the chain saves nothing. If other services are cut too, that's the chain after their cuts. | savings.stet |
| Adding or deepening a cut never slows a request, whatever else is cut. | savings.stet |
| Only "Bank approve" and "Carrier quote" are outside the shop. Their time never counts as a shop service's own work, and no cut to a shop service shortens them. | work.stet, services.stet |
| Each point of the gain curve is what replaying the selected requests with that cut saves, on top of the other cuts. With no other cuts, it ends at "Can save". | gain_curves.stet |
| The curve never falls, or rises above its straight line. That line ends at the service's wait once the other cuts are made. | gain_curves.stet, savings.stet |
| "How the wait moves" works out each service's time on the replayed chains less that on the recorded ones. It misses no change, and the changes add up to the change in duration. | wait_shifts.stet |

| The plan | Where |
|-|-|
| A plan has at most one row for a service, and none at 0%. It makes just the cuts in its rows. Keeping, moving or removing a row leaves the others as they were, and in order. | plans.stet |
| A row's "Alone", "Adds" and 95th percentile are those of replaying the selected requests. | payoffs.stet, timings.stet |
| No "Adds" is negative, and they sum to the plan's total. That total is what replaying the whole plan saves, in any order of its rows. | payoffs.stet |
| "Try next" weighs just the shop's services that aren't in the plan, each by what halving it gains on top of the plan. | suggestions.stet |
| It lists three gains above 0.0 ms, or as many as there are, largest first and with ties in the services' fixed order. None that it leaves out is larger. That the three are different services is only tested. | suggestions.stet |

| The ranking and the merged tree | Where |
|-|-|
| A service's "Waited" is its time on the selected requests' chains, and those times add up to the requests' durations. Its "Work" is all of its own work, waited for or not. | profiles.stet, requests.stet |
| A service's "Can save" is what replaying the selected requests with a cut of 100% to it saves. | profiles.stet, requests.stet |
| Every service is in just one total, with Bank and Carrier outside. A total's "Waited" and "Work" are the sums of its services', and the two waits sum to the selected requests' durations. | services.stet, profiles.stet, requests.stet |
| A total's "Can save" is what a cut of 100% to all of its services at once saves. It's no less than any one of them can save. | requests.stet, replays.stet, profiles.stet |
| Unless nothing is selected, the ranking has one row for each service, with the longest wait first. There's also a total for the shop, and then one for outside. | rankings.stet |
| Each of the ranking's figures is an average per request, and is rounded once. The services' waits add up to the average request, to within 0.05 ms a row. | rankings.stet |
| For a service or a total, "Can save" is never more than "Waited", nor "Waited" more than "Work". | rankings.stet |
| "Does the most work" and "Best one to speed up" name the shop's services with the most "Work" and the most "Can save", and never an outside one. | rankings.stet |
| The merged tree's solid parts lie end to end and make up the whole request. They give each service the same wait as the ranking does. | merging.stet, requests.stet |
| In that tree, a call's wait is its solid part plus the waits of the calls that it makes. No operation is listed twice under one caller. | merging.stet |

| Selecting and counting | Where |
|-|-|
| A selection has all of the requests of its release and its range of durations, once each, and no others. | selections.stet |
| A new brush covers the bars at both ends of the drag. One that slides keeps its width, and follows the drag until it meets an end. | selections.stet |
| The histogram counts each duration in just one bar, the one whose range has it. | histograms.stet |
| An average is rounded to the nearest tenth of a millisecond. The median, the 95th percentile and the request that's picked for the close-up go by the nearest rank. | histograms.stet, selections.stet |
| The invented requests are numbered from 1, and each is a call to place an order. | traffic.stet |

### Where the proofs stop

- The proofs cover working the figures out, and not showing them. Nothing proves that a panel asks about the right selection and cuts, or draws the answer.
- The panels do a little unproved work of their own. They subtract two totals for "saved per request", and turn totals into averages for the plan, the merged tree and the side panel. They also pick the curve's caption, and hide a change in wait that rounds to nothing.
- The curve, the plan's figures and "Try next" read their replays from caches. They're proved right for the traffic that the caches were made from. That the page renews them for new traffic is only tested, and a stale one would give wrong figures with no warning.
- The chain and both trees are proved by their sums. The order of a chain's pieces, which row gets a piece, and which call the close-up says is on the chain are only tested.
- The solid parts of a tree add up with every row open. A folded call hides those below it.
- The proofs don't rule out a panic, as from an overflow or a trace that's too deep for the stack.

### Only tested

- That both trees show every call, even one that nobody waits for.
- In the merged tree: how the rows nest, the "Each call" column, and the calls per request.
- In the close-up: when each call and each piece begins, how long each call takes, and time to spare. The last is tested by slowing a call by just that much, and then by a tenth of a millisecond more.
- What the slider does as a service is chosen or a row is removed, that its cut is replayed in place of the planned one, and how a label names the cuts.
- That the legend is clear of the plot.
- The order of "How the wait moves", and that it names no service twice.
- Which service a finding names in a tie, and the order that the ranking's headings give.
- That the totals stay last in any sort, can't be chosen, ignore the slider and the plan, and line up under the headings. Their row headers are checked in the markup, and not with a screen reader.
- That the ranking, both trees and a plan of fourteen rows show whole, with no sideways scrolling. Each is tried at 83 widths, with a mouse and with Chromium's emulated touch screen, in the one font that the tests' machine picks.
- That each key that reaches a piece of a chain shows its tooltip, with the chain above, below or in the window. The page gives the piece the focus a second time for that, which wasn't tried with a screen reader.
- High contrast and paper, by test/displays.mjs, since a page test can't turn them on. It drives Chromium at 1440 pixels, in light and in dark.
  - With Chromium's emulated forced colors, it reads the pixels of every word, every service's key, whatever is chosen, and each bar that has 7 pixels showing. It doesn't check the histogram's bars, their legend or the curve, and no real system's theme or other browser was tried.
  - In a PDF, it checks that leaving out backgrounds loses no shape, and that Bank's bars are there. It doesn't check the words on paper, where the pages break, or a printer with no color.
- That the invented traffic puts the bank's and the carriers' time in their own calls.
- That a release changes only the work that its card names, which is tried on generated seeds.
- The rest of the invented traffic, the gestures and keys, folding, how figures are written, and all that's drawn.

The page tests read back the figures and measure the bars. They compare them with model.tests, which finds chains in another way, from timestamps alone. Chains, merged trees, the ranking's totals, a plan's figures and the gains in "Try next" are also compared with it on generated traces.

### Checked as it runs

The page panics, and shows no wrong figure, if a cache of replays is given requests that aren't numbered from 1 or is asked for a number that it doesn't have, or if a trace is merged into a node of another operation. Overflow, indexes and the ranges of a time, a cut and a brush are checked wherever they aren't proved.

## What the numbers assume

- A replay keeps the same calls in the same order. It has no queues, timeouts or shared resources, so a real system could gain more or less.
- Every release serves the same 400 customers, with the same luck, so two cards differ only by what the releases changed.
- Carrier stands for both carriers, so a cut to it speeds up both.
- Time is in whole tenths of a millisecond, and each step's saving is rounded down. One request's figures add up exactly on the screen. Averages are rounded one by one, so their sum can be a few tenths off.
- A brush selects by recorded duration, so a replay never changes which requests are selected. The cards, the findings, the ranking and the merged tree also stay as recorded.
- The last bar has everything from 990 ms up. Percentiles go by the nearest rank. Of two requests that tie, the close-up takes the one with the higher number as the slower.
- Nothing is saved, and a reload brings back the first traffic.

## Stet's parts

The ranking and the plan are extra/data_table, both call trees are extra/tree_view, and the thumbs are widgets/range_slider. It also uses the starter's look, tooltips, list_keys and icons. There's no part for charts, so those are drawn by hand. These might have fitted:

- data_table's groups, for the ranking's totals. A group's subtotal heads its own rows, and these totals go under one sorted list. They're rows of the table, drawn by hand so that each has a row header.
- widgets/tabs, for the releases. They filter several panels and don't switch one, so they're toggle buttons.
- extra/sortable, for the plan's rows. Its guide says that it doesn't suit a table, and these rows have columns of figures, so each has buttons to move it up or down.
- extra/panes, for the layout. Its panes fill a fixed parent, and these panels scroll with the page and stack on a phone.
