# Reviews

## 2027-01-08, at 4b11f63

**No bug was found.** The page was tried in Chromium alone, and with no real screen reader.

### What was tried

- **The figures.** Three random sessions went through 666 states: releases, drags, cuts, plans of up to seven rows, and new traffic. In each, the page was compared with a separate model of the same traces. That covered the ranking and its totals, the findings, both trees, time to spare, the percentiles, the replayed bars, the curve's marker and caption, "How the wait moves", the plan and "Try next". Nothing differed.
- **The edges.** An empty brush, thumbs that meet, the last bar with figures over a second, a planned cut tried at 0%, all fourteen services cut 100%, and 64 new traffics in a row.
- **Gestures.** Escape, a right click and a release outside the plot during a drag. A drag, a tap and a scroll by touch. Sorting with Shift and with ties. Double clicks on a plan's buttons. Folding inside a folded call while the selection changes. A reload, and leaving the page and coming back.
- **The fit.** 82 widths from 320 pixels up, with a scrollbar and figures over a second. The ranking and the plan showed whole, and nothing scrolled sideways.

### For the owner to decide

These look deliberate, or are too small to call bugs.

1. **A plan is easily lost.** Add Bank at 50%, and press "Clear plan" or reload. The plan is gone, with no question and no undo. README.md says that nothing is saved. A reload is also the only way back to an earlier traffic, so going back costs the plan.
2. **Two columns vanish at ordinary widths,** with no other way to read them. The merged tree has no "Each call" at 390 or 1280 pixels, though it does at 1024 and 1366. The close-up has no time to spare at 390, 768 or 1024.
3. **The merged tree's names are cut short on a narrow phone.** At 320 pixels with a scrollbar, "Database read", "Database lock row" and "Database write" all show as "Databa…".
4. **The chain's first tooltip can be missed.** If Tab has to scroll the page to reach the chain, the first piece gets the focus and no tooltip. Right and then Left shows it.

The other gaps that README.md names did no harm. Over every brush and release of four traffics, the model's twelve rounded waits missed "In the shop" by at most 0.4 ms, and its two totals missed the average by at most 0.1 ms. No figure came from an earlier traffic's cache.

### What the claims still allow

Each of these slips was planted in a scratch copy, and its file's proofs still passed. The committed code has none of them.

- "Try next" lists its second service again in place of the third.
- Both trees leave out a call that nobody waits for, such as "Email send receipt".
- The close-up's rows give the calls wrong durations.
