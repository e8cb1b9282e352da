# Reviews

## 2027-01-08, at 4b11f63

**No bug was found.** The page was tried in Chromium alone, and with no real screen reader.

### What was tried

- **The figures.** Three random sessions went through 666 states: releases, drags, cuts, plans of up to seven rows, and new traffic. In each, the page was compared with a separate model of the same traces. That covered the ranking and its totals, the findings, both trees, time to spare, the percentiles, the replayed bars, the curve's marker and caption, "How the wait moves", the plan and "Try next". Nothing differed.
- **The edges.** An empty brush, thumbs that meet, the last bar with figures over a second, a planned cut tried at 0%, all fourteen services cut 100%, and 64 new traffics in a row.
- **Gestures.** Escape, a right click and a release outside the plot during a drag. A drag, a tap and a scroll by touch. Sorting with Shift and with ties. Double clicks on a plan's buttons. Folding inside a folded call while the selection changes. A reload, and leaving the page and coming back.
- **The fit.** 82 widths from 320 pixels up, with a scrollbar and figures over a second. The ranking and the plan showed whole, and nothing scrolled sideways.

### For the owner to decide

These look deliberate, or are too small to call bugs.

1. **A plan is easily lost.** Add Bank at 50%, and press "Clear plan" or reload. The plan is gone, with no question and no undo. README.md says that nothing is saved. A reload is also the only way back to an earlier traffic, so going back costs the plan.
2. **Two columns vanish at ordinary widths,** with no other way to read them. The merged tree has no "Each call" at 390 or 1280 pixels, though it does at 1024 and 1366. The close-up has no time to spare at 390, 768 or 1024.
3. **The merged tree's names are cut short on a narrow phone.** At 320 pixels with a scrollbar, "Database read", "Database lock row" and "Database write" all show as "Databa…".
4. **The chain's first tooltip can be missed.** If Tab has to scroll the page to reach the chain, the first piece gets the focus and no tooltip. Right and then Left shows it.

The other gaps that README.md names did no harm. Over every brush and release of four traffics, the model's twelve rounded waits missed "In the shop" by at most 0.4 ms, and its two totals missed the average by at most 0.1 ms. No figure came from an earlier traffic's cache.

### What the claims still allow

Each of these slips was planted in a scratch copy, and its file's proofs still passed. The committed code has none of them.

- "Try next" lists its second service again in place of the third.
- Both trees leave out a call that nobody waits for, such as "Email send receipt".
- The close-up's rows give the calls wrong durations.

## 2027-01-08, at ea6db4c

**One bug was found, in how the plan fits a touch screen.** This review looked where the one above didn't, so it didn't compare the figures with a model again. It used Chromium alone. Touch, high contrast and a slow processor were emulated, and no real phone or screen reader was tried.

### The bug: on a touch screen, the plan's buttons are cut off

README.md says that a plan of fourteen rows shows whole from 320 pixels up. The plan's ticket (949efa3) asked for that too, and its case 8 has nothing cut off or scrolling sideways at 320, 900 and 1440 pixels. That holds with a mouse, and not with a touch screen. To see it in a test, begin with `open_blank_tab()` and `add_touch_screen()`.

- **On a narrow phone, a tap on "Move up" misses.**
  - Input: at 320 pixels, add Bank at 50% and then Fraud at 50%. Tap the middle of "Move Fraud up".
  - Right answer: the arrow shows whole, and Fraud moves above Bank, as it does at 390 pixels.
  - What it did: the order stayed as it was. Only the tip of the arrow shows, as a speck after "50%", and only the right 15 of the button's 36 pixels take a tap. The arrow is cut off below 355 pixels.
- **On a tablet, or a phone on its side, "Remove" is out of sight.**
  - Input: at 900 pixels, add all fourteen services at 100%, as in case 8.
  - Right answer: each row shows its three buttons, and nothing scrolls sideways.
  - What it did: no row shows its "Remove" button until the plan is scrolled sideways, and nothing hints that it scrolls. This plan scrolls at 603 to 665, 871 to 955 and 1208 to 1289 pixels. One row can be enough: Recommender at 50% scrolls at 880.

With that plan, `fits` in plan_panel.tests is false on a touch screen at 320, 360, 640 and 900 pixels. With a mouse it's true at all four.

### What else was tried

- **The rest of the page on a touch screen,** at 25 widths. The ranking and its totals showed whole, and the bars of each tree lined up. At 11 widths, no selection or cut moved the histogram or the slider.
- **The released site,** served from a folder. Opened as a file, the built page says that it needs a web server.
- **The keys.** The Tab order, both thumbs, the list of services and both trees. The thumbs agreed with the brush through 200 random drags, keys and clicks, and could be parted after meeting at either end.
- **What a screen reader is given.** Every control has a name, and the totals have row headers. A tooltip closed, and didn't go stale, when a key changed its figure.
- **Other displays.** Dark mode, high contrast, print, larger fonts, a window 420 pixels high and one 3,840 wide.
- **Speed and memory,** with a plan of thirteen rows. A step of the brush took about 35 ms, one of the slider 65 ms, and new traffic 360 ms. On a processor six times slower, they took 0.1, 0.35 and 2.6 seconds. The heap went from 12 to 14 MB over 150 rounds of changes, with 30 new traffics.

### For the owner to decide

Nothing promises these, so they aren't counted as bugs.

1. **In high contrast, the critical chain can't be seen.** With forced colors, light or dark, the chain and both trees have no bars, and nor do the ranking's rows or the release cards, apart from the chosen ones. The chosen release's name and average are almost unreadable. The other figures, the histogram and the curve still show.
2. **A printout has none of those bars either,** with the browser's default of leaving out backgrounds.
3. **A larger font in the browser's settings breaks the fit in a narrow window.** With a font of 20 pixels and a scrollbar, the ranking scrolls sideways at a width of 360. With 24, it does at 430, and the whole page does at 412.
4. **A drag goes on if the page never hears the button come up.** The brush then follows a pointer with no button held. This was seen only by leaving that event out, and not with a real mouse.
