# Reviews

## 2027-01-09, at 4ec8554

I drove the built page in Chromium on a software GPU, by mouse, keys and emulated touch. I tried pulls, the brush, sliders let go outside or cancelled, Undo and Redo, "Usual route", 90 changes in 9 seconds, a second tab, Back with and without the browser's cache, and storage that's blocked, cut short or absurd. The largest plan (19.8 and 17.2 km, every street 4 m, every gun at 10:00) had its forecast in 13 seconds, and the map ended with it at 17:18. On five plans, two of them tangled at random, I recounted every stretch in every tick and every finishing time. I found no wrong figure, lost plan or panic. I didn't try a real phone, a real GPU, Firefox or Safari.

### Bugs

1. **On a phone, the brush's width is off the screen.**
   - Input: with a touch screen, 360 by 740, tap "Paint widths".
   - Right: the slider's "24 m" can be read. Setting widths is one of SPEC.md's three controls, and a narrow window has no stretch card, so nothing else gives a width in meters.
   - Seen: the figure lies from x = 362 to 414, wholly past the map's edge, so a width from 4 to 24 is chosen blind. At 375 wide, 10 of its 52 pixels show, and at 390, 23.

2. **The map can move under a drag, and the brush then paints streets that the pointer wasn't moved over.**
   - Input: at 1280 by 800, in the first draft, choose "Queues" and "Paint widths" at 4 m. Press on Harbor Road between Cooper Street and College Avenue, and move 12 pixels east. Without letting go, reach College Avenue's row by Shift+Tab and press Enter. Move one more pixel, and let go.
   - Right: one block is painted, and the average delay is 16:11. README.md says "The map and the timeline hold still while they're dragged on".
   - Seen: the map zooms, and a block of Union Avenue, three blocks to the north, is painted 4 m too. The delay is 17:25, and that plan is kept.
   - The map's own keys do it too. Zoomed in one step, a stroke of 11 pixels there, with three presses of the right arrow in it, narrows three blocks and Harbor Bridge (17:59). "+" also paints a stray block. The wheel moves the map as well, though it painted nothing extra in my tries.

3. **On a phone, scrolling the page from the chart sends the race to another time.**
   - Input: with a touch screen, 360 by 740, pause at 8:31. Put a finger on the chart, four fifths of the way across, and swipe straight up to reach the sidebar.
   - Right: the page scrolls, and the race stays at 8:31. README.md has a click go to a time, and the same swipe from "Gun" or "Runners" changes nothing. The chart is where a thumb lands, since the map above it doesn't scroll the page.
   - Seen: the page scrolls, and the race runs on to 10:24. The moment that was being watched is gone, and Undo doesn't cover it.

### For the owner to decide

- **"Usual route" can be refused for both races at once,** and each tab then says to change the other race first. From the first draft, make the ticket's short pull. Pull the long race from High Street two blocks up College Avenue, and from Orchard Road at Exchange Street to High Street at Festival Avenue. Pull the short race from Glovers Row at Theater Street to Observatory Way at Summer Road. After a reload, only pulling by hand or a preset gets out of that. Of 100 plans made by 25 random pulls, 46 refused one race and another 12 refused both. The ticket has no refusal.
- **A queue isn't first come, first served,** as README.md says. With the long race's second street at 4 m, someone stood still for over 52 minutes, and on a tangled plan for 55. A followed runner's delay can then be far from what their neighbors lose. In the first draft the longest is under 3 minutes.
- **Runners pass freely inside a full stretch,** as README.md says, where SPEC.md has them "overtake only where there's room".
- **Only one plan is kept.** A preset replaces it without asking, and after a reload it can't be got back.
- **No rule says which street a junction belongs to when its widest streets tie,** as College Avenue and High Street do where the races merge. That decides which one is named as a bottleneck.
- **P doesn't pause while the "Plan" list has the focus,** as it has just after a preset is chosen.
