# Reviews

## 2027-01-09, at 4ec8554

I drove the built page in Chromium on a software GPU, by mouse, keys and emulated touch. I tried pulls, the brush, sliders let go outside or cancelled, Undo and Redo, "Usual route", 90 changes in 9 seconds, a second tab, Back with and without the browser's cache, and storage that's blocked, cut short or absurd. The largest plan (19.8 and 17.2 km, every street 4 m, every gun at 10:00) had its forecast in 13 seconds, and the map ended with it at 17:18. On five plans, two of them tangled at random, I recounted every stretch in every tick and every finishing time. I found no wrong figure, lost plan or panic. I didn't try a real phone, a real GPU, Firefox or Safari.

### Bugs

1. **On a phone, the brush's width is off the screen.**
   - Input: with a touch screen, 360 by 740, tap "Paint widths".
   - Right: the slider's "24 m" can be read. Setting widths is one of SPEC.md's three controls, and a narrow window has no stretch card, so nothing else gives a width in meters.
   - Seen: the figure lies from x = 362 to 414, wholly past the map's edge, so a width from 4 to 24 is chosen blind. At 375 wide, 10 of its 52 pixels show, and at 390, 23.

2. **The map can move under a drag, and the brush then paints streets that the pointer wasn't moved over.**
   - Input: at 1280 by 800, in the first draft, choose "Queues" and "Paint widths" at 4 m. Press on Harbor Road between Cooper Street and College Avenue, and move 12 pixels east. Without letting go, reach College Avenue's row by Shift+Tab and press Enter. Move one more pixel, and let go.
   - Right: one block is painted, and the average delay is 16:11. README.md says "The map and the timeline hold still while they're dragged on".
   - Seen: the map zooms, and a block of Union Avenue, three blocks to the north, is painted 4 m too. The delay is 17:25, and that plan is kept.
   - The map's own keys do it too. Zoomed in one step, a stroke of 11 pixels there, with three presses of the right arrow in it, narrows three blocks and Harbor Bridge (17:59). "+" also paints a stray block. The wheel moves the map as well, though it painted nothing extra in my tries.

3. **On a phone, scrolling the page from the chart sends the race to another time.**
   - Input: with a touch screen, 360 by 740, pause at 8:31. Put a finger on the chart, four fifths of the way across, and swipe straight up to reach the sidebar.
   - Right: the page scrolls, and the race stays at 8:31. README.md has a click go to a time, and the same swipe from "Gun" or "Runners" changes nothing. The chart is where a thumb lands, since the map above it doesn't scroll the page.
   - Seen: the page scrolls, and the race runs on to 10:24. The moment that was being watched is gone, and Undo doesn't cover it.

### For the owner to decide

- **"Usual route" can be refused for both races at once,** and each tab then says to change the other race first. From the first draft, make the ticket's short pull. Pull the long race from High Street two blocks up College Avenue, and from Orchard Road at Exchange Street to High Street at Festival Avenue. Pull the short race from Glovers Row at Theater Street to Observatory Way at Summer Road. After a reload, only pulling by hand or a preset gets out of that. Of 100 plans made by 25 random pulls, 46 refused one race and another 12 refused both. The ticket has no refusal.
- **A queue isn't first come, first served,** as README.md says. With the long race's second street at 4 m, someone stood still for over 52 minutes, and on a tangled plan for 55. A followed runner's delay can then be far from what their neighbors lose. In the first draft the longest is under 3 minutes.
- **Runners pass freely inside a full stretch,** as README.md says, where SPEC.md has them "overtake only where there's room".
- **Only one plan is kept.** A preset replaces it without asking, and after a reload it can't be got back.
- **No rule says which street a junction belongs to when its widest streets tie,** as College Avenue and High Street do where the races merge. That decides which one is named as a bottleneck.
- **P doesn't pause while the "Plan" list has the focus,** as it has just after a preset is chosen.

## 2027-01-09, at 1a3dc0e

A second look, where the review above didn't go, again in Chromium on a software GPU. I tried the bottlenecks' marks in every preset with the card and the brush, every one-block pull of the usual routes, splitting and joining to the limits, the undo keys from the plan list, a slider and the switch, drags that leave the map or their start line, a runner followed past the finish and through changes, and windows from 320 to 1280 wide, some with emulated touch and some with no room for the map. A whole morning at 120× took no more memory as it went. I found no wrong forecast, lost plan or panic. The code hasn't changed, so the three bugs above stand, and I didn't try them again.

### Bugs

1. **The brush, put on Abbey Lane's mark, paints Chapel Street.**
   - Input: at 1280 by 800, in the first draft, choose "Paint widths" at 24 m. Click Abbey Lane's row, and then click the middle of the mark that's named "Abbey Lane".
   - Right: Abbey Lane goes from 8 to 24 m, and the average delay is 5:31, as it is after a click a little further up that block. README.md has the mark on the bottleneck's most charged stretch, and says that it never takes a press. The same click on Old Bridge's mark, or Glovers Row's, widens that street.
   - Seen: Chapel Street goes from 12 to 24 m, and Abbey Lane stays at 8. The delay rises to 5:42, and that plan is kept. Abbey Lane is still listed, and more clicks on its mark change nothing, so widening it seems not to help. With the pointer on the mark, the card also reads "Chapel Street, 12 m wide".
   - It happens in all four presets, and without zooming. It happens by touch at 360 by 740 too, where there's no card to give it away.

2. **A slip of four pixels along the short course cuts a kilometer out of it.**
   - Input: at 1280 by 800, in the first draft and not zoomed, press on the short course at (953, 320). That's on Abbey Lane, a little north of halfway from Market Road to Meadow Street. Move 4 pixels down the lane, and let go.
   - Right: the route stays, since the pointer never left the course, and wasn't pulled "onto other streets". Every other pull of a usual route to its own next or previous junction changes nothing. At 3 pixels, this press is a tap that follows a runner.
   - Seen: nine junctions go, from Castle Street to Festival Avenue, and the race runs straight along Meadow Street to the finish. It's 4.0 km and not 5.0, the delay is 4:01, and that plan is kept. Undo takes it back.

3. **At some widths the map jumps by itself while the race plays, even under a drag.**
   - Input: at 920 by 700, play the first draft from 8:27. Choose "Paint widths", press on Harbor Road, and hold still until 8:33.
   - Right: nothing moves. README.md says "The map and the timeline hold still while they're dragged on".
   - Seen: as the counts of runners grow, they drop to a line of their own. The map gets 24 pixels shorter, and its streets move 12 pixels up under the pointer, which is half a block. Unlike bug 2 of the review above, it takes no key or wheel. At 900 wide the jump comes at 8:07. With a touch screen at 960 by 600, the map shakes up and down, 11 times by 9:10 and at least seven of them in 8:19. It was steady at 880, 960, 1000 and 1024 with a mouse, and on upright phones from 360 to 390 wide.

4. **"Split in two" can choose another wave, so the next edit goes to the wrong one.**
   - Input: in the first draft, choose the long race's wave E, and then the preset "Everyone at once", which shows wave A as chosen. Press "Split in two" twice.
   - Right: A stays chosen, and the waves have 8,000, 8,000 and 16,000 runners. That's what the same presses give, from a page that looks the same, if A was chosen before the preset.
   - Seen: the choice jumps to B and then to C, and the waves have 16,000, 8,000 and 8,000. Choosing E, joining it and splitting D jumps to E in the same way.

5. **The stretch card stays on a street that's no longer under the pointer.**
   - Input: click Old Bridge's row, and rest the pointer on its mark. With the focus on the map, press the down arrow three times.
   - Right: the card goes, as it does once the pointer moves by a pixel.
   - Seen: the bridge is 178 pixels away, and the card still reads "Old Bridge, 14 m wide".

### For the owner to decide

- **A followed runner's card covers the brush's width** in a window from 861 to about 990 wide, and on a large phone held sideways (932 by 430). At 900 it hides the "24 m" and the slider's thumb. Closing the card stops following them.
- **A pull of one block can take much more than it adds.** Pulling the short race from Castle Street at Market Road one block west makes it 620 m shorter. Nothing holds a race near its distance, and a shorter course can pass for a better plan.
- **A plan with an earlier last finish moves the clock back, and Undo doesn't return it.** Paused at 10:27 in "Well spaced", choosing "Everyone at once" goes to 10:14, and Undo stays there.
- **At 320 wide, the page is a little wider than the screen,** and the zoom buttons cover a followed runner's time.
