# Reviews

## 2027-01-08, at 5317b1d

Places are (column, row), on river 2870. "Course A" is made by tapping (30, 76), (50, 92), (60, 101), (70, 106), (90, 107), (130, 90), (190, 51) and (226, 50).

### What was tried

All of it was on the built page, in Chromium.
- Twelve random seasons on six rivers, half by mouse and half by finger, with the switch on and off. Outcomes, the check's lengths and least depths, the log and its sum all matched a separate model that was given the true beds. After each of the 72 voyages, at four sizes of window, the sign was whole and shared no pixel with a figure.
- The ticket's case 7, the log at nine sizes from 320 to 1280 pixels wide, and a season with 2,160 soundings.
- Double clicks and taps, letting go off the map, opening the guide in mid-drag, odd links, reloads and Back.
- Two tabs that row at once, declining and agreeing to forget a season, playing on in a forgotten one, full storage and a save that's cut short.

No fault was found in the spec's three rules, or in the log's new columns.

### Bugs, worst first

**1. A second tab erases the first tab's saved course, even with a key that has nothing to do.**
- Input: open the river in two tabs. Draw course A in the first. In the second, go to "2. Steer", where Undo is disabled, and press Ctrl+Z. Close it, and reload the first.
- Right answer: course A, of 1,208 yards. README.md says that the course that you're drawing is saved, and that each tab has its own. Nothing was drawn or undone in the second tab.
- What it did: the course was gone, with no notice, and Undo doesn't outlast a reload. If the second tab taps (70, 80) instead, the first reloads with that tab's 260 yards in place of its own course.

**2. A finished course can't be changed by dragging its end.**
- Input: draw course A. Press the dot at its end, (226, 50), drag through (220, 45) to (210, 35), and let go.
- Right answer: the course is redrawn, as it is by the same drag from (225, 50). The page and README.md both say "To change the course, drag from any point on it", and the dot is the only handle that's drawn on it.
- What it did: nothing, with no notice. It's the same by finger, and for a drag along the buoys to (226, 35).

**3. With no course drawn, the strip's draft line is a smear that runs out of its panel.**
- Input: open a fresh river at 1280 by 800, and press "2. Steer".
- Right answer: a dashed red line inside the strip, as its key shows, and as there is once a course is drawn.
- What it did: it drew a blurred red streak from the map's frame, through both sides of the panel, to the window's edge. `tab.screenshot` shows it. With Chromium's GPU drawing on, the line can hardly be seen at all.

### For the owner to decide

These follow the rules as they're written, but could hurt a player.

1. **Should a step be clear over a sounding of this trip that's too shallow?** Row from (110, 66) to (110, 111), so that (110, 86) reads "4.9 ft, sounded on trip 1." Tap course A with (104, 94), (110, 88) and (116, 94) added after (90, 107), and choose 80 bales. Her hull passes over that sounding, but the check gives 0 yards of shoal and "Least charted depth: 5 ft", and doesn't mark the load. She grounds there. The check goes by the guess for that cell, which is a mean with the deeper soundings nearby.
2. **Should the page say when it can't save, or can't read a save?** With the storage full, I sailed trip 2 and began trip 3 with 80 bales landed. A reload went back to trip 2 and 40 bales. With the saved text cut short, a season on trip 6 opened on trip 1. Neither brought a notice.
3. **Should a tap ever spend line?** The 10 pixels that a tap may slip only apply once the course is finished. Before that, at 390 by 800, a finger that slips 6 pixels at (58, 80) spends a launch and 15 yards. On a desktop, after a row from (58, 62) to (58, 107), a click on the figure at (58, 102) that moves one pixel spends 25 yards. Neither can be undone, and on a phone a tap is the only way to read the chart.
4. **Should each river keep its own load?** Draw course A and choose 40 bales. Choose 200 on river 7 in another tab, and reload the first. It has course A and 200 bales, ready to cast off.
5. **Should "Drag from here" be kept clear, as a voyage's sign is?** Row from (30, 70) to (30, 95), and press "2. Steer". A figure covers most of the word "from".

## 2027-01-08, at 22a723c

This looked where the review above didn't. The code is the same, and places and course A are as above.

### What was tried

It was on the release build, in Chromium. Phones and fingers were emulated.
- A whole season down the channel with 200 bales on each of rivers 1, 983, 6979 and 9999: by mouse, by finger, and by keys on the wide map and on the turned one. Each landed 1,200 bales.
- About 2,400 random actions that mixed keys, half-made drags, buttons and resizing. Nothing crashed, no saved move changed, and all 26 voyages had the course and load that were chosen. At each of 45 reloads, the chart's pixels, the check and the log came back the same.
- All 9,999 rivers, by `stet eval`. The water that the rules count lies within the painted shores, and the bends move 0 to 55 yards a trip, as README.md says.
- Short phones, phones held sideways, tablets, turning a phone in mid-drag, a pinch, dark mode and high contrast.
- The order of focus, shortcuts behind the guide, blocked and full storage, a restart of the browser's graphics, and memory over 90 idle seconds.

No fault was found in the spec's three rules. None of the bugs below loses a move or changes an outcome.

### Bugs, worst first

**1. On a phone that's held sideways, the voyage runs off the screen, and the page scrolls away from its end.**
- Input: at 844 by 390, draw course A, scroll down to "Cast off" and press it. On a second try, scroll back up to the map while she's under way.
- Right answer: she can be seen. SPEC.md says that the player "draws the steamer's course and watches it run", and "Show me" brings the map into view at this size.
- What it did: the whole map stayed above the screen for the whole voyage. On the second try, the page jumped about 400 pixels down as she stopped, so that the map and her sign were out of view again. It's the same at 740 by 360. In a desktop window of 900 by 600, the jump hides three fifths of the map.

**2. On a phone, tapping to read the chart covers the reading with notices.**
- Input: at 390 by 800, row from (58, 62) to (58, 107). Then tap the figures at (58, 107), (58, 97) and (58, 87), a second apart.
- Right answer: each reading can be read. A phone leaves out every other figure, and README.md says that "a tap reads them".
- What it did: each tap added another "Press and drag to draw the rowboat’s path.", for about five seconds. The third overlaps the reading's foot, and the pile hides the key and both tabs. At 390 by 664 the second covers the reading, and the third covers the buoys. At 360 by 640 the very first tap covers its own reading.

**3. The map goes blank when the browser restarts its graphics.**
- Input: with Chromium's GPU drawing on, row from (58, 62) to (58, 107). Then send DevTools' `Browser.crashGpuProcess`, which stands in for a reset of the graphics driver. Each canvas gets `contextlost`, and then `contextrestored`.
- Right answer: the river and the chart come back, as the boats do.
- What it did: 30 seconds later, the two boats still lay on bare paper, with no banks, buoys, colors or figures. Another row spent line and brought the chart back, but not the banks or the water. A reload restores it all, and so does a change in the map's width.

**4. The notice of a failed save covers a phone's controls, and its button can hardly be read.**
- Input: fill the site's storage. At 390 by 800, row from (58, 62) to (58, 107). Dismiss the notice, press "Plot the course" and draw course A.
- Right answer: the notice's button can be read, and play goes on, as README.md says that it does.
- What it did: "Your changes couldn't be saved on this device." lay over the whole bottom bar, with the loads and "Cast off" under it. It doesn't time out, and it was back once the course was drawn. Its "Dismiss" is white on cream, on a desktop too.

### A correction

README.md, and question 2 above, say that full storage brings no notice. It does bring one, which is bug 4's, and so does blocked storage. They're right that a damaged logbook brings none. README.md still needs that sentence mended.

### For the owner to decide

1. **Should a pinch spend line?** At 390 by 800, put two fingers on (100, 90) and (110, 100) and spread them, as if to enlarge the figures. Nothing zooms. The first finger's path is rowed, which cost me a launch and 167 yards, and can't be undone.
2. **Should one arrow key and Space add a leg?** With the course ending at (50, 75), press Right and then Space. Nothing is drawn or said, though the guide says "Space marks a point". The shortest straight leg takes two presses, or four cells, where README.md says that the keys move two at a time.
3. **Should the title take less room on a phone that's held sideways?** At 844 by 340 it has one word to a line, and the header takes 231 pixels. The first screen shows little but the north bank, and no instruction.
4. **Should the page support high contrast?** With dark forced colors, the key loses its colors, the strip loses its shoal and unsure patterns, and its charted line is nearly black on black. The map is unharmed.
