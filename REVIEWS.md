# Reviews

## 2027-01-08, at 5317b1d

Places are (column, row), on river 2870. "Course A" is made by tapping (30, 76), (50, 92), (60, 101), (70, 106), (90, 107), (130, 90), (190, 51) and (226, 50).

### What was tried

All of it was on the built page, in Chromium.
- Twelve random seasons on six rivers, half by mouse and half by finger, with the switch on and off. Outcomes, the check's lengths and least depths, the log and its sum all matched a separate model that was given the true beds. After each of the 72 voyages, at four sizes of window, the sign was whole and shared no pixel with a figure.
- The ticket's case 7, the log at nine sizes from 320 to 1280 pixels wide, and a season with 2,160 soundings.
- Double clicks and taps, letting go off the map, opening the guide in mid-drag, odd links, reloads and Back.
- Two tabs that row at once, declining and agreeing to forget a season, playing on in a forgotten one, full storage and a save that's cut short.

No fault was found in the spec's three rules, or in the log's new columns.

### Bugs, worst first

**1. A second tab erases the first tab's saved course, even with a key that has nothing to do.**
- Input: open the river in two tabs. Draw course A in the first. In the second, go to "2. Steer", where Undo is disabled, and press Ctrl+Z. Close it, and reload the first.
- Right answer: course A, of 1,208 yards. README.md says that the course that you're drawing is saved, and that each tab has its own. Nothing was drawn or undone in the second tab.
- What it did: the course was gone, with no notice, and Undo doesn't outlast a reload. If the second tab taps (70, 80) instead, the first reloads with that tab's 260 yards in place of its own course.

**2. A finished course can't be changed by dragging its end.**
- Input: draw course A. Press the dot at its end, (226, 50), drag through (220, 45) to (210, 35), and let go.
- Right answer: the course is redrawn, as it is by the same drag from (225, 50). The page and README.md both say "To change the course, drag from any point on it", and the dot is the only handle that's drawn on it.
- What it did: nothing, with no notice. It's the same by finger, and for a drag along the buoys to (226, 35).

**3. With no course drawn, the strip's draft line is a smear that runs out of its panel.**
- Input: open a fresh river at 1280 by 800, and press "2. Steer".
- Right answer: a dashed red line inside the strip, as its key shows, and as there is once a course is drawn.
- What it did: it drew a blurred red streak from the map's frame, through both sides of the panel, to the window's edge. `tab.screenshot` shows it. With Chromium's GPU drawing on, the line can hardly be seen at all.

### For the owner to decide

These follow the rules as they're written, but could hurt a player.

1. **Should a step be clear over a sounding of this trip that's too shallow?** Row from (110, 66) to (110, 111), so that (110, 86) reads "4.9 ft, sounded on trip 1." Tap course A with (104, 94), (110, 88) and (116, 94) added after (90, 107), and choose 80 bales. Her hull passes over that sounding, but the check gives 0 yards of shoal and "Least charted depth: 5 ft", and doesn't mark the load. She grounds there. The check goes by the guess for that cell, which is a mean with the deeper soundings nearby.
2. **Should the page say when it can't save, or can't read a save?** With the storage full, I sailed trip 2 and began trip 3 with 80 bales landed. A reload went back to trip 2 and 40 bales. With the saved text cut short, a season on trip 6 opened on trip 1. Neither brought a notice.
3. **Should a tap ever spend line?** The 10 pixels that a tap may slip only apply once the course is finished. Before that, at 390 by 800, a finger that slips 6 pixels at (58, 80) spends a launch and 15 yards. On a desktop, after a row from (58, 62) to (58, 107), a click on the figure at (58, 102) that moves one pixel spends 25 yards. Neither can be undone, and on a phone a tap is the only way to read the chart.
4. **Should each river keep its own load?** Draw course A and choose 40 bales. Choose 200 on river 7 in another tab, and reload the first. It has course A and 200 bales, ready to cast off.
5. **Should "Drag from here" be kept clear, as a voyage's sign is?** Row from (30, 70) to (30, 95), and press "2. Steer". A figure covers most of the word "from".
