# Sound the River First

This is a browser game about piloting a paddle steamer down a muddy river. The brown water hides sandbars, and you have six trips to land as much cotton as you can. Before each trip you may measure a little of the river, and then you must commit to a course.

## Starting it

The game is written in Stet, whose pages are experimental, and it has only been tried in Chromium. With Stet and Node 22.15 or later, run `stet run --watch` in this folder, and open http://127.0.0.1:8080.

You can play with a mouse, a finger or the keyboard, and `?` opens the guide.

## Playing a trip

1. **Sound the river.** Drag across the water to send out the rowboat. Each depth that it measures is a sounding, and is written on the chart. The colors around it are guesses.
2. **Steer.** Press "Plot the course", and drag from the steamer to the buoys. The page checks your course against the chart as you draw.
3. **Choose a load, and cast off.** More bales need more water, and if she runs aground they're all lost.
4. **Go again.** The bars creep downstream, and your old soundings fade. After the sixth trip comes the review, where the river shows its true bed.

### An example on the Little Sassafras

Open http://127.0.0.1:8080/?river=2870 in a wide window, before you've played on that river. The example uses the keys because they're exact, so keep the mouse off the map. **Hold Shift for every arrow.**

1. Press Tab five times to reach the map. Press Right four times, Up once and Space. Then press Down four times and Space. The rowboat crosses the river, and leaves you 700 yards of line. It finds a red bar with 2 feet of water straight ahead of the steamer, and 12.8 feet where it stops.
2. Click "Plot the course", and press Shift+Tab twice to get back to the map. Press Space, and the course goes south of the bar to that deep water.
3. Press Right three times and Space. Press Right ten times, Up five times and Space. Press Right four times and Space, and the course reaches the buoys. The check calls 99 yards clear and 1,091 unsure, since you've sounded so little.
4. Choose 80 bales, and click "Cast off". She's lucky, and "80 bales are landed at Port Amity."

## What is proved, and what is only tested

A rule that's proved holds for every river and every move. One that's only tested has been tried on some. `stet prove` checks the proofs, and `stet test` runs the tests, which need Chromium.

The proofs stop where the page begins. So it's only tested that the page gives each rule the right facts, shows its latest answer truly, and never crashes. No test hears the sounds.

**The chart's guesses use only your soundings, each stamped with its trip.**
- It's proved that soundings come only from rowing, that rowing keeps to its rules, and that each sounding is the true depth at its place on its trip. No move changes a bed, an old sounding or a past voyage.
- It's proved that the chart uses only the soundings up to the trip that's shown, and all of those once the rowboat has stopped. Each guess is a weighted mean of those in reach, and a sounding's trust never grows with distance or age. The sounding that's chosen for the leadsman to call is one of this trip's.
- The compiler checks that the page can't make up a sounding, or move one.

**The steamer grounds only where the true depth under her hull is too little.**
- It's proved that she stops at the first step where that trip's bed is too shallow under her hull, and otherwise arrives. Her course skips no cell from the berth to the port, and is drawn no further than the buoys.
- It's proved that once she has cast off, her course and load can't change until the next trip.
- It's only tested that she sails with the course and load that you chose, which cell she strikes, that the ribbon touches every cell that can ground her, and that the tally is right.

**Every river keeps a passable channel.**
- It's proved that on every trip the channel is as deep and as wide as the rules below say, and that every load is safe on any course within 10 yards north or south of its middle. A pencil that's dragged down that middle, a column at a time, draws such a course, and no limit on drawing stops it.
- Shaky drags, and legs that are marked by the keys, are only tested.

**The true bed stays hidden until the end.**
- It's proved that the map, the strip and the log are given true depths only in the review of a finished season, and from the right trip's bed. Nothing that's done during a trip opens the review.
- The compiler checks that the code which draws the page can't peek. The few files that may, which package.stet lists, are trusted not to hand a depth on.
- It's only tested that the review waits until her last voyage has been seen.

**The bars creep downstream.** It's proved that the sand's pattern slides by the same distance after each trip. How far the bars and the channel's bends then move is only tested.

**Allowing for the creep changes only the chart.** It's proved that each sounding is charted in the right place or rightly left out, with its own depth and stamp, and that none that's recorded is moved. The compiler checks that the rules which are told of the switch can only read the season and the course. It's only tested that the switch is remembered, and leaves the saved moves, course and load alone.

**No step is called clear unless the chart has a good or fair guess of enough water under her whole hull.**
- It's proved that the check is given the right course and only the chart's guesses, even while the true bed is on show. Its verdict on each step, its least depth and that depth's place, and the loads that have a shoal all keep to the rules below. Its three lengths add up to the course's.
- It's only tested that each step's yards go to the right length, that the barred and dotted stretches follow the steps, and that she casts off with no question.

**The log agrees with the river.** It's proved that "Least water" and "Could carry" are right for each voyage, and agree with how it really ended. The compiler checks that working them out changes nothing. The dashes, the sum and the table's fit are only tested.

**A saved move is never taken back, and no unfinished season is forgotten without your yes.**
- It's proved that the list of saved seasons takes a move exactly when it follows on from that river's moves and there's room. Otherwise the list is unchanged. It loses a move only when one season makes way for a ninth, and the best tally never falls.
- It's proved that, unasked, the list forgets only its first season that the game counts as finished. It forgets an unfinished one only when told to, and only as the question named it. The page gives a season up only after a yes about that season.
- It's proved that a saved course is found again, until that river's course is next saved or forgotten.
- It's only tested that the list is in order of last move, that the page names the same season to it as to you, that saying no costs nothing, and that no stray click, key or stroke answers the question. So is all use of the browser's storage, and following other tabs.

**Figures and a voyage's sign can be read.** It's proved that a figure is left out only if it's judged too close to a written one or to the sign, that none too close is written, and that each place that's tried for the sign is wholly on the map. Judging "too close", choosing the sign's place and the phone's layout are only tested.

**The rules for taps, drags, pinches, keys, notices and scrolling are only tested,** with emulated fingers, and in windows from 568 by 264 to 1280 by 800.

## The rules

### The river and the steamer

- There are 9,999 rivers, and the address names the one that's being played. If it comes with a `?river=` that names none, a notice says so, and names the one that was opened.
- The map is a grid of cells, each 5 yards across. Its columns are counted downstream, and its rows from north to south.
- The channel is at least 10 feet deep, and at least 55 yards from north to south. A light load often finds other ways through.
- The bars creep 30 yards a trip. The banks stay put, and the channel can only turn so fast, so its bends move from 0 to 55 yards a trip, and 27 on average.
- Loads of 40, 80, 130 and 200 bales need 3, 5, 7 and 9 feet, and exactly that much is enough.
- Only her round forward part, five cells across, can ground her. So her stern may swing across a bar as she sails on.
- A voyage is settled as she casts off. So a reload or a second tab doesn't wait to see it, even the last one.

### Sounding and the chart

- Each trip gives you 900 yards of line and four launches. The rowboat keeps to the water, and sounds every fifth cell. Carrying on from where it lies takes no launch, and rowing never ends a trip.
- A guess is a weighted mean of the soundings near it, so even where one was taken, the guess can differ from it. Water that's 90 yards or more from every sounding has no guess, and water that's nearer to one of this trip's always has one.
- A guess is trusted as far as its best sounding. That trust fades with distance, and with each trip until it's gone. A sounding gives a fair guess for only two trips after its own.
- A grounding is no measurement, and changes no guess. Its cross has no stamp, never fades, and isn't carried.
- Figures are written over the course and the boats, and only the leadsman's call and the keys' pencil pass over one. Of two that would touch, the newer is written. A phone's figures are larger, so it shows every other one in a row across the river. The rest still count, and a tap reads them.
- A voyage's sign, which says "Aground!" or the bales landed, moves aside for the figures, the crosses and the steamer. If there's no clear place near her, it goes where it covers least, and the figures there aren't written until it's gone.

### Touching the map

A tap is a press, by finger or mouse, that never gets more than 10 pixels from where it went down. Any other press is a drag, and draws from where it went down.
- While you sound, a tap only reads the chart. It brings no notice, except for a hint to drag while the season has no sounding and the course is unfinished.
- While you steer, a tap adds a leg to an unfinished course, or cuts it back if the tap is on it. Once the course is finished, a tap only reads the chart, and a drag from any point on it redraws it. A drag from its end, on either side of the buoys, redraws it from the step before the end.
- If a second finger lands on the map while the first could still be a tap, that's a pinch. Nothing is drawn or spent until every finger has lifted, and nothing zooms. A finger that lands after a drag has begun is ignored.
- A drag that's refused says why. A notice that comes again takes the place of its old copy.
- The arrow keys move two cells at a time, which is enough for the channel, or ten with Shift. A mouse can steer five yards finer.

### Allowing for the creep

The switch "Allow for the creep" starts off. It works at every step and in the review, and is remembered across reloads, rivers and tabs.
- While it's on, each sounding is charted six columns downstream for every trip between its stamp and the trip that's shown. One that would land off the map or ashore is left out for that trip.
- It keeps its offset in rows from the river's middle. A column's middle is halfway between its first and last rows of water, rounded down.
- It keeps its depth and its stamp, and fades as any other does. The colors, figures and readings follow it. Its figure is blue and underlined, and its reading says how far it was carried.

### Checking the course

While you steer, the page checks the course so far against the chart as it's shown, even in the middle of a drag. Each step of 5 or 7 yards is judged by the cells under her hull where that step ends. Only good and fair guesses count, and land counts as 0 feet.
- A step is **shoal** if any counted depth is less than the load needs. It's **clear** if every cell counts and none is too shallow, and otherwise it's **unsure**. So water that's known only from old soundings is unsure, however shallow its figures.
- The check gives the yards of each kind and the least counted depth, and marks each load that would have a shoal step. "Show me" rings the end of the first step with the least depth, until that depth, its place or the trip changes.
- A strip draws each step's least counted depth against what the load needs. On the strip and on the course's ribbon, shoal stretches are barred and unsure ones are dotted.
- The check is only advice, since a guess can be wrong. Casting off is never refused or questioned for it.
- It stays on show through her voyage. In the review it covers the shown trip's course and load, by that trip's chart. While the true bed is on show, the strip adds the true depths under her hull along the whole course, and gives their least.

### Watching her run, and the log

- Casting off brings the whole map into view, wherever it fits. After that only you scroll the page, until the next trip or the review is begun. Once she has stopped, Enter goes on, even if its button is off the screen.
- Each voyage that has ended has a line in the log, with its outcome and the bales that were loaded and landed.
- **Least water** is the least true depth under her hull along the whole course, on that trip's bed, even past a grounding.
- **Could carry** is the bales of the heaviest load that would have arrived by that course on that trip, or 0 if none would. A sentence under the log adds these up.
- Until the review, those two columns have dashes, and the sentence is left out. In the review every line has its figures, whichever trip is shown and however the switches are set.

### Saving

The browser keeps the seasons of eight rivers, with your load and the course that you're drawing. Undo doesn't outlast a reload. There's no list of saved rivers, so the way back to one is its number. If the storage is full or blocked, a notice says so, and play goes on unsaved.

Tabs on one river share its season, and each draws its own course. If a tab has missed another's move, its own next move is refused, and it catches up and says so.

A ninth river needs room only at its first move, which is sending out the rowboat or casting off. Until then its course is kept however many there are, and takes about 3.5 KB of the browser's 5 MB.
- Of the finished seasons, the one whose last move is oldest makes way, with no question. A season is finished once its sixth voyage has cast off.
- If all eight are unfinished, the page asks whether to forget the one whose last move is oldest, and names its river and trip. Declining, or closing the question, drops nothing and spends nothing.
- Agreeing covers only that season as it was named. If another tab has played on it meanwhile, room is sought afresh.
- A river that's forgotten loses its course too, and opens fresh. The best tally stays.
- A tab that's still open on a forgotten river goes on showing it. Its next move saves that season again, and needs room as a ninth river's does.

## Known limits

These are left as they are.
- A river has only one saved course. So a second tab on that river replaces it by drawing, or erases it by Ctrl+Z with nothing to undo, and the first tab loses its course at its next reload.
- All rivers share one saved load. If you choose 200 bales on one river, a tab on another has 200 after a reload.
- The check goes by the guesses, each of which is a mean of the soundings near it. So a step can be clear for 5 feet though her hull passes over a fresh sounding of 4.9.
- If two tabs save within a few milliseconds, one save may be lost.
- If the saved seasons are damaged, every river opens fresh, with no notice.
- The notice of a failed save covers a phone's loads and "Cast off", and comes back at the next save. Its "Dismiss" is white on cream, and hard to read.
- If the browser restarts its graphics, the map is blank but for the boats. A reload brings it back.
- Until a course is drawn, the strip's dashed line for her draft is a red smear that runs out of its panel.
- A figure near the berth can cover the words "Drag from here".
- While you steer, one arrow key and then Space adds no leg, and says nothing. The shortest straight leg takes two presses.
- If the guide is open as she stops, Enter doesn't go on after it's closed. The button still does.
- On a phone that's held sideways, the header can take most of the first screen.
- In the system's high contrast mode, the key under the map loses its colors, and the strip loses its patterns.

## The code

The code is in site/src, and `stet release` writes the finished site to site/dist.
- rules/ has the rules and their claims, with no vars or views. A spec function or a test's plain model is kept apart from the code that it checks, however alike they look.
- career.stet keeps the season and saves it. game.stet runs the steps of a trip, and is the only file that may ask rules/pilot.stet what can be shown.
- press.stet has every state of a press on the map. pencil.stet tells it what the pointer and the keys do, and strokes.stet shapes its line.
- plotting.stet changes the course and undoes that, findings.stet keeps the check's results, and boats.stet moves the boats.
- paint/ draws on the canvases. There, orientation.stet knows which way the map is turned, and footprint.stet keeps labels on it.
- The page's tests are sorted by subject, and share the steps in playing.tests. The example above is in app.tests.

Only your moves are saved, and they're replayed through the rules. So a change to how rivers are made would change the seasons that people have saved, and a test in rules/logbook.tests pins three beds to catch that.

The page uses Stet's look, icons, data table, undo, tabs, dialog, toasts, tooltips and shortcuts. It leaves out extra/zoomable, which pans on a drag, since here a drag draws. The strip is plain SVG, as there's no part for charts.
