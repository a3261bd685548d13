# Sound the River First

A game for the browser. Brown water hides a river's sandbars, and you have six trips to get cotton past them in a paddle steamer.

1. **Sound.** Drag on the water to send out the rowboat. Each trip gives you 900 yards of line and four launches. The chart fills in around what it measures.
2. **Steer.** Draw a course to the buoys, see what the check says of it, choose a load, and cast off. More bales need more water, and if she grounds they're all lost.
3. **Go again.** The bars creep downstream, and your old soundings fade. After the last trip, the river shows its true bed under each course that you steered, and the log says how close each one was.

It works with a mouse, a finger or the keyboard, and `?` opens the guide. There are 9,999 rivers, and `?river=2870` in the address opens one. The address always names the river that's being played. If it comes with a `?river=` that names no river, a notice says so, and names the one that was opened.

It's written in Stet, whose pages are experimental. It has only been tried in Chromium.

    stet run --watch    # serves it, and needs Node 22.15 or later
    stet test           # the page tests need Chromium
    stet prove
    stet release        # writes the site to site/dist

## Touching the map

A tap is a press, by finger or mouse, that never gets more than 10 pixels from where it went down. Any other press is a drag, and draws from where it went down.
- While sounding, a tap only reads the chart. It brings no notice, except for a hint to drag while the season has no sounding and the course is unfinished.
- While steering, a tap adds a leg to an unfinished course. Once the course is finished, a tap only reads the chart. To change the course, drag from any point on it. A drag from its end, on either side of the buoys, redraws it from the step before the end.
- If a second finger lands on the map while the first could still be a tap, that's a pinch. Nothing is drawn or spent until every finger has lifted, and nothing zooms. A finger that lands after a drag has begun is ignored.
- A drag that's refused says why. No notice shows twice at once: one that comes again takes the old one's place.

## Watching her run

Casting off brings the whole map into view, wherever it fits. After that only the player scrolls the page, until the next trip or the review is begun. Once she has stopped, Enter goes on, even if its button is off the screen.

## Saving

Eight rivers are saved in the browser, and so are the course that you're drawing and your load. Undo doesn't outlast a reload. Tabs on one river share its season, and each has its own course. If a tab has missed another's move, its own next move is refused, and it catches up and says so.

Opening a ninth river, or drawing a course on it, drops nothing. It needs room at its first move, which is sending out the rowboat or casting off.
- Of the finished seasons, the one whose last move is oldest makes way, with no question. A season is finished once its sixth voyage has cast off.
- If all eight are unfinished, the page asks whether to forget the one whose last move is oldest, and names its river and trip. Declining, or closing the question, drops nothing and spends nothing.
- Agreeing covers only that season as it was named. If another tab has played on it meanwhile, room is sought afresh. So it stays, unless that play finished it and it's now the oldest finished season.
- A river keeps its drawn course until it's forgotten, and then opens fresh. The best tally stays.
- A tab that's still open on a forgotten river goes on showing it. Its next move saves that season again, and needs room as a ninth river's does.

## Allowing for the creep

The switch "Allow for the creep" starts off. It works at every step and in the review, and is remembered across reloads, rivers and tabs.
- While it's on, each sounding is charted six columns, or 30 yards, downstream for every trip between its stamp and the trip that's shown.
- It keeps its offset in rows from the river's middle. A column's middle is halfway between its first and last rows of water, rounded down.
- One that would land off the map or ashore is left out for that trip.
- It keeps its depth and its stamp, and fades as any other does. The colors, figures and readings follow it. Its figure is blue and underlined, and its reading says how far it was carried.

## Checking the course

While you steer, the page checks the course so far against the chart as it's shown, even in the middle of a drag. Each step of 5 or 7 yards is judged by the cells under her hull where that step ends. Only good and fair guesses count, and land counts as 0 feet. A step is:
- **shoal** if any counted depth is less than the load needs;
- **clear** if every cell counts, and none is too shallow;
- **unsure** otherwise.

A sounding gives a fair guess for only two trips after its own, whether or not it's carried. So water that's known only from older ones is unsure, however shallow its figures.

The check gives the yards of each kind and the least counted depth, and marks each load that would have a shoal step. "Show me" rings the end of the first step with the least depth, until that depth, its place or the trip changes. A strip draws each step's least counted depth against the load's draft. On the strip and on the ribbon, shoal stretches are barred and unsure ones are dotted.

**Clear is no promise.** The check knows only what the chart knows, and a guess can be wrong. It's only advice, so casting off is never refused or questioned for it.

It stays on show through her voyage. In the review it covers the shown trip's course and load, by that trip's chart. While the true bed is on show, the strip adds the true depths under her hull, and gives their least. Those run the whole course, even past a grounding.

## The log

Each voyage that has ended has a line, with its outcome and the bales that were loaded and landed. Two more columns say how close it was:
- **Least water** is the least true depth under her hull along the whole course, on that trip's bed, even past a grounding.
- **Could carry** is the bales of the heaviest load that would have arrived by that course on that trip, or 0 if none would. Exactly as much water as a load needs is enough.

A sentence under the log adds up the second: "These courses could have landed 410 bales."

Both columns come from the true bed, which stays hidden until the end. So until the review every line has dashes there, and the sentence is left out. In the review every line has its figures, whichever trip is shown and however the two switches are set. They aren't saved, so a season that was saved before the log had them gets them too.

## Smaller rules and limits

- Only her round forward part grounds her, so her stern can be seen to swing across a bar as she sails on.
- "One passable channel" means at least one. A light load often finds other ways.
- A grounding is no measurement, and changes no guess. Its cross has no trip stamp, never fades, and isn't carried.
- The bars creep 30 yards a trip, and the channel's bends may move unevenly. The beds that rivers are given don't change, since saved seasons are replayed on them.
- Figures are written over the course and the boats, and only the leadsman's call and the keys' pencil pass over one. Of two that would touch, the newer is written. A small map has larger figures, so a phone shows every other one in a row across the river. The rest still count, and a tap reads them.
- A voyage's sign, "Aground!" or the bales landed, moves aside for the figures, the crosses and the steamer. If there's no clear place near her, it goes where it covers least, and the figures there aren't written until it's gone.
- The keys move two cells at a time, which is enough for the channel. A mouse can steer five yards finer.
- There's no list of saved rivers. The way back to one is its number.
- A course on a river with no move yet is kept however many there are. Each takes about 3.5 KB of the browser's 5 MB.

These faults are known, and left as they are.
- A river has only one saved course. So a second tab on that river replaces it by drawing, or erases it by Ctrl+Z with nothing to undo, and the first tab loses its course at its next reload.
- All rivers share one saved load. If you choose 200 bales on one river, a tab on another has 200 after a reload.
- The check goes by the guesses, each of which is a mean of the soundings near it. So a step can be clear for 5 feet though her hull passes over a fresh sounding of 4.9.
- If the saved seasons are damaged, every river opens fresh, with no notice.
- The notice of a failed save covers a phone's loads and "Cast off", and comes back at the next save. Its "Dismiss" is white on cream, and hard to read.
- If the browser restarts its graphics, the map is blank but for the boats. A reload brings it back.
- Until a course is drawn, the strip's dashed line for her draft is a red smear that runs out of its panel.
- A figure near the berth can cover the words "Drag from here".
- While you steer, one arrow key and then Space adds no leg, and says nothing. The shortest straight leg takes two presses.
- If the guide is open as she stops, Enter doesn't go on after it's closed. The button still does.
- On a phone that's held sideways, the header can take most of the first screen.
- In the system's high contrast mode, the key under the map loses its colors, and the strip loses its patterns.

## The rules that it keeps

The proofs cover the game's rules, and stop where the page begins. So one gap is shared by every rule below: it's only tested that the page gives the rule the right facts, and shows its latest answer truly. That goes for the map, the check, the strip, the log, the words and the controls. That the page never crashes is only tested too, and no test hears the sounds.

**The chart's guesses use only your soundings, each stamped with its trip.**
- Proved: a season starts with no soundings. Each one is the true depth at its place, in that river's bed on the trip that it's stamped with. Rowing adds one at every fifth cell of the rowboat's path and no others, and sailing adds none. No move changes a bed, an old sounding or a past voyage.
- Proved: the rowboat goes if the season isn't over, its path is on the water, and there's enough line and any launch that it needs. Otherwise it doesn't. Rowing never ends a trip.
- Proved: each guess is a weighted mean of the soundings near it, so it lies between the least and the greatest of them. Even where a sounding was taken, the guess can differ from it.
- Proved: water that's 90 yards or more from every sounding has no guess. Water that's nearer than that to one of this trip's always has one.
- Proved: a guess is trusted as far as its best sounding. A sounding's trust never grows with distance, and falls with each trip until it's gone.
- Proved: the chart uses only the season's soundings, up to the trip that's shown. Once the rowboat has stopped, it uses all of those. With "Allow for the creep" off, they're where they were taken. With it on, each is carried or left out by the rules above, and keeps its depth and its stamp.
- Proved: the sounding that's chosen for the leadsman to call is one of this trip's.
- Checked by the compiler: the page can't make up a sounding, or move one. Only the rules can.

**"Allow for the creep" changes no recorded sounding, no course and no voyage's outcome.**
- Proved: no sounding that the season holds has been carried, and each voyage is decided by the true bed alone.
- Checked by the compiler: the rules that are told of the switch can only read the season and the course.
- Only tested: that pressing it, at each step of a trip, leaves the saved moves, course and load as they were, and that it's remembered.

**The check knows only what the chart knows.**
- Proved: the rules give the check the chart's guesses, even while the true bed is on show. The course that they give it is the one that's being drawn, or else the shown voyage's.
- Proved: they give the strip no true depths unless the true bed is on show. Then each is the least under her hull at that step.

**No step is called clear unless the chart has a good or fair guess of enough water under her whole hull.**
- Proved: a step is clear exactly when the chart has such a guess, and shoal exactly when a counted depth is less than the load needs. The check has every step of the course, and its three lengths add up to the course's.
- Proved: the least depth is the least that's counted, and its place is the end of the first step that has it. A load has a shoal exactly when it needs more than that.
- Those are all about the guesses, and not the soundings themselves. So a step can be clear for 5 feet though her hull passes over a fresh sounding of 4.9.
- Only tested: that each step's yards go to the right one of the three lengths, that the barred and dotted stretches follow the steps, and that she casts off with no question.

**"Could carry" agrees with the river.**
- Proved: in the review of a finished season, each voyage has its two figures, by its own course and its own trip's bed. Its least water is the least under her hull anywhere on that course.
- Proved: "Could carry" is a load's bales, or 0. That load and every lighter one would have arrived, and no heavier one would. It agrees with how the voyage really ended.
- Checked by the compiler: working them out can only read the season, so it changes no outcome or move.
- Only tested: the dashes, the sentence's sum, and that six columns fit at 1280 by 800 and at 390 by 800.

**Every written figure can be read, and so can a voyage's sign.**
- Proved: the rule that picks the figures leaves one out only if it's judged too close to another, or to the sign. It never picks two that are judged too close, or one that's too close to the sign.
- Proved: each place that's tried for the sign is wholly on the map.
- Only tested, on a few cases: that "too close" is judged rightly, so that nothing overlaps on the screen. Also only tested: which place the sign takes, and that a figure stands out over the course. The phone's layout is tested at 390 by 800.

**The true bed stays hidden until the end.**
- Proved: the page is given a true bed only in the review of a finished season, and it's the bed of the trip that's shown. Only moving on from the last trip opens the review.
- Proved: "Least water" and "Could carry" have no figures until the season is finished and the page says that the review is open.
- Only tested: that the review waits until her last voyage has been seen. A reload or a second tab doesn't wait, since the voyage is settled as she casts off.
- Checked by the compiler: the code that draws the page can't peek, whether by making its own river, playing on a copy of the season or asking for the bed. The few files that may, which package.stet lists, are trusted not to hand a depth on.

**The steamer grounds only where the true depth under her hull is too little.**
- Proved: she stops at the first step of her course where a cell under her hull is shallower than her draft, and otherwise arrives. Each voyage is judged by its own trip's bed, and its course goes from the berth to the port without skipping a cell.
- Proved: for the rules, the hull is its round forward part, five cells across. The stern is drawn behind that, and never grounds her when it swings wide in a turn.
- Proved: however the pencil is pressed or pulled, a course stops at the first cell where it reaches the buoys. That its end can be dragged off them again is only tested.
- Proved: once she has cast off, her course and load can't change until the next trip is begun.
- Only tested: that she sails with the course and load that you chose, that the ribbon touches every cell that can ground her, and the tally.

**Every river keeps a passable channel.**
- Proved: on every river and every trip, there's a course from the berth to the port on which every load arrives. The channel is at least 10 feet deep, and at least 55 yards from north to south. Any course that keeps within 10 yards north or south of its middle is safe. There may be other ways through.
- Proved: a pencil that's dragged down its middle, a column at a time, draws such a course. The page's limits on drawing, such as the longest course that she has wood for, never stop it.
- Only tested: a shaky or uneven drag and legs marked by the keys, on generated rivers, and that a real pointer and keys move the pencil, on a few.

**The bars creep 30 yards downstream between trips.**
- Proved: the sand's pattern slides by the same distance after each trip.
- Only tested: that on the bed itself, the bars in open water move 30 yards, and that between straight banks the channel would too.
- Only tested: that the channel's bends follow. The banks stay put, and the channel can only turn so fast, so a river's bends move from 0 to 55 yards a trip, measured from its middle, and 27 on average.

**No tap and no pinch spends line or a launch, or changes a finished course.**
- Only tested: taps by finger and mouse, on the course, by the rowboat and all over the map, and pinches of two or three fingers, at both steps of a trip. The fingers are emulated.

**The page never scrolls her out of view, from casting off until the player goes on.**
- Only tested: in windows from 568 by 264 to 1280 by 800, with the page scrolled to either end.

**A saved move is never taken back.**
- Proved: the logbook, which is the list of saved seasons, takes a move exactly when it follows on from that river's saved moves and there's room for the river. It never loses or changes a move, except when one of eight rivers makes way for another. The best tally never falls.
- Proved: a drawn course that's saved is found again for the same river and trip, until that river's course is next saved or forgotten. That changes no other river's. Nothing keeps two tabs' courses apart, so a reload gets the one that was saved last.
- Only tested: that the page puts each move, course and load in the browser's storage, reads them back, forgets a course with its season, and follows other tabs.
- No proof covers that storage. If it's full or blocked, a notice says so, and play goes on unsaved. If the logbook there is damaged, every season opens fresh, with no notice. Of two tabs' saves within a few milliseconds, one may be lost.

**No unfinished season is forgotten unless the player has agreed to lose that very season.**
- Proved: the logbook forgets a season only when a ninth needs room, and then just one. Without asking, it forgets only the first finished season in its list. If none is finished, it names the first in its list for the question.
- Proved: it forgets an unfinished season only when it's told to, and only if that season has had no move since the question named it.
- Proved: the page gives a season up only after a yes to the question about that season. That it then names the same season to the logbook is only tested.
- Proved: the logbook and the game agree on which seasons are finished.
- Only tested: that the list is in order of last move, so that the first is the oldest.
- Only tested: the question's words, and that no double click, key or short stroke of a finger answers it unseen.

**Saying no costs nothing.**
- Proved: the logbook is unchanged by a move for which it has no room.
- Only tested: that the line, the launches, the trip, the course and the load are as they were.

## The code

In site/src, rules/ has the rules and their claims, with no vars or views, and paint/ draws on the canvases. career.stet keeps and saves the season, and saves the trip's plan. game.stet runs the steps of a trip, whose state is in rules/pilot.stet. rules/check.stet checks the course, and advice.stet and strip.stet show what it finds. log.stet shows the log, and paint/news.stet finds a place for a voyage's sign. watch.stet keeps the voyage in view, and notices.stet shows the notices. pencil.stet and strokes.stet turn gestures into tracks, by rules/drawing.stet. Most of the rest are views.

The logbook holds only the player's moves, which are replayed through the rules. So a change to how rivers are made also changes the seasons that people have saved, and a test in rules/logbook.tests pins three beds to catch that.

The page uses Stet's look, icons, data table, undo, tabs, dialog, toasts, tooltips and shortcuts. It leaves out extra/zoomable, which pans on a drag, since here a drag draws. The strip is plain SVG, as there's no part for charts.
