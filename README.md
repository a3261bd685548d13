# Sound the River First

A game for the browser. Brown water hides a river's sandbars, and you have six trips to get cotton past them in a paddle steamer.

1. **Sound.** Drag on the water to send out the rowboat. Each trip gives you 900 yards of line and four launches. The chart fills in around what it measures.
2. **Steer.** Draw a course to the buoys, choose a load, and cast off. More bales need more water, and if she grounds they're all lost.
3. **Go again.** The bars creep downstream, and your old soundings fade. After the last trip, the river shows its true bed under each course that you steered.

It works with a mouse, a finger or the keyboard, and `?` opens the guide. Your last eight rivers are saved in the browser. There are 9,999 of them, and `?river=2870` in the address opens one.

It's written in Stet, whose pages are experimental. It has only been tried in Chromium.

    stet run --watch    # serves it, and needs Node 22.15 or later
    stet test           # the page tests need Chromium
    stet prove
    stet release        # writes the site to site/dist

## The rules that it keeps

The proofs stop where the canvas and the browser's events begin. They're about calls that return, so that the page never panics is only tested.

**The chart's guesses use only your soundings, each stamped with its trip.**
- Proved: a season starts with no soundings. Each one is the true depth at its place, in that river's bed on the trip that it's stamped with. Rowing adds one at every fifth cell of the rowboat's path and no others, and sailing adds none. No move changes a bed, an old sounding or a past voyage.
- Proved: the rowboat goes just when the season isn't over, its path is on the water, and there's the line and any launch that it needs. That never ends a trip.
- Proved: every cell of water on the chart has the weighted mean of the soundings that bear on it. There's no guess without a sounding within 90 yards, and there's always one that near a fresh sounding. A guess lies between the least and the greatest of its soundings, and is trusted as far as the best of them. A sounding's trust never grows with distance, and falls with each trip until it's gone.
- Proved: the chart is made from no soundings but the season's, up to the trip that's shown, and from all of those once the rowboat has stopped.
- Checked by the compiler: nothing but the season makes a sounding.
- Only tested: that the map's colors, figures, stamps and words match that chart, and are repainted when it changes. A grounding leaves a cross, but isn't a sounding.

**The true bed stays hidden until the end.**
- Proved: the page is given a true bed only in the review of a finished season, and it's the bed of the trip that's shown. Nothing that's done during a trip opens the review, even while she's on her last voyage.
- Checked by the compiler, by the limits in package.stet: no view or painter can make sand, a river or a season, play on a copy of the season, or ask it for its bed. Those limits say who may call what, so they trust the modules that they list not to hand a depth on.

**The steamer grounds only where the true depth under her hull is too little.**
- Proved: she stops at the first step of her course where a cell under her hull is shallower than her draft, and otherwise arrives. Each voyage is judged by its own trip's bed, and its course goes from the berth to the port without skipping a cell.
- Proved: for the rules, the hull is its round forward part, five cells across. The stern is drawn behind that, and never grounds her when it swings wide in a turn.
- Proved: once she has cast off, her course and load can't change until the next trip is begun.
- Only tested, after each event of the page tests: that the voyage which the season records has the course and load that were chosen.
- Only tested: that the ribbon on the map touches every cell that can ground her, where she's drawn, and the tally.

**Every river keeps a passable channel.**
- Proved: on every river and every trip, there's a course from the berth to the port on which every load arrives. The channel is at least 10 feet deep, and at least 55 yards from north to south. Any course that keeps within 10 yards north or south of its middle is safe. There may be other ways through.
- Proved: a pencil that's dragged down its middle, a column at a time, draws such a course, despite the limit on wood, the margin from the shore and the slack.
- Only tested: a shaky or uneven drag and legs marked by the keys, on generated rivers, and that a real pointer and keys move the pencil, on a few.

**The bars creep 30 yards downstream between trips.**
- Proved: the sand's pattern slides by the same distance after each trip.
- Only tested: that on the bed itself, the bars in open water move 30 yards, and that between straight banks the channel would too.
- Only tested: that the channel's bends follow. The banks stay put, and the channel can only turn so fast, so a river's bends move from 0 to 55 yards a trip, measured from its middle, and 27 on average.

Saving, sharing a river between tabs, and the controls are only tested too, apart from a proof that a save is tried after each move. No test hears the sounds.

## The code

In site/src, rules/ has the rules and their claims, with no vars or views, and paint/ draws on the canvases. career.stet keeps and saves the season. game.stet runs the steps of a trip, whose state is in rules/pilot.stet. pencil.stet and strokes.stet turn gestures into tracks, by rules/drawing.stet. Most of the rest are views.

A save holds only the player's moves, which are replayed through the rules. So a change to how rivers are made also changes the seasons that people have saved, and a test in rules/logbook.tests pins three beds to catch that.

The page uses Stet's look, icons, data table, undo, tabs, dialog, toasts, tooltips and shortcuts. It leaves out extra/zoomable, which pans on a drag, since here a drag draws.
