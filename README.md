# Sound the River First

A game for the browser. Brown water hides a river's sandbars, and you have six trips to get cotton past them in a paddle steamer.

1. **Sound.** Drag on the water to send out the rowboat. Each trip gives you 900 yards of line and four launches. The chart fills in around what it measures.
2. **Steer.** Draw a course to the buoys, choose a load, and cast off. More bales need more water, and if she grounds they're all lost.
3. **Go again.** The bars creep downstream, and your old soundings fade. After the last trip, the river shows its true bed under each course that you steered.

It works with a mouse, a finger or the keyboard, and `?` opens the guide. Your last eight rivers are saved in the browser. There are 9,999 of them, and `?river=2870` in the address opens one.

It's written in Stet, whose pages are experimental. It has only been tried in Chromium.

    stet run --watch    # serves it, and needs Node 22.15 or later
    stet test           # the page tests need Chromium
    stet prove
    stet release        # writes the site to site/dist

## The rules that it keeps

**The chart's guesses use only your soundings, each stamped with its trip.**
- Proved: each sounding is the true depth at its place on the trip that it's stamped with. Rowing adds soundings only on the rowboat's path, and sailing adds none. Neither changes an old one.
- Proved: there's no guess without a sounding within 90 yards, and there's always one that near a fresh sounding. A guess lies between the least and the greatest of the soundings that bear on it, and is trusted as far as the best of them. A sounding's trust never grows with distance, and falls with each trip until it's gone.
- Proved: the season gives out its true bed only once it's over. The compiler checks that no other part of the page makes a river.
- Only tested: that the boat sounds every fifth cell, and that the map's colors and words come from those guesses. A grounding leaves a cross, but isn't a sounding.

**The steamer grounds only where the true depth under her hull is too little.**
- Proved: she stops at the first step of her course where a cell under her hull is shallower than her draft, and otherwise arrives. Each voyage is judged by its own trip's bed, and no course skips a cell.
- Only tested: the hull's shape, where she's drawn, and the tally. For the rules, the hull is its round forward part, five cells across, which sweeps the ribbon on the map. The stern is drawn behind that, and never grounds her when it swings wide in a turn.

**Every river keeps a passable channel.**
- Proved: on every river and every trip, there's a course from the berth to the port on which every load arrives. The channel is at least 10 feet deep, and at least 55 yards from north to south. There may be other ways through.
- Only tested: that such a course can be drawn with the pointer.

The bars' creep from one trip's bed to the next, saving, and the controls are only tested too. No test hears the sounds.

## The code

In site/src, rules/ has the rules and their claims, with no vars or views, and paint/ draws on the canvases. career.stet keeps and saves the season, game.stet has the steps of a trip, and pencil.stet and strokes.stet turn gestures into tracks. Most of the rest are views.

A save holds only the player's moves, which are replayed through the rules. So a change to how rivers are made also changes the seasons that people have saved.

The page uses Stet's look, icons, data table, undo, tabs, dialog, toasts, tooltips and shortcuts. It leaves out extra/zoomable, which pans on a drag, since here a drag draws.
