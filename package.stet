stet 56 sha384:658c0ceddce032c2ec93ad0d6c2df790ca35b82e3f3ce2910de0543e517042ed50e513aa28f6096ac7d51be6bb79e9c1

// The sites that the page may load from or send to. It checks each address against this as it runs (stet doc NEEDS, Pages).
limits site
  may connect to self

  // The page can't make sand or a river of its own to look at. It has to ask the season.
  only site/src/rules/river may use site/src/rules/sand.stet
  only site/src/rules/season may use site/src/rules/river.stet except site/src/rules/river.River.depth_at

  // Nor can it sound or finish a spare season, whether that's a new one or a copy. Every move goes
  // through the career, which saves it.
  only site/src/rules/logbook may use site/src/rules/season.Season.new
  only site/src/rules/logbook may use site/src/rules/season.Season.row
  only site/src/rules/logbook may use site/src/rules/season.Season.sail
  only site/src/career may use site/src/rules/logbook.stet

  // There's no sounding anywhere in the page that the season didn't take.
  only site/src/rules/season may use site/src/rules/chart.Sounding.new
  only site/src/rules/pilot may use site/src/rules/chart.Sounding.carried

  // The game's one pilot decides when the true bed is shown, and what the map is painted from.
  only site/src/game may use site/src/rules/pilot.stet
  only site/src/rules/pilot may use site/src/rules/season.Season.revealed_river
  only site/src/rules/pilot may use site/src/rules/survey.stet except site/src/rules/survey.Survey.at

  // Only a finished press sends out the rowboat, and no change to the course goes unsaved.
  only site/src/press may use site/src/game.row
  only site/src/plotting may use site/src/game.set_course

  // Only a boat's own motion can say how far it has got, or that it has stopped.
  only site/src/boats may use site/src/game.watch_rowboat, site/src/game.see_boat_stop

  // Nothing can put up a second copy of a notice.
  only site/src/notices may use widgets/toasts.show

ui site/
