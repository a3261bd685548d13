import widgets/dialog
import widgets/toasts
import widgets/tooltips
import ./advice { Advice }
import ./career
import ./commands
import ./creep { CreepSwitch }
import ./findings
import ./game
import ./key { MapKey }
import ./log { Briefing, TripLog }
import ./map { RiverMap }
import ./names
import ./orders { Orders }
import ./rules/logbook { Logbook }
import ./rules/trips { trips_a_season }
import ./watch { Watch }

// A move is only played to be saved, or to read back one that was.
claim never uses logbook.play except [career.make_move, career.saved_season]

// No handler or task makes a move behind the pilot's back.
claim never uses career.make_move except [game.row, game.cast_off]

// A season is only given up once the player has said yes to the question about that season.
claim before career.save(_, _, given_up) {
  if given_up is some(named) { career.agrees_to_forget(named) returned true }
}

claim never uses Logbook.write_in_place_of except [career.save]

view Page() {
  <main class="light" on.keydown={commands.hear(event)}>
    <header>
      <hgroup>
        <h1>"Sound the River First"</h1>
        <p>"{names.river(career.season.number)}, river no. {career.season.number}"</p>
      </hgroup>
      <dl class="standing">
        <div><dt>"Trip"</dt><dd>"{game.trip} of {trips_a_season}"</dd></div>
        <div><dt>"Bales landed"</dt><dd>{game.tally.with_commas()}</dd></div>
      </dl>
      <commands.Toolbar/>
    </header>
    <figure><RiverMap/><MapKey/></figure>
    <aside>
      <Orders/>
      <CreepSwitch/>
      if findings.check is some(check) { <Advice check={check}/> }
      if game.logged.is_empty() { <Briefing/> } else { <TripLog/> }
    </aside>
    if game.phase is :steaming | :stopped { <Watch/> }
    <toasts.ToastList/>
    <tooltips.Tooltips/>
    <dialog.ConfirmDialog/>
  </main>
}
