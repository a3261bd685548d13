import widgets/dialog
import widgets/toasts
import widgets/tooltips
import ./career
import ./commands
import ./game
import ./key { MapKey }
import ./log { Briefing, TripLog }
import ./map { RiverMap }
import ./names
import ./orders { Orders }
import ./rules/sand { trips_a_season }

view Page() {
  <main class="light" on.keydown={commands.hear(event)}>
    <header>
      <hgroup>
        <h1>"Sound the River First"</h1>
        <p>"{names.river(career.season.number)}, river no. {career.season.number}"</p>
      </hgroup>
      <dl class="standing">
        <div><dt>"Trip"</dt><dd>"{game.trip} of {trips_a_season}"</dd></div>
        <div><dt>"Bales landed"</dt><dd>{game.tally.with_commas()}</dd></div>
      </dl>
      <commands.Toolbar/>
    </header>
    <figure><RiverMap/><MapKey/></figure>
    <aside>
      <Orders/>
      if game.logged.is_empty() { <Briefing/> } else { <TripLog/> }
    </aside>
    <toasts.ToastList/>
    <tooltips.Tooltips/>
    <dialog.ConfirmDialog/>
  </main>
}
