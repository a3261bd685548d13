import widgets/toasts
import ./game
import ./key { MapKey }
import ./map { RiverMap }
import ./names
import ./orders { Orders }

view Page() {
  <main class="light">
    <header>
      <hgroup>
        <h1>"Sound the River First"</h1>
        <p>"{names.river(game.season.number)}, river no. {game.season.number}"</p>
      </hgroup>
    </header>
    <figure><RiverMap/><MapKey/></figure>
    <aside><Orders/></aside>
    <toasts.ToastList/>
  </main>
}
