import ./map { RiverMap }
import ./names
import ./rules/banks { river_count }
import ./rules/season { Season }

var season = Season(1 + Random.below(river_count))

view Page() {
  <main class="light">
    <header>
      <hgroup>
        <h1>"Sound the River First"</h1>
        <p>"{names.river(@season.number)}, river no. {@season.number}"</p>
      </hgroup>
    </header>
    <figure><RiverMap season={@season}/></figure>
  </main>
}
