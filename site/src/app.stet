// Riding the Scoreboard: a game that's played on a song contest's live bar chart.
import ./stage { Stage }

view Page() {
  <main class="studio dark">
    <header><h1>"Riding the Scoreboard"</h1></header>
    <div class="stage"><Stage/></div>
  </main>
}
