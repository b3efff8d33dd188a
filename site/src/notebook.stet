// Douze's notebook, which keeps what each jury has shown of its country's friendships.
import ./flag { Flag }
import ./map { ContinentMap }
import ./rules/clues { note_on }
import ./rules/countries { Country }
import ./rules/scoreboard { Award }
import ./session

live voter = session.game.show.ballot().voter
live announced: List<Award> = session.game.show.announced(session.game.show.call())

pub view Notebook() {
  <ContinentMap voter={@voter} awards={@announced}/>
  <h2>"Douze's notebook"</h2>
  <ul class="notes">
    for country in Country.all { <CountryNote country={country}/> }
  </ul>
  <p class="muted">
    "A country's public has the same friends as its jury. When it votes, hearts on the stage mark the jury's 8 and 12."
  </p>
}

view CountryNote(country: Country) {
  live note = note_on(session.game.show, country)

  <li class.on-air={country == @voter}>
    <Flag country={country}/>
    <div>
      <b>{country.title}</b>
      <small>
        if @note is some(note) { "favors {note.leaning.title}" } else { "not known yet" }
      </small>
    </div>
    if @note is some(note) {
      <span class="twelve">
        "12 to "<Flag country={note.favorite}/><span class="sr-only">{note.favorite.title}</span>
      </span>
    }
  </li>
}
