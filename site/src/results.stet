// What surrounds the closing chart: the player's figures, the standings, and a slider for the
// trace.
import extra/data_table
import ./account { Account }
import ./flag { Flag }
import ./input/early_presses
import ./rules/bouquets { bouquet_count }
import ./rules/contest { ballot_count }
import ./rules/standings { Standing, billing, final_standings, tie_for_first }
import ./rules/timetable { Tick, call_at, call_ticks, seconds, show_ticks }
import ./scene
import ./session
import ./sharing

pub view Results() {
  live journey = session.game.journey

  // The focus goes here and not to a button, or a last press of Space would start another game.
  <hgroup class="verdict" tabindex="-1" autofocus>
    <h2>{billing(session.game.score())}</h2>
    <p>"You caught {session.game.score()} of {bouquet_count} bouquets."</p>
    if session.earlier_best is some(best) {
      <p class="muted">
        if session.game.score() > best {
          "That beats your best of {best}!"
        } else {
          "Your best here is {best}."
        }
      </p>
    }
  </hgroup>
  <dl class="figures">
    <div><dt>"Throws"</dt><dd>"{@journey.rides.size}"</dd></div>
    <div><dt>"Twelves"</dt><dd>"{@journey.twelves_ridden()} of {ballot_count}"</dd></div>
    <div><dt>"Highest"</dt><dd>"{@journey.peak().to_fixed(0)} pts"</dd></div>
  </dl>
  <div class="actions">
    <button class="primary" on.click={session.start()}>"Play again"</button>
    <button on.click={session.choose_new_contest()}>"New contest"</button>
    <button on.click={sharing.save_picture(session.seed)}>"Save picture"</button>
    <button on.click={sharing.copy_link(session.seed)}>"Copy link"</button>
  </div>
  <Standings/>
  <Account/>
}

view Standings() {
  live standings = final_standings(session.game.show)
  live columns = [
    data_table.column("name", "Country", sortable: false, width: 132),
    data_table.column("jury", "Jury", sortable: false, width: 48, numeric: true),
    data_table.column("public", "Public", sortable: false, width: 48, numeric: true),
    data_table.column("total", "Total", sortable: false, width: 48, numeric: true),
  ]
  live table = data_table.table(@standings, row => row.name, @columns, is_paged: false)

  <hgroup class="winner">
    <h2>"{@standings[0].name} wins contest no. {session.seed}"</h2>
    if tie_for_first(session.game.show) is some(sentence) { <p class="muted">{sentence}</p> }
  </hgroup>
  <data_table.Table table={@table} label="Final standings" cards={false} class="standings">
    view cell(row, field) {
      if field == "name" {
        <span class="entrant">"{row.place} "<Flag country={row.country}/>{row.name}</span>
      } else {
        "{@table.cell_text(row, field)}"
      }
    }
  </data_table.Table>
}

pub view Retrace() {
  live call = scene.replayed_call else call_at(scene.traced)
  live ballot = session.game.show.contest.ballots[@call]
  live caught = session.game.journey.catches.count(spot => spot.tick <= scene.traced)
  live progress = match scene.replay_offset {
    some(ticks) => "{seconds(ticks).to_fixed(1)} s"
    none => "{@caught.with_noun("bouquet", "bouquets")} so far"
  }

  <div class="retrace" class.replaying={scene.replay_offset is not none}>
    <label for="retrace">"Retrace your journey"</label>
    <p>"Call {@call + 1}, {@ballot.voter.title}'s {@ballot.round.title}: {@progress}"</p>
    <div class="track" class.settling={not early_presses.has_settled}>
      if scene.replay_offset is some(ticks) {
        <input
          id="retrace"
          type="range"
          min="0"
          max={call_ticks}
          step="12"
          aria-valuetext={@progress}
          value={Int(ticks)}
          on.input={scene.stop_replay_at(value)}
        />
        <button class="small" on.click={show_whole()}>"Whole show"</button>
      } else {
        <input
          id="retrace"
          type="range"
          min="0"
          max={show_ticks}
          step="24"
          value={scene.traced}
          on.input={scene.trace_to(value)}
        />
      }
    </div>
  </div>
}

// The button goes away, so the slider takes its focus.
fn show_whole() {
  scene.trace_to(show_ticks)
  Window.focus("retrace")
}
