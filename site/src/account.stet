// The table of how each call went.
import fields
import extra/data_table
import ./rules/account { Entry, account }
import ./rules/timetable { Call }
import ./session

// The line after the last entry has the totals.
data Line { index: Size }
Line is fields.Fields

pub view Account() {
  live entries = account(session.game, session.rival)
  live lines = List.filled_by(@entries.size + 1, index => Line { index })
  live columns = [
    data_table.column("call", "Call", sortable: false, has_data: false),
    data_table.column("twelve", "Its twelve", sortable: false, has_data: false),
    data_table.column("caught", "Caught", sortable: false, numeric: true, has_data: false),
    data_table.column(
      "ghost",
      "Ghost",
      sortable: false,
      hidden: session.rival is none,
      numeric: true,
      has_data: false,
    ),
  ]
  live table = data_table.table(@lines, line => "{line.index}", @columns)

  <section class="account">
    <h2>"Call by call"</h2>
    <p class="muted">"Choose a call to watch it again."</p>
    <data_table.Table table={@table} label="Call by call" cards={false} class="calls">
      view cell(line, field) {
        match @entries.get(line.index) {
          some(entry) => <Cell entry={entry} field={field}/>
          none => <Total entries={@entries} field={field}/>
        }
      }
    </data_table.Table>
  </section>
}

// On a phone, the stage is well above the table. Elsewhere the page has nowhere to scroll.
fn watch(call: Call) {
  session.replay_call(call)
  Window.scroll_to("stage")
}

view Cell(entry: Entry, field: Str) {
  match field {
    "call" => <button
      class="calling plain row-link"
      aria-current={if session.replayed_call == entry.call { "true" } else { none }}
      on.click={watch(entry.call)}
    >
      <b>"{entry.call + 1} "</b>"{entry.voter.title}'s "<small>{entry.round.title}</small>
    </button>
    "twelve" => if entry.twelve_to is some(country) {
      "{country.title} "
      if entry.was_thrown {
        <small class="thrown">"threw her"</small>
      } else {
        <small>"no throw"</small>
      }
    } else {
      <small>"to come"</small>
    }
    "caught" => {
      "{entry.caught} "
      if entry.rival_caught is some(earlier) {
        if entry.caught > earlier { <small class="better">"better"</small> }
        if entry.caught < earlier { <small class="worse">"worse"</small> }
      }
    }
    else => if entry.rival_caught is some(earlier) { "{earlier}" }
  }
}

view Total(entries: [Entry], field: Str) {
  match field {
    "call" => <strong class="calling">"Total"</strong>
    "twelve" => {
      <strong>"{entries.count(entry => entry.was_thrown)} of {entries.size} "</strong>
      <small>"threw her"</small>
    }
    "caught" => <strong>"{session.game.score()}"</strong>
    else => if session.rival is some(run) { <strong>"{run.score()}"</strong> }
  }
}
