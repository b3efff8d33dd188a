// The table of how each call went, which is shown after the show and in a pause.
import fields
import extra/data_table
import ./race
import ./rules/account { Entry, account }
import ./rules/timetable { Call }
import ./scene
import ./session

// The line after the last entry has the totals.
data Line { index: Size }
Line is fields.Fields

pub view Account() {
  <section class="account">
    <h2>"Call by call"</h2>
    <p class="muted">"Choose a call to watch it again."</p>
    <Calls entries={account(session.game, race.rival)} can_choose/>
  </section>
}

// Here the rival's figures come and go with the pace.
pub view AccountSoFar() {
  <section class="account so-far">
    <h3>"Call by call"</h3>
    <Calls entries={account(session.game, race.ghost)} can_choose={false}/>
  </section>
}

view Calls(entries: [Entry], can_choose: Bool) {
  live lines = List.filled_by(entries.size + 1, index => Line { index })
  live columns = [
    data_table.column("call", "Call", sortable: false, has_data: false),
    data_table.column("twelve", "Its twelve", sortable: false, has_data: false),
    data_table.column("caught", "Caught", sortable: false, numeric: true, has_data: false),
    data_table.column(
      "ghost",
      "Ghost",
      sortable: false,
      hidden: entries.all(entry => entry.rival_caught is none),
      numeric: true,
      has_data: false,
    ),
  ]
  live table = data_table.table(@lines, line => "{line.index}", @columns)

  <data_table.Table table={@table} label="Call by call" cards={false} class="calls">
    view cell(line, field) {
      match entries.get(line.index) {
        some(entry) => <Cell entry={entry} field={field} can_choose={can_choose}/>
        none => <Total entries={entries} field={field}/>
      }
    }
  </data_table.Table>
}

// On a phone, the stage is well above the table. Elsewhere the page has nowhere to scroll.
fn watch(call: Call) {
  scene.replay_call(call)
  Window.scroll_to("stage")
}

view Cell(entry: Entry, field: Str, can_choose: Bool) {
  match field {
    "call" if can_choose => <button
      class="calling plain row-link"
      aria-current={if scene.replayed_call == entry.call { "true" } else { none }}
      on.click={watch(entry.call)}
    >
      <Caller entry={entry}/>
    </button>
    "call" => <span class="calling"><Caller entry={entry}/></span>
    "twelve" => if entry.twelve_to is some(country) {
      "{country.title} "
      if entry.was_thrown {
        <small class="thrown">"threw her"</small>
      } else {
        <small>"no throw"</small>
      }
    } else {
      <small>"to come"</small>
    }
    "caught" => {
      "{entry.caught} "
      if entry.rival_caught is some(earlier) {
        if entry.caught > earlier { <small class="better">"better"</small> }
        if entry.caught < earlier { <small class="worse">"worse"</small> }
      }
    }
    else => if entry.rival_caught is some(earlier) { "{earlier}" }
  }
}

view Caller(entry: Entry) {
  <b>"{entry.call + 1} "</b>"{entry.voter.title}'s "<small>{entry.round.title}</small>
}

view Total(entries: [Entry], field: Str) {
  match field {
    "call" => <strong class="calling">"Total"</strong>
    "twelve" => {
      <strong>"{entries.count(entry => entry.was_thrown)} of {entries.size} "</strong>
      <small>"threw her"</small>
    }
    "caught" => <strong>"{entries.sum(entry => entry.caught)}"</strong>
    else => <strong>"{entries.filter_map(entry => entry.rival_caught).sum()}"</strong>
  }
}
