// Keeps the bests and their runs in the browser.
import storage
import widgets/toasts
import ./rules/contest { Seed }
import ./rules/records { Records }
import ./rules/run { Run }
import ./rules/runs { Runs }

// A slot whose save has failed holds on to that value, and stops following what other tabs save. So
// these are never written, and always have what the browser holds.
live saved_records = storage.slot("records", Records())
live saved_runs = storage.slot("runs", Runs())

// These are never read. A slot's own notice wouldn't come back once it had been dismissed.
live records_writer = storage.slot("records", Records(), shows_notice: false)
live runs_writer = storage.slot("runs", Runs(), shows_notice: false)

// The bests that couldn't be saved still count in this tab, and go with its next save.
var unsaved = Records()
pub live records = @saved_records.value.merged(@unsaved)

pub fn rival(seed: Seed) -> Run? { @saved_runs.value.rival(seed, @records) }

pub fn read_again() {
  @saved_records.read_again()
  @saved_runs.read_again()
}

// A tab that's frozen in the background doesn't hear of a best that's set in another.
task refresh {
  loop {
    await Window.wait_for(["visibilitychange"])
    read_again()
  }
}

// Takes a show that has just finished, and returns its contest's earlier best.
pub fn keep(run: Run) -> Int? {
  read_again()
  earlier = copy @records
  @unsaved.enter(run.seed, run.score())

  // The best is saved first, so that a run never takes the room that it needs.
  @records_writer.set(@records)
  if @records_writer.has_failed {
    show_notice()
  } else {
    show_notice.stop()
    @unsaved = Records()

    // The game carries on without a run that can't be saved, so that's no cause for alarm.
    var runs = copy @saved_runs.value
    runs.enter(run, earlier)
    @runs_writer.set(runs)
  }

  read_again()
  earlier.best(run.seed)
}

// Only a toast that has a button can be taken down, as this is by the next show's save.
action show_notice() {
  restart if running

  words = "Your changes couldn't be saved on this device."
  _ = await toasts.show_with_button(words, "OK", kind: :error, duration: 0s)
}
