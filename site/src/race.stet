// The kept run that a show races, and the switch that shows its ghost.
import storage
import ./rules/run { Run }
import ./saving
import ./session

// This is the run that was kept when the show started, whatever has been kept since.
pub var rival: Run? = none

pub live has_kept_run = saving.rival(session.seed) is not none

live is_ghost_on = storage.slot("ghost", true)
pub live ghost = if @is_ghost_on.value { @rival } else { none }
pub live pace = @ghost.map(run => run.pace_of(session.game))

pub fn choose_rival() {
  saving.read_again()
  @rival = saving.rival(session.seed)
}

pub fn drop_rival() { @rival = none }

pub view GhostSwitch() {
  <label class="ghost-switch">
    <input
      type="checkbox"
      role="switch"
      checked={@is_ghost_on.value}
      on.change={@is_ghost_on.set(checked)}
    />
    "Ghost"
  </label>
}
