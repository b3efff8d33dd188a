import ./session

pub view GhostSwitch() {
  <label class="ghost-switch">
    <input
      type="checkbox"
      role="switch"
      checked={session.is_ghost_on}
      on.change={session.switch_ghost(checked)}
    />
    "Ghost"
  </label>
}
