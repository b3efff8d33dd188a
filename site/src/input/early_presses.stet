// The results appear under fingers that are still playing, so at first they take no presses.
import browser
import ../session
import ./pointers { longest_click_delay }

const settling_time = 1s

pub var has_settled = false

// A click or a mousedown belongs to the pointer that has just gone down or up. This is true while
// that one is early.
var is_click_early = false

task settle {
  restart on session.phase

  @has_settled = false
  if session.phase != :finished { return }
  await sleep(settling_time)
  @has_settled = true
}

// This is for a pointer that goes down or up. An assistive tool's click may come later, with no
// pointer at all.
pub action expect_click(is_early: Bool) {
  restart if running

  @is_click_early = is_early
  await sleep(longest_click_delay)
  @is_click_early = false
}

// A mousedown moves the focus and the slider. A key's click has no count.
pub fn watch() {
  window.on_mousedown(event => drop_if_early(event), capture: true)
  window.on_click(event => if event.detail > 0 { drop_if_early(event) }, capture: true)
}

// A tap clicks whatever is there as it lifts, so it may have gone down on something else.
fn drop_if_early(event: MouseEvent) {
  is_in_results =
    event.target_element?.closest(".finished :is(.caption, .panel, .toasts)") is not none
  if is_in_results and @is_click_early {
    event.prevent_default()
    event.stop_propagation()
  }
}
