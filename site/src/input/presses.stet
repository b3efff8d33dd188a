// Decides which presses of a finger or the mouse count as clicks.
import browser
import ../session

// A pointer's click comes within this long of its being lifted.
pub const longest_click_delay = 400ms

// The results appear under fingers that are still playing, so at first they take no presses.
const settling_time = 1s

pub var has_settled = false

// These are the pointers that are down, and have been since before the results had settled.
var early_pointers = Set<Int>()

// The control is the one that the finger went down on.
data Finger { id: Int, control: HTMLElement?, has_had_company: Bool = false }

var fingers: List<Finger> = []

task settle {
  restart on session.phase

  @has_settled = false
  if session.phase != :finished { return }
  await sleep(settling_time)
  @has_settled = true
}

pub fn watch_presses() {
  window.on_pointerdown(event => note_down(event), capture: true)
  window.on_pointerup(event => note_up(event), capture: true)
  window.on_pointercancel(event => note_up(event), capture: true)

  // A mousedown moves the focus and the slider. A key's click has no count.
  window.on_mousedown(event => drop_if_early(event), capture: true)
  window.on_click(event => if event.detail > 0 { drop_if_early(event) }, capture: true)
}

fn note_down(event: browser.PointerEvent) {
  if event.pointer_type == "touch" { add_finger(event) }
  if @has_settled {
    _ = @early_pointers.swap_remove(event.pointer_id)
    shield_results.stop()
  } else {
    _ = @early_pointers.add(event.pointer_id)
    shield_results()
  }
}

fn note_up(event: browser.PointerEvent) {
  remove_finger(event)
  was_early = @early_pointers.swap_remove(event.pointer_id)
  if was_early { shield_results() } else { shield_results.stop() }
}

// A click or a mousedown belongs to the pointer that has just gone down or up. This runs while that
// one is early. An assistive tool's click may come later, with no pointer at all.
action shield_results() {
  restart if running

  await sleep(longest_click_delay)
}

// A tap clicks whatever is there as it lifts, so it may have gone down on something else.
fn drop_if_early(event: MouseEvent) {
  is_in_results =
    event.target_element?.closest(".finished :is(.caption, .panel, .toasts)") is not none
  if is_in_results and shield_results.running {
    event.prevent_default()
    event.stop_propagation()
  }
}

fn add_finger(event: browser.PointerEvent) {
  // The first finger is alone, even if another's lift was never reported.
  if event.is_primary { @fingers = [] }
  @fingers.push(Finger { id: event.pointer_id, control: control_around(event.target_element) })
  if @fingers.size > 1 {
    for edit finger in @fingers { finger.has_had_company = true }
  }
}

// A browser makes no click for a finger that has shared the screen, as it must with one that
// steers.
fn remove_finger(event: browser.PointerEvent) {
  finger = @fingers.remove(@fingers.find_where(it => it.id == event.pointer_id) else return)
  control = finger.control else return
  is_tap = event.type == "pointerup"
    and control.contains(document.element_from_point(event.client_x, event.client_y))
  if is_tap and finger.has_had_company and session.phase is :playing | :paused { click(control) }
}

// Hop needs no click, since it answers a finger as that goes down.
fn control_around(element: browser.Element?) -> HTMLElement? {
  (try element?.closest("button:not(.hop), label")).as<HTMLElement>()
}

action click(control: HTMLElement) {
  overlap if running

  await control.click()
}
