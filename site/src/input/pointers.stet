// The fingers and the mouse that are down. They're followed at the window, so neither a pause nor
// the focus can hide a change.
import browser
import ./early_presses
import ./second_finger { Finger }

// A pointer's click comes within this long of its being lifted.
pub const longest_click_delay = 400ms

data Pointer {
  // It went down before the results had settled.
  is_early: Bool = false,
  // While it's held on the stage, it calls Douze to this place.
  x: F64? = none,
  finger: Finger? = none,
}

// These are by id, and of those on the stage, the newest is last.
var down = Map<Int, Pointer>()

pub fn watch() {
  window.on_pointerdown(event => put_down(event), capture: true)
  window.on_pointerup(event => lift(event), capture: true)
  window.on_pointercancel(event => lift(event), capture: true)
}

fn put_down(event: browser.PointerEvent) {
  is_early = not early_presses.has_settled
  @down.get_or_insert(event.pointer_id, Pointer {}).is_early = is_early
  if event.pointer_type == "touch" { add_finger(event) }
  early_presses.expect_click(is_early)
}

fn add_finger(event: browser.PointerEvent) {
  // The first finger is alone, even if another's lift was never reported.
  if event.is_primary {
    for _, edit pointer in @down { pointer.finger = none }
  }

  @down[event.pointer_id].finger = Finger(event.target_element)
  if @down.count((_, pointer) => pointer.finger is not none) > 1 {
    for _, edit pointer in @down {
      if edit pointer.finger is some(finger) { finger.has_had_company = true }
    }
  }
}

fn lift(event: browser.PointerEvent) {
  pointer = take_out(event.pointer_id)
  if pointer.finger is some(finger) { finger.click_if_owed(event) }
  early_presses.expect_click(pointer.is_early)
}

// One that went down before the page had loaded is neither early nor on the stage.
fn take_out(id: Int) -> Pointer {
  pointer = copy @down.get(id) else Pointer {}
  @down.retain((other, _) => other != id)
  pointer
}

pub fn hold_on_stage(id: Int, x: F64) {
  pointer = take_out(id)
  @down[id] = Pointer { ..pointer, x }
}

pub fn move_on_stage(id: Int, x: F64) {
  if edit @down.get(id) is some(pointer) and pointer.x is not none { pointer.x = x }
}

pub fn let_go_of_stage() {
  for _, edit pointer in @down { pointer.x = none }
}

// This is where the newest pointer that's held on the stage calls Douze to.
pub fn destination() -> F64? { @down.values().filter_map(pointer => pointer.x).last() }
