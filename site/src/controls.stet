// What the player is pressing, on the keyboard or on the stage.
import ./rules/mascot { Controls, Mascot }

// Keys are known by their position, so A, D and W work on any layout, and with Shift held.
table key_heading(code: Str) -> F64? {
  "ArrowLeft" or "KeyA"  => -1.0
  "ArrowRight" or "KeyD" => 1.0
  else                   => none
}

const hop_keys: List<Text> = ["Space", "ArrowUp", "KeyW"]

// A pointer that's held down calls the mascot to its x.
data Pointer { id: Int, x: F64 }

var held_keys: List<Text> = []
var held_pointers: List<Pointer> = []
var wants_hop = false

// Returns false if the game has no use for the key.
pub fn press_key(event: KeyEvent) -> Bool {
  if hop_keys.has(event.code) {
    if not event.repeat { hop() }
    return true
  }

  if key_heading(event.code) is none { return false }
  if not @held_keys.has(event.code) { @held_keys.push(event.code) }
  true
}

pub fn release_key(event: KeyEvent) { @held_keys.retain(code => code != event.code) }

pub fn press_pointer(id: Int, x: F64) { @held_pointers.push(Pointer { id, x }) }

pub fn move_pointer(id: Int, x: F64) {
  for edit pointer in @held_pointers {
    if pointer.id == id { pointer.x = x }
  }
}

pub fn release_pointer(id: Int) { @held_pointers.retain(pointer => pointer.id != id) }

pub fn hop() { @wants_hop = true }

pub fn release_all() {
  @held_keys = []
  @held_pointers = []
  @wants_hop = false
}

// Gives the controls for one tick. A hop is used up by it, and of two held keys or two held fingers
// the newer wins.
pub fn take_controls(mascot: Mascot) -> Controls {
  by_key = if @held_keys.last() is some(code) { key_heading(code) } else { none }
  by_pointer = @held_pointers.last().map(it => mascot.heading_toward(it.x))
  controls = Controls { heading: by_key else by_pointer else 0.0, hop: @wants_hop }
  @wants_hop = false
  controls
}
