// Turns keys, and the pointers that are held on the stage, into Douze's controls and pauses.
import browser
import ../rules/mascot { Controls, Mascot }
import ../session
import ./early_presses
import ./pointers

// Keys are known by their position, so A, D and W work on any layout, and with Shift held.
table key_heading(code: Str) -> F64? {
  "ArrowLeft" or "KeyA"  => -1.0
  "ArrowRight" or "KeyD" => 1.0
  else                   => none
}

const hop_keys: List<Text> = ["Space", "ArrowUp", "KeyW"]

var held_keys: List<Text> = []
var wants_hop = false

// What's held is followed at the window, so neither a pause nor the focus can hide a change.
pub fn watch() {
  window.on_keydown(event => add_held_key(event), capture: true)
  window.on_keyup(event => @held_keys.retain(code => code != event.code), capture: true)
  pointers.watch()
  early_presses.watch()
}

// Nobody is watching the votes, and a key that's let go in another window is never reported. One
// that's still down will repeat.
task stop_when_away {
  loop {
    await Window.wait_for(["blur", "visibilitychange"])
    session.pause()
    @held_keys = []
    pointers.let_go_of_stage()
  }
}

// A key that's pressed with a command key is the browser's.
fn is_shortcut(event: KeyboardEvent) -> Bool { event.ctrl_key or event.meta_key or event.alt_key }

fn add_held_key(event: KeyboardEvent) {
  if is_shortcut(event) or key_heading(event.code) is none { return }
  if not @held_keys.has(event.code) { @held_keys.push(event.code) }
}

// The studio and its dialog call this, and not the window, so that Space can still press a button
// on a notice outside them.
pub fn press_key(keydown: KeyEvent) {
  if session.phase is :rehearsing | :finished { return }
  event = browser.event_of(keydown.handle)?.as<KeyboardEvent>() else panic("a key went down")

  // The browser would close the pause dialog at any Escape, even one that's only repeating.
  if event.key == "Escape" { event.prevent_default() }
  if is_shortcut(event) { return }
  if event.key is "Escape" | "p" | "P" {
    event.prevent_default()
    if event.repeat { return }
    if session.phase == :paused { session.resume() } else { session.pause() }
  } else if session.phase == :playing {
    is_hop = hop_keys.has(event.code)
    if is_hop and not event.repeat { hop() }
    if is_hop or key_heading(event.code) is not none { event.prevent_default() }
  }
}

pub fn hop() { @wants_hop = true }

pub fn forget_hop() { @wants_hop = false }

// Gives the controls for one tick. A hop is used up by it, and of two held keys or two held fingers
// the newer wins.
pub fn take_controls(mascot: Mascot) -> Controls {
  by_key = if @held_keys.last() is some(code) { key_heading(code) } else { none }
  by_pointer = pointers.destination().map(x => mascot.heading_toward(x))
  controls = Controls { heading: by_key else by_pointer else 0.0, hop: @wants_hop }
  @wants_hop = false
  controls
}
