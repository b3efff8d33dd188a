import random { Rng }
import test_tabs { BrowserTab, css, wait }
import ../helpers {
  finish_show, hold_key, open_contest, saved_runs, standings, start_show, whereabouts,
}
import ../ruler { middle_of }
import ../rules/countries { Country }
import ../rules/game { Game }

// Until the first award, the bars stand in the table's order and Douze starts on Glitzerland's.
with test_tabs

test "a key runs one way for as long as it's held" {
  set_time_limit(120s)
  (key, country) = each(
    ("left", "Upper Yodel"),
    ("a", "Upper Yodel"),
    ("right", "San Tremolo"),
    ("d", "San Tremolo"),
  )
  tab = start_show(7, frame_rate: 20)
  hold_key(tab, key, 300ms)
  wait(800ms)
  expect whereabouts(tab) == "standing on {country}"
}

test "of two held keys the newer wins, and the older takes over when that's let go" {
  tab = start_show(7, frame_rate: 20)
  tab.key_down("left")
  hold_key(tab, "right", 400ms)
  expect whereabouts(tab) == "standing on San Tremolo"
  wait(800ms)
  expect whereabouts(tab) == "standing on Upper Yodel"
}

// This notice is Stet's own, and is outside the studio.
test "with the focus on a notice, a key still steers, and Space presses Dismiss" {
  tab = start_show(7, frame_rate: 20)
  tab.set_storage_full(true)
  tab.click("Sound")
  tab.focus("Dismiss")
  hold_key(tab, "left", 300ms)
  tab.press("space")
  wait(400ms)
  expect whereabouts(tab) == "standing on Upper Yodel" and not tab.is_visible("Dismiss")
}

test "one press is one hop, however long it's held" {
  set_time_limit(120s)
  key = each("space", "up", "w")
  tab = start_show(7, frame_rate: 20)
  wait(100ms)
  tab.key_down(key)
  wait(300ms)
  expect whereabouts(tab) == "in the air"
  wait(700ms)
  tab.key_repeat(key)
  wait(200ms)
  expect whereabouts(tab) == "standing on Glitzerland"
}

test "Douze runs to a pointer that's held, and not to one that only hovers" {
  tab = start_show(7, frame_rate: 20)
  tab.point_at(css("canvas"), 100.0, 300.0)
  wait(400ms)
  expect whereabouts(tab) == "standing on Glitzerland"
  tab.pointer_down()
  tab.point_at(css("canvas"), 665.0, 300.0)
  wait(1s)
  expect whereabouts(tab) == "standing on Balladia"
}

fn hold_mouse_at_right(tab: BrowserTab) {
  tab.point_at(css("canvas"), 900.0, 300.0)
  tab.pointer_down()
}

test "a key outranks the mouse, whichever went down first" {
  set_time_limit(120s)
  (presses, country) =
    each(("mouse", "Kazoostan"), ("mouse left", "Fjordania"), ("left mouse", "Fjordania"))
  tab = start_show(5, frame_rate: 20)
  for press in presses.words() {
    if press == "mouse" { hold_mouse_at_right(tab) } else { tab.key_down(press) }
  }

  wait(1500ms)
  expect whereabouts(tab) == "standing on {country}"
}

test "the mouse takes over when the key is let go" {
  set_time_limit(120s)
  tab = start_show(5, frame_rate: 20)
  hold_mouse_at_right(tab)
  hold_key(tab, "left", 1s)
  wait(4s)
  expect whereabouts(tab) == "standing on Discovia" and standings(tab).ends_with("Discovia 0")
}

test "a key steers with Shift held, but not with Ctrl" {
  set_time_limit(120s)
  (modifier, key, country) = each(("shift", "a", "Fjordania"), ("ctrl", "left", "Glitzerland"))
  tab = start_show(5, frame_rate: 20)
  tab.key_down(modifier)
  hold_key(tab, key, 1500ms)
  expect whereabouts(tab) == "standing on {country}"
}

test "when a second finger is lifted, Douze runs to the one that's still held" {
  tab = start_show(7, frame_rate: 20)
  tab.finger_down(css("canvas"), 100.0, 300.0)
  tab.finger_down(css("canvas"), 900.0, 300.0, finger: 2)
  wait(100ms)
  tab.finger_up(finger: 2)
  wait(1400ms)
  expect whereabouts(tab) == "standing on Fjordania"
}

data Finger { number: Int, over: Country }

// Three fingers land, slide and lift at random. This returns those that are left, oldest first.
fn fumble(tab: BrowserTab, edit rng: Rng) -> List<Finger> {
  var held = List<Finger>()
  for _ in 0..6 {
    finger = Finger { number: rng.between(1, 3), over: Country.all[rng.below(8)] }
    x = middle_of(Int(finger.over))
    match held.find_where(it => it.number == finger.number) {
      none => {
        tab.finger_down(css("canvas"), x, 300.0, finger: finger.number)
        held.push(finger)
      }
      some(at) if rng.chance(0.4) => {
        tab.finger_move(css("canvas"), x, 300.0, finger: finger.number)
        held[at] = finger
      }
      some(at) => {
        tab.finger_up(finger: finger.number)
        held.remove(at)
      }
    }
  }

  held
}

// The rounds share a tab, since opening one takes longer than a round does.
test "Douze runs to the newest finger that's still held, wherever that has slid" {
  set_time_limit(300s)
  tab = start_show(7)
  var rng = random.new(1)
  for _ in 0..24 {
    held = fumble(tab, edit rng)

    // The first award goes to Fjordania, so no bar moves sideways before 3 seconds.
    wait(2500ms)
    expect whereabouts(tab) == "standing on {(held.last()?.over else :glitzerland).title}"
    tab.press("p")
    for finger in held { tab.finger_up(finger: finger.number) }
    tab.click("Start over")
  }
}

test "a touch that's interrupted stops the run" {
  tab = start_show(7, frame_rate: 20)
  tab.finger_down(css("canvas"), 900.0, 300.0)
  wait(300ms)
  tab.cancel_touch()
  wait(1s)
  expect whereabouts(tab) == "standing on San Tremolo"
}

test "a key that's let go during a pause doesn't stick" {
  tab = start_show(7, frame_rate: 20)
  tab.key_down("left")
  tab.press("p")
  tab.key_up("left")
  tab.click("Resume")
  wait(1s)
  expect whereabouts(tab) == "standing on Glitzerland"
}

test "on a phone, one finger runs while another hops, and it all fits the screen" {
  tab = open_contest(7, frame_rate: 60, window: (390, 760), has_touch: true)
  expect not tab.overflows_horizontally(css("html"))
  tab.tap("Start the show")
  tab.finger_down(css("canvas"), 270.0, 300.0)
  wait(900ms)
  expect whereabouts(tab) == "standing on Balladia"
  tab.finger_down("Hop", 10.0, 10.0, finger: 2)
  wait(200ms)
  expect whereabouts(tab) == "in the air"
  hop_button = tab.bounding_box("Hop")
  expect hop_button.y + hop_button.height <= 760.0 and not tab.overflows_horizontally(css("html"))
}

test "Enter on the Hop button makes Douze hop" {
  tab = start_show(42, frame_rate: 20, has_touch: true)
  wait(500ms)
  tab.press_in("Hop", "enter")
  wait(200ms)
  expect whereabouts(tab) == "in the air"
}

test "a finger on Hop makes her hop as it goes down, and not as it lifts" {
  tab = start_show(42, frame_rate: 20, has_touch: true)
  wait(500ms)
  tab.finger_down("Hop", 10.0, 10.0)
  wait(200ms)
  expect whereabouts(tab) == "in the air"
  wait(700ms)
  tab.finger_up()
  wait(200ms)
  expect whereabouts(tab) == "standing on Glitzerland"
}

// A finger that slides off the button makes no click, and an assistive tool may send nothing else.
type Press = finger | slipping_finger | mouse | enter | space | bare_click

fn push_hop(tab: BrowserTab, press: Press) {
  match press {
    :finger | :slipping_finger => tab.finger_down("Hop", 10.0, 10.0)
    :mouse => {
      tab.hover("Hop")
      tab.pointer_down()
    }
    :enter | :space => {
      tab.focus("Hop")
      tab.key_down(press.name)
    }
    :bare_click => tab.fire_event("Hop", "click")
  }
}

fn let_go_of_hop(tab: BrowserTab, press: Press) {
  if press == :slipping_finger { tab.finger_move("Hop", -90.0, 10.0) }
  match press {
    :finger | :slipping_finger => tab.finger_up()
    :mouse => tab.pointer_up()
    :enter | :space => {
      tab.key_repeat(press.name)
      tab.key_up(press.name)
    }
    :bare_click => return
  }
}

// Each press is held until she has landed, so that a second hop would show.
test "one press of Hop is one hop, however it's made and whichever came before" {
  set_time_limit(300s)
  tab = start_show(42, frame_rate: 20, has_touch: true)
  wait(500ms)
  tab.set_frame_rate(4)
  var wrong = Set<(Press, Bool, Bool)>()
  for first in Press.all {
    for second in Press.all {
      tab.press("p")
      tab.click("Start over")
      for press in [first, second] {
        wait(250ms)
        push_hop(tab, press)
        wait(250ms)
        hops = whereabouts(tab) == "in the air"
        wait(750ms)
        let_go_of_hop(tab, press)
        wait(250ms)
        hops_again = whereabouts(tab) == "in the air"
        if hops_again or not hops { wrong.add((press, hops, hops_again)) }
      }
    }
  }

  expect wrong == Set()
}

type Pausing = p | escape | buttons

test "a key that's held through a pause steers on, as if there had been none" {
  set_time_limit(10m)
  pausing = each(Pausing.p, Pausing.escape, Pausing.buttons)
  tab = start_show(5, frame_rate: 20)
  tab.key_down("left")
  wait(200ms)
  for button in ["Pause", "Resume"] {
    if pausing == :buttons { tab.click(button) } else { tab.press(pausing.name) }
  }

  wait(1300ms)
  expect whereabouts(tab) == "standing on Fjordania"
  tab.set_frame_rate(4)
  finish_show(tab, from: 1500ms)
  expect tab.is_visible("You caught 0 of 96 bouquets.")
  expect tab.texts(css(".figures dd")) == ["3", "1 of 16", "153 pts"]
}

test "a key that goes down in a pause steers as that ends, unless it has been let go" {
  set_time_limit(120s)
  is_let_go = each(false, true)
  tab = start_show(5, frame_rate: 20)
  wait(200ms)
  tab.press("p")
  tab.key_down("left")
  if is_let_go { tab.key_up("left") }
  tab.press("p")
  wait(1300ms)
  expect whereabouts(tab)
    == if is_let_go { "standing on Glitzerland" } else { "standing on Fjordania" }
}

const ways_to_resume: List<Text> = ["p", "escape", "enter", "space", "Resume", "outside"]

fn resume_by(tab: BrowserTab, way: Str) {
  match way {
    "Resume" => tab.click(way)
    "outside" => {
      tab.point_at(css("dialog"), -50.0, 5.0)
      tab.pointer_down()
      tab.pointer_up()
    }
    else => tab.press(way)
  }

  expect not tab.is_visible("Resume")
}

// The keys that are held are listed oldest first.
fn toggle_a_key(tab: BrowserTab, edit held: List<Text>, edit rng: Rng) {
  key: Text = ["left", "right", "a", "d"][rng.below(4)]
  if held.find(key) is some(at) {
    tab.key_up(key)
    held.remove(at)
  } else {
    tab.key_down(key)
    held.push(key)
  }
}

// The model is given only the keys that are down as the show goes on, and knows of no pause.
test "whatever is pressed before, in and after pauses, the run is that of the same keys with none" {
  set_time_limit(10m)
  var rng = random.new(1), held = List<Text>(), game = Game(5)
  tab = start_show(5)
  while not game.show.is_over() {
    if rng.chance(0.5) { toggle_a_key(tab, edit held, edit rng) }
    hops = rng.chance(0.3)
    if hops { tab.press("up") }
    if rng.chance(0.7) {
      if rng.chance(0.3) { tab.click("Pause") } else { tab.press("p") }
      wait(250ms)
      for _ in 0..rng.below(3) { toggle_a_key(tab, edit held, edit rng) }

      if rng.chance(0.3) { tab.press("w") }
      if rng.chance(0.3) and held.first() is some(key) { tab.key_repeat(key) }
      resume_by(tab, ways_to_resume[rng.below(ways_to_resume.size)])
    }

    wait(2s)
    heading = held.last().map(key => if key is "left" | "a" { -1.0 } else { 1.0 }) else 0.0
    for tick in 0..240 {
      _ = game.advance(Controls { heading, hop: hops and tick == 0 })
    }
  }

  expect tab.is_visible("Play again")
  is_same_run = tab.stored(:local, "runs") == saved_runs(game)
  expect is_same_run
}

test "a key that's down as Start over ends a pause steers the new show" {
  tab = start_show(5, frame_rate: 20)
  tab.press("p")
  tab.key_down("left")
  tab.click("Start over")
  wait(1500ms)
  expect whereabouts(tab) == "standing on Fjordania"
}

// The page hears of no keyup while it's away, and a key that's still down says so by repeating.
test "a key that may have been let go in another window doesn't stick" {
  set_time_limit(180s)
  (is_pressed_in_pause, repeats) = (each(false, true), each(false, true))
  tab = start_show(5, frame_rate: 20)
  if is_pressed_in_pause { tab.press("p") }
  tab.key_down("left")
  tab.hide()
  tab.show()
  if repeats { tab.key_repeat("left") }
  tab.press("p")
  wait(1500ms)
  expect whereabouts(tab) == "standing on {if repeats { "Fjordania" } else { "Glitzerland" }}"
}

test "a finger or the mouse that's held through a pause steers on, unless it has been lifted" {
  set_time_limit(180s)
  (is_finger, is_lifted) = (each(false, true), each(false, true))
  tab = start_show(5, frame_rate: 20)
  if is_finger {
    tab.finger_down(css("canvas"), 900.0, 300.0)
  } else {
    tab.point_at(css("canvas"), 900.0, 300.0)
    tab.pointer_down()
  }

  // It slides over to the first bar during the pause.
  first_bar = tab.bounding_box(css("canvas")).x + 100.0
  tab.press("p")
  x = first_bar - tab.bounding_box(css("dialog")).x
  if is_finger {
    tab.finger_move(css("dialog"), x, 0.0)
  } else {
    tab.point_at(css("dialog"), x, 0.0)
  }

  wait(1s)
  if is_lifted and is_finger { tab.finger_up() }
  if is_lifted and not is_finger { tab.pointer_up() }
  tab.press("p")
  wait(1500ms)
  expect not tab.is_visible("Resume")
  expect whereabouts(tab) == "standing on {if is_lifted { "Glitzerland" } else { "Fjordania" }}"
}
