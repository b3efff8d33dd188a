// What a finger or the mouse presses as the results appear. These are all in contest 5.
import random
import test_tabs { BrowserTab, css, wait }
import ../helpers { finish_show, keep_game, middle, open_contest, show_time, start_show }
import ../rules/whole_games { untouched_game }

with test_tabs

type Pointer = finger | mouse

// This goes down on whatever is at that point of the window.
fn put_down(tab: BrowserTab, pointer: Pointer, at: (F64, F64)) {
  studio = tab.bounding_box(css("main"))
  (x, y) = (at.0 - studio.x, at.1 - studio.y)
  if pointer == :finger { return tab.finger_down(css("main"), x, y) }
  tab.point_at(css("main"), x, y)
  tab.pointer_down()
}

fn lift(tab: BrowserTab, pointer: Pointer) {
  if pointer == :finger { tab.finger_up() } else { tab.pointer_up() }
}

fn has_results(tab: BrowserTab) -> Bool {
  tab.address() == "/?contest=5"
    and tab.is_visible("You caught 3 of 96 bouquets.")
    and tab.is_visible("Retrace your journey")
}

test "late taps where Hop was leave the results, and a later one opens a new contest" {
  set_time_limit(300s)
  tab = start_show(5, window: (412, 780), has_touch: true)
  hop = middle(tab.bounding_box("Hop"))
  finish_show(tab, linger: 0s)
  for gap in [100ms, 300ms, 400ms] {
    wait(gap)
    put_down(tab, :finger, hop)
    lift(tab, :finger)
    expect has_results(tab)
  }

  wait(1200ms)
  tab.tap("New contest")
  expect tab.is_visible("Start the show") and tab.address() != "/?contest=5"
}

test "an early tap works on Sound alone, and Play again takes one just after the second" {
  set_time_limit(300s)
  tab = open_contest(5, window: (412, 780), has_touch: true)
  tab.press_in("Start the show", "enter")
  finish_show(tab, linger: 0s)
  expect has_results(tab)
  wait(250ms)
  for button in ["Sound", "Play again", "New contest"] { tab.tap(button) }

  expect tab.attribute("Sound", "aria-pressed") == "false" and has_results(tab)
  wait(900ms)
  tab.tap("Play again")
  expect tab.is_visible("Pause")
}

test "late presses where the stage was leave the results, even one that lifts after the second" {
  set_time_limit(300s)
  pointer = each(Pointer.finger, Pointer.mouse)
  window = if pointer == :finger { (820, 1180) } else { (960, 1040) }
  tab = open_contest(5, window: window, has_touch: pointer == :finger)
  at = (200.0, if pointer == :finger { 935.0 } else { 857.0 })
  tab.press_in("Start the show", "enter")
  finish_show(tab, linger: 0s)
  expect has_results(tab)
  for (gap, hold) in [(400ms, 0ms), (500ms, 300ms)] {
    wait(gap)
    put_down(tab, pointer, at)
    wait(hold)
    lift(tab, pointer)
    expect has_results(tab)
  }

  // The same press is taken now, so those were on a button.
  put_down(tab, pointer, at)
  lift(tab, pointer)
  expect tab.is_visible("Pause")
}

// These are the middles of those that are in view, which on a wide screen include some calls.
fn result_controls(tab: BrowserTab, height: Int) -> List<(F64, F64)> {
  tab.bounding_boxes(css(":is(.caption, .panel) :is(button, input, label, .calls td:last-child)"))
    .map(middle)
    .filter(at => at.1 < F64(height))
}

// With less motion preferred, none of this changes unless something is pressed.
fn all_of_results(tab: BrowserTab) -> (Text, Bool, Text?, Int) {
  (tab.screen(), tab.is_focused(css(".verdict")), tab.copied(), tab.downloads().size)
}

test "no early press or drag on any control of the results does anything, and a later one does" {
  set_time_limit(300s)
  (width, height) = each((412, 780), (820, 1180), (1280, 1000))
  tab = open_contest(5, window: (width, height), has_touch: true)
  tab.set_reduced_motion(true)
  tab.press_in("Start the show", "enter")
  finish_show(tab, linger: 0s)
  expect has_results(tab)
  (untouched, controls) = (all_of_results(tab), result_controls(tab, height))
  expect controls.size >= 4
  for gap in [0ms, 990ms] {
    wait(gap)
    for pointer in Pointer.all {
      for at in controls {
        put_down(tab, pointer, at)
        lift(tab, pointer)
        expect all_of_results(tab) == untouched
      }

      drag_slider(tab, pointer)
      expect all_of_results(tab) == untouched
    }
  }

  wait(20ms)
  expect all_of_results(tab) == untouched
  for pointer in Pointer.all {
    tab.type("Retrace your journey", "23040")
    drag_slider(tab, pointer)
    expect tab.value("Retrace your journey") == "0"
  }
}

fn drag_slider(tab: BrowserTab, pointer: Pointer) {
  box = tab.bounding_box(css("#retrace"))
  put_down(tab, pointer, middle(box))
  if pointer == :finger {
    tab.finger_move(css("#retrace"), 1.0, box.height / 2.0)
  } else {
    tab.point_at(css("#retrace"), 1.0, box.height / 2.0)
  }

  lift(tab, pointer)
}

// Each show has a press that spans its end, and then one that spans the end of the second after it.
test "an early press does nothing, wherever it went down and whenever it's lifted" {
  set_time_limit(10m)
  pointer = each(Pointer.finger, Pointer.mouse)
  tab = open_contest(5, window: (412, 780), has_touch: true)
  tab.set_reduced_motion(true)
  keep_game(tab, untouched_game())
  tab.press_in("Start the show", "enter")
  finish_show(tab, linger: 0s)
  expect has_results(tab)
  var rng = random.new(1)
  for at in result_controls(tab, 780) {
    tab.press_in("Play again", "enter")
    wait(show_time - 100ms)
    put_down(tab, pointer, at)
    wait(100ms)
    untouched = all_of_results(tab)
    lag = Duration.from_ms(rng.below(300))
    wait(lag)
    lift(tab, pointer)
    expect has_results(tab) and all_of_results(tab) == untouched
    wait(900ms - lag)
    put_down(tab, pointer, at)
    wait(Duration.from_ms(rng.between(150, 2000)))
    lift(tab, pointer)
    wait(1s)
    expect has_results(tab) and all_of_results(tab) == untouched
  }
}

test "an early finger that's still down holds up neither the keyboard nor a later click" {
  set_time_limit(300s)
  tab = open_contest(5)
  tab.press_in("Start the show", "enter")
  finish_show(tab, linger: 0s)
  expect has_results(tab)
  tab.finger_down("Play again", 10.0, 10.0)
  tab.press_in("1 Discovia's jury", "enter")
  expect tab.is_visible("Whole show")
  wait(2s)
  tab.click("Whole show")
  expect not tab.is_visible("Whole show")
  tab.finger_up()
  expect has_results(tab)

  // An assistive tool may send a click and nothing else.
  wait(1s)
  tab.fire_event("Play again", "click")
  expect tab.is_visible("Pause")
}

// On a phone, the notice comes up where Hop was.
test "an early tap doesn't dismiss the notice of a best that couldn't be saved" {
  set_time_limit(300s)
  tab = open_contest(5, window: (412, 780), has_touch: true)
  tab.set_storage_full(true)
  tab.press_in("Start the show", "enter")
  finish_show(tab, linger: 0s)
  expect has_results(tab)
  wait(500ms)
  for button in ["OK", "Dismiss"] { tab.tap(button) }

  wait(1s)
  expect tab.is_visible("Dismiss")
  tab.tap("OK")
  wait(1s)
  expect not tab.is_visible("Dismiss")
}
