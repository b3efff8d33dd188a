// What a finger or the mouse presses. These are all in contest 5.
import test_tabs { BoundingBox, BrowserTab, css, wait }
import ./helpers { open_contest, open_contest_on_touch_screen }

with test_tabs

type Pointer = finger | mouse

fn middle(box: BoundingBox) -> (F64, F64) { (box.x + box.width / 2.0, box.y + box.height / 2.0) }

// This goes down on whatever is at that point of the window.
fn put_down(tab: BrowserTab, pointer: Pointer, at: (F64, F64)) {
  studio = tab.bounding_box(css("main"))
  (x, y) = (at.0 - studio.x, at.1 - studio.y)
  if pointer == :finger { return tab.finger_down(css("main"), x, y) }
  tab.point_at(css("main"), x, y)
  tab.pointer_down()
}

fn lift(tab: BrowserTab, pointer: Pointer) {
  if pointer == :finger { tab.finger_up() } else { tab.pointer_up() }
}

// The results come with the frame that ends this wait.
fn play_to_end(tab: BrowserTab, button: Str) {
  tab.press_in(button, "enter")
  wait(191750ms)
  expect tab.is_visible("Pause")
  wait(250ms)
  expect has_results(tab)
}

fn has_results(tab: BrowserTab) -> Bool {
  tab.address() == "/?contest=5"
    and tab.is_visible("You caught 3 of 96 bouquets.")
    and tab.is_visible("Retrace your journey")
}

test "late taps where Hop was leave the results, and a later one opens a new contest" {
  set_time_limit(300s)
  tab = open_contest_on_touch_screen(412, 780)
  tab.tap("Start the show")
  hop = middle(tab.bounding_box("Hop"))
  wait(192s)
  for gap in [100ms, 300ms, 400ms] {
    wait(gap)
    put_down(tab, :finger, hop)
    lift(tab, :finger)
    expect has_results(tab)
  }

  wait(1200ms)
  tab.tap("New contest")
  expect tab.is_visible("Start the show") and tab.address() != "/?contest=5"
}

test "late presses where the stage was leave the results, even one that lifts after the second" {
  set_time_limit(300s)
  pointer = each(Pointer.finger, Pointer.mouse)
  tab = if pointer == :finger { open_contest_on_touch_screen(820, 1180) } else { open_contest() }
  if pointer == :mouse { tab.resize(960, 1040) }
  at = (200.0, if pointer == :finger { 935.0 } else { 857.0 })
  play_to_end(tab, "Start the show")
  for (gap, hold) in [(400ms, 0ms), (500ms, 300ms)] {
    wait(gap)
    put_down(tab, pointer, at)
    wait(hold)
    lift(tab, pointer)
    expect has_results(tab)
  }

  // The same press is taken now, so those were on a button.
  put_down(tab, pointer, at)
  lift(tab, pointer)
  expect tab.is_visible("Pause")
}
