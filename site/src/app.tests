import test_tabs { BoundingBox, BrowserTab, css, open_tab, role, wait }
import ./helpers {
  calls_with, finish_show, is_inside, keep_game, open_contest, pace, standings, start_show,
}
import ./rules/autopilot { autopilot }
import ./rules/whole_games { played }

with test_tabs

const empty_board = "A bar chart: Fjordania 0, Marzipania 0, Upper Yodel 0, Glitzerland 0, San Tremolo 0, Balladia 0, Discovia 0, Kazoostan 0"

test "the rehearsal leaves nothing behind when the show starts" {
  tab = open_tab("/?contest=7")
  wait(500ms)
  expect tab.is_visible("Contest no. 7") and standings(tab) != empty_board
  tab.press("enter")
  expect standings(tab) == empty_board and tab.texts(css(".score")) == ["0 bouquets"]
}

test "an address with no usable number opens the contest of the day" {
  tab = open_tab(each("/", "/?contest=0", "/?contest=100000", "/?contest=abba"))

  // The tests' date, 2027-03-01, is 20,878 days after the first of 1970.
  expect tab.is_visible("Contest no. 20879")
}

test "no vote is announced during a pause" {
  key = each("p", "escape")
  tab = start_show(7, frame_rate: 20)
  tab.press(key)
  wait(5s)
  expect tab.is_visible(role(:dialog)) and standings(tab) == empty_board
  tab.press(key)
  wait(2s)
  expect not tab.is_visible(role(:dialog)) and standings(tab) != empty_board
}

test "holding Escape pauses the show, and doesn't start it again" {
  tab = start_show(7, frame_rate: 20)
  tab.key_down("escape")
  tab.key_repeat("escape")
  expect tab.is_visible(role(:dialog))
}

test "the browser's shortcut for printing doesn't end a pause" {
  tab = start_show(7, frame_rate: 20)
  tab.press("p")
  tab.press("ctrl+p")
  expect tab.is_visible(role(:dialog))
}

test "only a fresh press of P or Escape, with no command key, begins or ends a pause" {
  set_time_limit(180s)
  (key, starts_paused) = (each("p", "escape", "left", "w"), each(false, true))
  tab = start_show(7)
  if starts_paused { tab.click("Pause") }
  for modifier in ["ctrl", "alt", "meta"] {
    tab.press("{modifier}+{key}")
    expect tab.is_visible(role(:dialog)) == starts_paused
  }

  ends_paused = if key is "p" | "escape" { not starts_paused } else { starts_paused }
  tab.key_down(key)
  for _ in 0..4 {
    expect tab.is_visible(role(:dialog)) == ends_paused
    tab.key_repeat(key)
  }
}

test "P and Escape open no pause on the opening screen, or in the results" {
  set_time_limit(180s)
  tab = open_contest(5)
  expect_no_pause(tab)
  tab.click("Start the show")
  finish_show(tab)
  expect_no_pause(tab)
  expect tab.is_visible("Play again")
}

fn expect_no_pause(tab: BrowserTab) {
  for key in ["p", "escape"] {
    tab.press(key)
    expect not tab.is_visible(role(:dialog)) and tab.is_visible("New contest")
  }
}

test "leaving the tab pauses the show" {
  tab = start_show(7, frame_rate: 20)
  tab.hide()
  tab.show()
  wait(3s)
  expect tab.is_visible("Resume") and standings(tab) == empty_board
}

test "starting over clears the board, and plays the same votes again" {
  tab = start_show(7, frame_rate: 20)
  wait(6s)
  first_time = standings(tab)
  tab.click("Pause")
  tab.click("Start over")
  expect standings(tab) == empty_board
  wait(6s)
  expect standings(tab) == first_time
}

test "a new contest has its own number, which a reload keeps, and its own best" {
  tab = open_tab("/?contest=7")
  tab.store(:local, "records", `{"bests":[[7,1]]}`)
  expect tab.is_visible("Your best here is 1 bouquet.")
  tab.click("New contest")
  number = tab.address().strip_prefix("/?contest=") else panic("the address names the contest")
  tab.reload()
  expect number != "7" and tab.is_visible("Contest no. {number}")
  expect not tab.is_visible("Your best here is 1 bouquet.")
}

test "a show that's left halfway sets no record, and unreadable records don't stop the next" {
  tab = start_show(7, frame_rate: 20)
  tab.click("Pause")
  tab.click("Leave")
  expect tab.is_focused("Start the show") and tab.stored(:local, "records") is none
  tab.store(:local, "records", "nonsense")
  tab.reload()
  tab.click("Start the show")
  expect standings(tab) == empty_board
}

test "clicking and typing at random breaks nothing" {
  set_time_limit(180s)
  tab = start_show(7)
  tab.run_random_steps(40)
}

test "on a phone, the stage comes back into view when the show starts" {
  tab = open_tab("/?contest=7")
  tab.resize(390, 700)
  tab.scroll_by(css(".start-bar"), 0.0, 300.0)
  expect tab.bounding_box(css("canvas")).y < 0.0
  tab.click("Start the show")
  wait(500ms)
  expect tab.bounding_box(css("canvas")).y > 0.0
}

test "on a phone that's 320 pixels wide, the Start and Hop buttons aren't cut off" {
  tab = open_contest(7, window: (320, 568), has_touch: true)
  expect not tab.bounding_box("Start the show").overlaps(tab.bounding_box(css(".panel")))
  tab.tap("Start the show")
  hop = tab.bounding_box("Hop")
  expect hop.y + hop.height <= 568.0
}

test "in any window from 320 by 320, no control is cut off, and all that's used in play is in view" {
  set_time_limit(300s)
  tab = open_contest(7, has_touch: true)
  expect sizes_that_cut_off(tab, is_playing: false) == []
  tab.tap("Start the show")
  expect sizes_that_cut_off(tab, is_playing: true) == []

  // Some callers have longer names and greetings than others.
  for _ in 0..15 {
    wait(12s)
    expect sizes_that_cut_off(tab, is_playing: true, widths: [320, 640]) == []
  }

  finish_show(tab, from: 180s)
  expect tab.is_visible("Play again") and sizes_that_cut_off(tab, is_playing: false) == []
  tab.tap("{calls_with(tab, "San Tremolo's public")[0]} San Tremolo's public")
  wait(12s)
  expect tab.is_visible("Whole show") and sizes_that_cut_off(tab, is_playing: false) == []
}

// This contest has the longest number, and its rival ends far ahead.
test "in any window from 320 by 320, the Ghost switch and the pace fit, and take nothing from the stage" {
  set_time_limit(10m)
  tab = open_contest(99_999, has_touch: true)
  keep_game(tab, played(99_999, autopilot))
  expect tab.is_visible("Ghost") and sizes_that_cut_off(tab, is_playing: false) == []
  tab.resize(320, 320)
  tab.tap("Start the show")
  wait(60s)
  expect (pace(tab) else "").size == "10 behind".size
  expect sizes_that_cut_off(tab, is_playing: true) == []
  with_pace = stage_heights(tab)
  tab.resize(320, 320)
  tab.tap("Pause")
  screen = BoundingBox { x: 0.0, y: 0.0, width: 320.0, height: 320.0 }
  expect tab.bounding_boxes(css("dialog, dialog :is(button, label)"))
    .all(box => is_inside(box, screen))
  tab.tap("Ghost")
  expect pace(tab) is none and stage_heights(tab) == with_pace
}

fn stage_heights(tab: BrowserTab) -> List<F64> {
  [(320, 320), (384, 480), (640, 320), (1280, 800)].map(((width, height)) => {
    tab.resize(width, height)
    tab.bounding_box(css("canvas")).height
  })
}

// These are common phones' widths, and those next to where the styles change.
const window_widths = [320, 344, 360, 383, 384, 568, 639, 640, 832, 1087, 1088]

fn sizes_that_cut_off(
  tab: BrowserTab,
  is_playing: Bool,
  widths: [Int] = window_widths,
) -> List<(Int, Int)> {
  sizes = widths.flat_map(width => [320, 479, 480, 800].map(height => (width, height)))
  sizes.filter(((width, height)) => {
    tab.resize(width, height)

    // At other times, the player is free to scroll.
    (top, reach) = (tab.bounding_box(css("main")).y, if is_playing { F64(height) } else { 1e4 })
    screen = BoundingBox { x: 0.0, y: top, width: F64(width), height: reach }
    ["header", ".caption"].any(part => {
      frame = tab.bounding_box(css(part))
      pieces = tab.bounding_boxes(css("{part} :is(button, input, label, h2, p, li)"))
      not (is_inside(frame, screen) and pieces.all(piece => is_inside(piece, frame)))
    })
  })
}
