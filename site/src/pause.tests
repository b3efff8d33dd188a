// The table in the pause dialog. These are all in contest 5.
import test_tabs { BoundingBox, BrowserTab, css, role, wait }
import ./helpers {
  account_rows, calls_with, is_inside, keep_game, open_contest, open_with_rival, pace, saved_runs,
  show_time, standings,
}
import ./rules/whole_games { untouched_game }

with test_tabs

const scroller = "dialog .calls"

// Presses the button that sets the show going, and pauses it after this long.
fn play_for(tab: BrowserTab, button: Str, time: Duration, holding: Str? = none) {
  tab.click(button)
  if holding is some(key) { tab.key_down(key) }
  wait(time)
  tab.press("p")
  if holding is some(key) { tab.key_up(key) }
}

fn headings(tab: BrowserTab) -> List<Text> { tab.texts(css("dialog th")) }

test "a pause has the calls so far, which can't be chosen, and end up in the table after the show" {
  set_time_limit(300s)
  tab = open_contest(5)
  play_for(tab, "Start the show", 11s)
  expect tab.is_visible(role(:table, "Call by call"))
  expect headings(tab) == ["Call", "Its twelve", "Caught"]
  expect account_rows(tab)
    == ["1 Discovia's jury Glitzerland threw her 1", "Total 1 of 1 threw her 1"]

  play_for(tab, "Resume", 72s)
  (early, board) = (account_rows(tab), standings(tab))
  expect early.size == 8 and early[1] == "2 Balladia's jury Discovia no throw 1"
  expect early[6..] == ["7 Fjordania's jury Kazoostan threw her 1", "Total 3 of 7 threw her 3"]
  expect tab.count(css("dialog tbody :is(button, a, [tabindex], .row-link)")) == 0
  tab.click(css("dialog tbody tr:nth-child(2)"))
  wait(3s)
  expect tab.is_visible("Resume") and standings(tab) == board and account_rows(tab) == early

  play_for(tab, "Resume", 108s)
  late = account_rows(tab)
  expect late.size == 17 and late[..7] == early[..7] and late[16] == "Total 4 of 16 threw her 3"
  expect tab.stored(:local, "records") is none and tab.stored(:local, "runs") is none

  // The saved run has every catch and footprint, which are those of a show with no pause.
  tab.click("Resume")
  wait(2s)
  expect tab.is_visible("Play again") and account_rows(tab) == late
  expect tab.stored(:local, "records") == `{"bests":[[5,3]]}`
  expect tab.stored(:local, "runs") == saved_runs(untouched_game())
  tab.click("2 Balladia's jury")
  wait(1s)
  expect tab.texts(css(".retrace p")) == ["Call 2, Balladia's jury: 1.0 s"]
}

test "a twelve isn't named until it has landed" {
  set_time_limit(120s)
  tab = open_contest(5)
  play_for(tab, "Start the show", 0s)
  waiting: List<Text> = ["1 Discovia's jury to come 0", "Total 0 of 1 threw her 0"]
  expect account_rows(tab) == waiting
  play_for(tab, "Resume", 9500ms)
  expect account_rows(tab) == waiting
  play_for(tab, "Resume", 500ms)
  expect account_rows(tab)[0] == "1 Discovia's jury Glitzerland threw her 1"
  play_for(tab, "Resume", 3s)
  expect account_rows(tab)[1..] == ["2 Balladia's jury to come 0", "Total 1 of 2 threw her 1"]
}

test "the ghost's figures are its catches by the moment of the pause" {
  set_time_limit(120s)
  tab = open_with_rival(untouched_game())
  tab.set_frame_rate(10)
  play_for(tab, "Start the show", 9800ms, holding: "left")
  expect pace(tab) == "level"
  expect account_rows(tab)
    == ["1 Discovia's jury Glitzerland no throw 0 0", "Total 0 of 1 threw her 0 0"]
  play_for(tab, "Resume", 1200ms)
  expect pace(tab) == "1 behind"
  expect account_rows(tab)
    == ["1 Discovia's jury Glitzerland no throw 0 worse 1", "Total 0 of 1 threw her 0 1"]
}

test "the Ghost column and the marks follow the switch, and starting over clears the table" {
  set_time_limit(120s)
  tab = open_with_rival(untouched_game())
  play_for(tab, "Start the show", 23s, holding: "left")
  raced: List<Text> = [
    "1 Discovia's jury Glitzerland no throw 0 worse 1",
    "2 Balladia's jury Discovia no throw 0 worse 1",
    "Total 0 of 2 threw her 0 2",
  ]

  expect account_rows(tab) == raced and pace(tab) == "2 behind"
  tab.click(role(:switch))
  expect headings(tab) == ["Call", "Its twelve", "Caught"] and pace(tab) is none
  expect account_rows(tab) == [
    "1 Discovia's jury Glitzerland no throw 0",
    "2 Balladia's jury Discovia no throw 0",
    "Total 0 of 2 threw her 0",
  ]

  tab.click(role(:switch))
  expect headings(tab) == ["Call", "Its twelve", "Caught", "Ghost"] and account_rows(tab) == raced
  play_for(tab, "Start over", 11s)
  expect account_rows(tab)
    == ["1 Discovia's jury Glitzerland threw her 1 1", "Total 1 of 1 threw her 1 1"]
}

test "P and Escape resume from every control of the dialog, and after a click on its table" {
  set_time_limit(180s)
  key = each("p", "escape")
  tab = open_with_rival(untouched_game())
  tab.resize(320, 320)
  play_for(tab, "Start the show", 50s)
  for tabs, control in ["Resume", "Start over", "Leave", role(:switch), css(scroller)] {
    for _ in 0..tabs { tab.press("tab") }

    expect tab.is_focused(control)
    tab.press(key)
    expect not tab.is_visible(role(:dialog)) and tab.is_visible("Pause")
    tab.press(key)
  }

  for part in ["h2", "th:first-child", "tbody tr:first-child"] {
    tab.click(css("dialog {part}"))
    tab.press(key)
    expect not tab.is_visible(role(:dialog)) and tab.is_visible("Pause")
    tab.press(key)
  }
}

fn are_controls_in_view(tab: BrowserTab, width: Int, height: Int) -> Bool {
  screen = BoundingBox { x: 0.0, y: 0.0, width: F64(width), height: F64(height) }
  frame = tab.bounding_box(css("dialog"))
  controls = tab.bounding_boxes(css("dialog :is(button, label)"))
  is_inside(frame, screen)
    and controls.size == 4
    and (controls + [tab.bounding_box(css(scroller))]).all(box => is_inside(box, frame))
}

// These are the rows that are whole in the box that scrolls, and clear of its header.
fn rows_in_view(tab: BrowserTab) -> List<Int> {
  (box, header) = (tab.bounding_box(css(scroller)), tab.bounding_box(css("dialog th:first-child")))
  rows = tab.bounding_boxes(css("dialog tbody tr"))
  (top, bottom) = (header.y + header.height - 1.0, box.y + box.height + 1.0)
  List
    .filled_by(rows.size, i => i)
    .filter(i => top <= rows[i].y and rows[i].y + rows[i].height <= bottom)
}

test "the controls are in view in any window, and at 320 by 320 the keyboard reaches every row" {
  set_time_limit(300s)
  tab = open_contest(5, has_touch: each(false, true))
  keep_game(tab, untouched_game())
  tab.resize(320, 320)
  play_for(tab, "Start the show", show_time - 1s)
  expect tab.is_focused("Resume") and are_controls_in_view(tab, 320, 320)
  expect account_rows(tab).last() == "Total 4 of 16 threw her 3 3"
  expect calls_with(tab, "better") == [] and calls_with(tab, "worse") == []

  // The tests' scroll bars take no room, so the first width is what two real ones leave of 320.
  for width in [294, 320, 383, 384, 640, 1280] {
    for height in [320, 479, 480, 800] {
      tab.resize(width, height)
      expect are_controls_in_view(tab, width, height) and rows_in_view(tab).starts_with([0, 1])
      expect not tab.overflows_horizontally(css("dialog, dialog :is(div, th, td)"))
    }
  }

  tab.resize(320, 320)
  for _ in 0..4 { tab.press("tab") }

  var seen = Set.of(rows_in_view(tab))
  for _ in 0..20 {
    tab.press("down")
    wait(250ms)
    for row in rows_in_view(tab) { _ = seen.add(row) }
  }

  expect seen.size == 17 and are_controls_in_view(tab, 320, 320)
  tab.press("escape")
  wait(2s)
  expect tab.is_visible("You caught 3 of 96 bouquets.")
}
