// Replays of a call, which are all of contest 5.
import test_tabs { BrowserTab, becomes_true, css, wait }
import ./helpers {
  account_rows, color_on_chart, finish_show, ghost_whereabouts, hex, open_contest, open_with_rival,
  pace, picture, standings, start_show, whereabouts,
}
import ./paint/brush { gold }
import ./rules/bouquets { hang_bouquets }
import ./rules/whole_games { untouched_game }

with test_tabs

const slider = "Retrace your journey"
const first_call = "1 Discovia's jury"
const seventh_call = "7 Fjordania's jury"

fn slide_to(tab: BrowserTab, time: Duration) {
  tab.type(slider, "{time.ms() * 120 / 1000}")
  wait(250ms)
}

fn caption(tab: BrowserTab) -> Text { tab.texts(css(".retrace p"))[0] }

// In the seventh call the leader has 33 from the start, so the axis goes up to 109.
fn bouquets_in_seventh_call(tab: BrowserTab) -> Int {
  hang_bouquets(5, 6)
    .count(it => hex(color_on_chart(tab, it.x, 31.8 + it.above_leader, 109.0)) == "#f3dfc1")
}

fn saved_picture(tab: BrowserTab) -> List<u8> {
  earlier = tab.downloads().size
  tab.click("Save picture")
  expect becomes_true(5s, () => tab.downloads().size > earlier)
  tab.downloads()[earlier].body
}

test "the slider winds a call forward and back, and Save picture still gives the closing chart" {
  set_time_limit(300s)
  tab = start_show(5)
  finish_show(tab)
  wait(15s)
  (closing, results, runs) =
    (saved_picture(tab), tab.texts(css(".panel")), tab.stored(:local, "runs"))
  tab.click(seventh_call)
  slide_to(tab, 9s)
  board = "A bar chart: Marzipania 33, Discovia 33, Glitzerland 33, Upper Yodel 28, Balladia 25, San Tremolo 19, Fjordania 16, Kazoostan"
  expect standings(tab) == "{board} 4" and whereabouts(tab) == "standing on Kazoostan"
  expect bouquets_in_seventh_call(tab) == 6 and ghost_whereabouts(tab) is none
  expect hex(color_on_chart(tab, 7.1, 3.5, 109.0)) == "#3fdcd0"
    and hex(color_on_chart(tab, 7.1, 4.5, 109.0)) != "#3fdcd0"
  at_nine = picture(tab)
  slide_to(tab, 11s)
  expect standings(tab) == "{board} 16" and whereabouts(tab) == "in the air"
  expect bouquets_in_seventh_call(tab) == 5 and picture(tab) != at_nine
  slide_to(tab, 9s)
  wait(2s)
  expect picture(tab) == at_nine and caption(tab) == "Call 7, Fjordania's jury: 9.0 s"
  expect saved_picture(tab) == closing and standings(tab).starts_with("A bar chart: Discovia 89,")
  expect tab.value(slider) == "23040" and tab.texts(css(".panel")) == results
  expect tab.stored(:local, "runs") == runs and tab.stored(:local, "records") == `{"bests":[[5,3]]}`
}

test "a call plays once at the show's speed, from a key or a click anywhere on its row" {
  set_time_limit(300s)
  tab = start_show(5)
  finish_show(tab)
  tab.press_in(seventh_call, "enter")
  expect tab.value(slider) == "0" and tab.attribute(slider, "max") == "1440"
  expect tab.is_focused(seventh_call) and tab.attribute(seventh_call, "aria-current") == "true"
  wait(6s)
  expect caption(tab) == "Call 7, Fjordania's jury: 6.0 s"
  wait(9s)
  expect caption(tab) == "Call 7, Fjordania's jury: 12.0 s" and tab.value(slider) == "1440"

  // The last call ends with its totals and tags still up, and not with the closing chart.
  tab.hover("16 Marzipania's public")
  tab.point_at(css(".account tbody tr:nth-child(16)"), 280.0, 10.0)
  tab.pointer_down()
  tab.pointer_up()
  wait(1s)
  expect caption(tab) == "Call 16, Marzipania's public: 1.0 s"
  expect tab.attribute(seventh_call, "aria-current") is none
  slide_to(tab, 12s)
  expect hex(color_on_chart(tab, 0.1, 88.0, 165.0)) == "#ff5f66"
  tab.click("Whole show")
  expect tab.is_focused(slider)
    and caption(tab) == "Call 16, Marzipania's public: 3 bouquets so far"

  // The next show has its own replays.
  tab.click(first_call)
  tab.click("Play again")
  finish_show(tab, holding: "left")
  expect not tab.is_visible("Whole show")
  tab.click(seventh_call)
  slide_to(tab, 9s)
  expect whereabouts(tab) == "standing on Marzipania"
  tab.click("New contest")
  wait(250ms)
  expect not standings(tab).starts_with("A bar chart: Marzipania 33, Discovia 33")
}

test "the slider stops a replay, its row starts it afresh, and none of it reaches the next show" {
  set_time_limit(300s)
  tab = start_show(5)
  finish_show(tab)
  tab.click(seventh_call)
  wait(3s)
  slide_to(tab, 5s)
  wait(3s)
  expect caption(tab) == "Call 7, Fjordania's jury: 5.0 s"
  tab.click(seventh_call)
  expect caption(tab) == "Call 7, Fjordania's jury: 0.0 s"
  wait(2s)
  expect caption(tab) == "Call 7, Fjordania's jury: 2.0 s"
  tab.click("Play again")
  wait(1500ms)
  expect standings(tab).split(',').list().count(bar => bar.ends_with(" 0")) == 8
  expect whereabouts(tab) == "standing on Glitzerland" and pace(tab) == "level"
  expect ghost_whereabouts(tab) == "standing on Glitzerland"
}

// This is how many of 40 points, from 30 to 50 up one column of the first call, have that color.
fn points_on_line(tab: BrowserTab, place: F64, color: Str) -> Int {
  List
    .filled_by(40, i => 30.0 + F64(i) / 2.0)
    .count(points => hex(color_on_chart(tab, place, points, 104.3)) == color)
}

// The twelve throws the untouched run straight up from seventh place.
test "Douze draws a line for that call alone, and the ghost a dashed one if it's on" {
  set_time_limit(300s)
  (is_ghost_on, is_untouched) = each((true, false), (false, false), (false, true))
  tab = open_with_rival(untouched_game())
  if not is_ghost_on { tab.click("Ghost") }
  tab.click("Start the show")
  finish_show(tab, holding: if is_untouched { none } else { "left" })
  tab.click(first_call)
  slide_to(tab, 9s)
  expect points_on_line(tab, 6.5, gold) == 0 and points_on_line(tab, 6.5, "#e4f1ff") == 0
  expect ghost_whereabouts(tab) == if is_ghost_on { "standing on Glitzerland" } else { none }
  slide_to(tab, 10600ms)
  dashes = points_on_line(tab, 6.5, "#e4f1ff")
  expect if is_ghost_on { 10 < dashes < 30 } else { dashes == 0 }
  expect points_on_line(tab, 6.5, gold) == if is_untouched { 40 } else { 0 }
  for button in ["2 Balladia's jury", "Whole show"] {
    tab.click(button)
    wait(250ms)
    expect points_on_line(tab, 6.5, gold) == 0 and points_on_line(tab, 6.5, "#e4f1ff") == 0
  }

  expect ghost_whereabouts(tab) is none and account_rows(tab).size == 17
}

test "with less motion, a replay waits at its start for the slider" {
  set_time_limit(180s)
  tab = open_contest(5)
  tab.set_reduced_motion(true)
  tab.click("Start the show")
  finish_show(tab)
  tab.click(seventh_call)
  wait(250ms)
  at_first = picture(tab)
  wait(3s)
  expect tab.value(slider) == "0" and picture(tab) == at_first
  slide_to(tab, 11s)
  expect whereabouts(tab) == "in the air" and picture(tab) != at_first
}

test "on a phone, choosing a row brings the stage and the slider into view" {
  set_time_limit(180s)
  tab = start_show(5)
  finish_show(tab)
  for (width, height) in [(320, 320), (390, 760), (667, 375)] {
    tab.resize(width, height)
    tab.hover("16 Marzipania's public")
    expect tab.bounding_box(css("canvas")).y < -100.0
    tab.click("16 Marzipania's public")
    wait(500ms)
    caption_box = tab.bounding_box(css(".caption"))
    expect tab.bounding_box(css("canvas")).y > -1.0
      and caption_box.y + caption_box.height <= F64(height)
  }
}
