// What the page does for someone who prefers less motion.
import test_tabs { BrowserTab, css, wait }
import ./helpers { chart_of, finish_show, hex, hold_key, picture, show_time, start_show }
import ./rules/countries { Country }

with test_tabs

const slider = "Retrace your journey"

fn stays_the_same(tab: BrowserTab) -> Bool {
  at_first = picture(tab)
  wait(2s)
  picture(tab) == at_first
}

test "with less motion, the closing chart has the whole journey at once, and its slider works" {
  set_time_limit(180s)
  tab = start_show(21)
  tab.set_reduced_motion(true)
  finish_show(tab, linger: 0s)
  expect tab.value(slider) == "23040"
  first_frame = picture(tab)
  expect stays_the_same(tab)
  tab.type(slider, "11520")
  wait(250ms)
  expect tab.has_text(css(".retrace"), "Call 9,") and picture(tab) != first_frame
  tab.type(slider, "23040")
  wait(250ms)
  expect picture(tab) == first_frame
}

test "for everyone else, the journey unrolls for eight seconds" {
  set_time_limit(180s)
  tab = start_show(21)
  finish_show(tab, linger: 0s)
  expect tab.value(slider) == "0" and not stays_the_same(tab)
  wait(2s)
  expect tab.value(slider) == "11520"
  wait(4s)
  expect tab.value(slider) == "23040"
}

// This is the first row of Discovia's outline, in the first place.
fn top_of_winner(tab: BrowserTab) -> Int? {
  chart = chart_of(tab)
  List
    .filled_by(chart.height.to_int_clamped(), y => y)
    .first_where(
      y => hex(tab.color_at(css("canvas"), chart.x(0.85), F64(y))) == Country.discovia.color
    )
}

test "with less motion, nothing on the stage moves by itself, except during the show" {
  set_time_limit(300s)
  (width, height) = each((1280, 800), (568, 320))
  tab = start_show(7)
  tab.resize(width, height)
  tab.set_reduced_motion(true)
  var restless = List<Text>()

  // She rides the leader, so her highest throw comes late and is far above the bars.
  hold_key(tab, "left", show_time - 1s)
  finish_show(tab, from: show_time - 1s, linger: 0s)
  if not stays_the_same(tab) { restless.push("the closing chart") }
  top = top_of_winner(tab)
  for tick in ["0", "21432", "11520"] {
    tab.type(slider, tick)
    wait(250ms)
    if not stays_the_same(tab) or top_of_winner(tab) != top {
      restless.push("the slider at {tick}")
    }
  }

  for buttons in ["Play again,Pause,Leave", "New contest"] {
    for button in buttons.split(',') { tab.click(button) }
    wait(250ms)
    if not stays_the_same(tab) { restless.push(buttons) }
  }

  expect top is not none and restless == []
}

test "asking for less motion ends an unrolling that has begun" {
  set_time_limit(180s)
  tab = start_show(7)
  finish_show(tab, linger: 2s)
  tab.set_reduced_motion(true)
  wait(500ms)
  expect tab.value(slider) == "23040" and stays_the_same(tab)
}
