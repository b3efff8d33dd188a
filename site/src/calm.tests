// What the page does for someone who prefers less motion.
import test_tabs { BrowserTab, TestColor, css, wait }
import ./helpers { start_show }

with test_tabs

const slider = "Retrace your journey"

// This samples the first bar's column closely, where any change of the axis shows, and the rest of
// the canvas in a grid.
fn picture(tab: BrowserTab) -> List<TestColor> {
  box = tab.bounding_box(css("canvas"))
  column = List.filled_by(150, i => (0.14, F64(i) / 150.0))
  grid = List.filled_by(150, i => (F64(i % 15) / 15.0, F64(i / 15) / 10.0))
  (column + grid).map(((x, y)) => tab.color_at(css("canvas"), x * box.width, y * box.height))
}

fn keeps_still(tab: BrowserTab) -> Bool {
  at_first = picture(tab)
  wait(2s)
  picture(tab) == at_first
}

fn wait_for_closing_chart(tab: BrowserTab) {
  while not tab.is_visible(slider) { wait(250ms) }
}

test "with less motion, the closing chart has the whole journey at once, and its slider works" {
  set_time_limit(180s)
  tab = start_show(frame_rate: 4, contest: 21)
  tab.set_reduced_motion(true)
  wait(191s)
  wait_for_closing_chart(tab)
  expect tab.value(slider) == "23040"
  first_frame = picture(tab)
  expect keeps_still(tab)
  tab.type(slider, "11520")
  wait(250ms)
  expect tab.has_text(css(".retrace"), "Call 9,") and picture(tab) != first_frame
  tab.type(slider, "23040")
  wait(250ms)
  expect picture(tab) == first_frame
}

test "for everyone else, the journey unrolls for eight seconds" {
  set_time_limit(180s)
  tab = start_show(frame_rate: 4, contest: 21)
  wait(191s)
  wait_for_closing_chart(tab)
  expect tab.value(slider) == "0" and not keeps_still(tab)
  wait(2s)
  expect tab.value(slider) == "11520"
  wait(4s)
  expect tab.value(slider) == "23040"
}
