import test_tabs { wait }
import ./helpers { start_show, whereabouts }

with test_tabs

test "turning the sound off is remembered, and Space then hops and doesn't press that button" {
  tab = start_show(7, frame_rate: 20)
  expect tab.attribute("Sound", "aria-pressed") == "true"
  tab.click("Sound")
  wait(100ms)
  tab.press("space")
  wait(200ms)
  expect whereabouts(tab) == "in the air"
  tab.reload()
  expect tab.attribute("Sound", "aria-pressed") == "false"
}
