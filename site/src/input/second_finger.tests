// What a finger presses while another is down. These are all in contest 5.
import test_tabs { BrowserTab, css, wait }
import ../helpers { keep_game, middle, open_contest, start_show, whereabouts }
import ../rules/whole_games { untouched_game }

with test_tabs

// The first finger steers to the left.
fn steer_on_phone() -> BrowserTab {
  tab = start_show(5, frame_rate: 20, window: (390, 780), has_touch: true)
  tab.finger_down(css("canvas"), 50.0, 300.0)
  tab
}

test "a second finger pauses the show, which stays paused as they lift in either order" {
  set_time_limit(120s)
  order = each([2, 1], [1, 2])
  tab = steer_on_phone()
  tab.finger_down("Pause", 15.0, 15.0, finger: 2)
  for finger in order { tab.finger_up(finger: finger) }

  wait(1s)
  expect tab.is_focused("Resume")
  tab.tap("Resume")
  wait(1s)
  expect not tab.is_visible("Resume") and whereabouts(tab) == "standing on Glitzerland"
  tab.tap("Pause")
  wait(1s)
  expect tab.is_focused("Resume")
}

// Both switches are on, and the show has just begun.
fn start_afresh(tab: BrowserTab, is_paused: Bool) {
  for key in ["sound", "ghost"] { tab.store(:local, key, none) }

  if not tab.is_visible("Start the show") {
    if not tab.is_visible("Resume") { tab.press("p") }
    tab.click("Leave")
  }

  tab.press_in("Start the show", "enter")
  wait(1s)
  if is_paused { tab.press("p") }
}

// The second look is after a hop has ended, and the first award has landed unless the show is new.
fn aftermath(tab: BrowserTab) -> List<Text> {
  [250ms, 750ms].map(time => {
    wait(time)
    tab.screen()
  })
}

// A finger that's down has its number here, and one that lifts has its negative.
const overlaps = [[1, 2, -2, -1], [1, 2, -1, -2], [2, 1, -2, -1], [2, 1, -1, -2]]

test "each control of a show or a pause answers a finger that has company as it does a lone one" {
  set_time_limit(10m)
  is_paused = each(false, true)
  tab = open_contest(5, window: (390, 780), has_touch: true)
  keep_game(tab, untouched_game())
  start_afresh(tab, is_paused)
  (area, ground) = if is_paused { ("dialog", "dialog h2") } else { ("main", "canvas") }
  controls = tab.bounding_boxes(css("{area} :is(button, label)")).map(middle)
  expect controls.size == if is_paused { 4 } else { 3 }
  ignored = aftermath(tab)
  for (x, y) in controls {
    start_afresh(tab, is_paused)
    frame = tab.bounding_box(css(area))
    tab.finger_down(css(area), x - frame.x, y - frame.y)
    tab.finger_up()
    answered = aftermath(tab)
    expect answered != ignored
    for overlap in overlaps {
      start_afresh(tab, is_paused)
      for step in overlap {
        match step {
          // On the stage, this is over Douze's own bar.
          1 => tab.finger_down(css(ground), 180.0, 10.0)
          2 => tab.finger_down(css(area), x - frame.x, y - frame.y, finger: 2)
          else => tab.finger_up(finger: -step)
        }
      }

      expect aftermath(tab) == answered
    }
  }
}

test "a second finger that's held on Hop hops once, and one that slides off Pause doesn't pause" {
  set_time_limit(120s)
  tab = steer_on_phone()
  tab.finger_move(css("canvas"), 180.0, 300.0)
  tab.finger_down("Hop", 15.0, 15.0, finger: 2)
  wait(1s)
  tab.finger_up(finger: 2)
  wait(200ms)
  expect whereabouts(tab) == "standing on Glitzerland"
  tab.finger_down("Pause", 15.0, 15.0, finger: 2)
  tab.finger_move("Pause", 15.0, 200.0, finger: 2)
  tab.finger_up(finger: 2)
  expect not tab.is_visible("Resume")
}

test "a steering finger may move during the tap on Pause, and presses nothing that opens under it" {
  set_time_limit(120s)
  tab = steer_on_phone()
  tab.finger_down("Pause", 15.0, 15.0, finger: 2)
  tab.finger_move(css("canvas"), 300.0, 400.0)
  tab.finger_up(finger: 2)
  tab.finger_move("Leave", 15.0, 15.0)
  tab.finger_up()
  wait(1s)
  expect tab.is_focused("Resume")
}
