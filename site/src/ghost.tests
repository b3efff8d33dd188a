// What the ghost does on the stage. These are all in contest 5.
import test_tabs { BrowserTab, TestColor, css, wait }
import ./helpers {
  account_rows, calls_with, color_on_chart, finish_show, frame_time, ghost_whereabouts, hex,
  keep_game, open_contest, open_with_rival, pace, saved_runs, show_time, standings, start_show,
}
import ./ruler { middle_of }
import ./rules/autopilot { autopilot }
import ./rules/whole_games { played, untouched_game }

with test_tabs

// Of all that's in the sky, only the ghost is this pale and this blue.
fn is_pale(color: TestColor) -> Bool { color.b > color.g > color.r > 140 }

// This looks at its cheeks, which are beside the total of a short bar.
fn has_ghost_at(tab: BrowserTab, place: F64, points: F64, ceiling: F64) -> Bool {
  [-0.09, 0.09].all(aside => is_pale(color_on_chart(tab, place + aside, points + 3.6, ceiling)))
}

// These are the places that have an arrow over their middle.
fn arrows(tab: BrowserTab) -> List<Int> {
  List.filled_by(8, place => place).filter(place => {
    hex(tab.color_at(css("canvas"), middle_of(place) + 3.0, 12.0)) == "#e4f1ff"
  })
}

test "the ghost stands in seventh place, and an arrow marks it when it's thrown off the stage" {
  set_time_limit(120s)
  tab = open_with_rival(untouched_game())
  expect ghost_whereabouts(tab) is none
  tab.set_frame_rate(5)
  tab.click("Start the show")
  tab.key_down("left")
  wait(8s)
  expect pace(tab) == "level" and ghost_whereabouts(tab) == "standing on Glitzerland"
  expect has_ghost_at(tab, 6.5, 0.0, 84.0) and arrows(tab) == []
  wait(2600ms)
  expect pace(tab) == "1 behind" and arrows(tab) == [6]

  // The axis is as it would be for Douze alone, with the leader's 12 below a ceiling of 88.
  expect hex(color_on_chart(tab, 0.85, 11.5, 88.0)) == "#b895ff"
  expect hex(color_on_chart(tab, 0.85, 12.5, 88.0)) != "#b895ff"

  // Now only its head is out of sight, and then none of it is.
  wait(200ms)
  expect arrows(tab) == [6]
  wait(400ms)
  expect arrows(tab) == [] and ghost_whereabouts(tab) == "in the air"
}

test "the ghost stops in a pause, starts over with the show, and isn't in the rehearsal" {
  set_time_limit(120s)
  tab = open_with_rival(untouched_game())
  tab.click("Start the show")
  tab.key_down("left")
  wait(9s)
  tab.click("Pause")
  wait(5s)
  expect has_ghost_at(tab, 6.5, 0.0, 84.0) and pace(tab) == "level"
  tab.click("Resume")
  wait(3s)
  expect pace(tab) == "1 behind"
  tab.click("Pause")
  tab.click("Start over")
  tab.key_repeat("left")
  wait(1500ms)
  expect has_ghost_at(tab, 3.5, 0.0, 76.0) and pace(tab) == "level"
  tab.click("Pause")
  tab.click("Leave")
  expect ghost_whereabouts(tab) is none
}

test "an equal show doesn't replace the ghost, and a better one does" {
  set_time_limit(10m)
  tab = start_show(5)
  finish_show(tab, holding: "right")
  expect tab.is_visible("You caught 0 of 96 bouquets.")
  tab.click("Play again")
  finish_show(tab, holding: "left")
  expect tab.is_visible("You caught 0 of 96 bouquets.")
  tab.click("Play again")
  wait(8s)
  expect has_ghost_at(tab, 7.85, 0.0, 84.0)
  wait(3s)
  expect pace(tab) == "1 ahead"
  finish_show(tab, from: 11s)
  expect account_rows(tab).last() == "Total 4 of 16 threw her 3 0"
  expect calls_with(tab, "better") == [1, 2, 7] and calls_with(tab, "worse") == []
  tab.click("Play again")
  tab.key_down("left")
  wait(8s)
  expect has_ghost_at(tab, 6.5, 0.0, 84.0) and not has_ghost_at(tab, 7.85, 0.0, 84.0)
}

test "the same play keeps level with its ghost on every frame" {
  set_time_limit(10m)
  tab = open_with_rival(untouched_game())
  tab.click("Start the show")
  always(() => pace(tab) == "level", () => wait(1500ms))

  // It's behind her, so her head is as yellow as ever.
  expect ghost_whereabouts(tab) == "standing on Glitzerland"
  expect hex(color_on_chart(tab, 3.5, 4.2, 76.0)) == "#ffe14a"
  always(() => pace(tab) == "level", () => wait(show_time - 1500ms - frame_time))
  wait(1s)
  expect tab.is_visible("You caught 3 of 96 bouquets.")
}

// With the best wiped during the show, the page saves it, with every catch and footprint.
test "a ghost that reaches most of the bouquets first changes no vote, catch or footprint" {
  set_time_limit(300s)
  tab = open_with_rival(played(5, autopilot))
  tab.click("Start the show")
  tab.store(:local, "records", none)
  wait(show_time - 1s)
  expect (pace(tab) else "").ends_with(" behind")
  finish_show(tab, from: show_time - 1s)
  expect standings(tab).starts_with("A bar chart: Discovia 89, Glitzerland 83, Marzipania 64,")
  expect tab.stored(:local, "runs") == saved_runs(untouched_game())
}

test "the Ghost switch is there only with a run to race, hides the ghost and the pace, and is remembered" {
  set_time_limit(180s)
  tab = open_contest(5)
  expect not tab.is_visible("Ghost")
  tab.click("Start the show")
  keep_game(tab, untouched_game())
  tab.click("Pause")
  expect not tab.is_visible("Ghost")
  tab.click("Leave")
  expect tab.is_checked("Ghost")
  tab.set_frame_rate(10)
  tab.click("Start the show")
  wait(10300ms)
  tab.click("Pause")
  wait(3s)
  expect pace(tab) == "level" and ghost_whereabouts(tab) == "in the air"
  tab.press_in("Ghost", "space")
  expect pace(tab) is none and ghost_whereabouts(tab) is none and tab.is_visible("Resume")
  tab.reload()
  expect not tab.is_checked("Ghost")
  tab.set_frame_rate(4)
  tab.click("Start the show")
  tab.key_down("left")
  wait(8s)
  expect pace(tab) is none and not has_ghost_at(tab, 6.5, 0.0, 84.0)
  tab.click("Pause")
  tab.click("Ghost")
  wait(250ms)
  expect pace(tab) == "level" and has_ghost_at(tab, 6.5, 0.0, 84.0)
}
