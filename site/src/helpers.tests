import json
import test_tabs { BoundingBox, BrowserTab, TestColor, css, open_blank_tab, wait }
import ./paint/chart { Chart }
import ./ruler { x_at, y_at }
import ./rules/contest { Seed }
import ./rules/game { Game }
import ./rules/records { Records }
import ./rules/run { Run }
import ./rules/runs { Runs }

// A low frame rate makes a test quicker, and at this one the show still keeps its time.
const lowest_frame_rate = 4
pub const frame_time = 1s / lowest_frame_rate

pub const show_time = 192s

pub fn open_contest(
  number: Seed,
  frame_rate: Int = lowest_frame_rate,
  window: (Int, Int) = (1280, 800),
  has_touch: Bool = false,
  browser: Str = "tab",
) -> BrowserTab {
  tab = open_blank_tab(browser: browser)
  if has_touch { tab.add_touch_screen() }
  tab.resize(window.0, window.1)
  tab.visit("/?contest={number}")
  tab.set_frame_rate(frame_rate)
  tab
}

pub fn start_show(
  number: Seed,
  frame_rate: Int = lowest_frame_rate,
  window: (Int, Int) = (1280, 800),
  has_touch: Bool = false,
) -> BrowserTab {
  tab = open_contest(number, frame_rate: frame_rate, window: window, has_touch: has_touch)
  if has_touch { tab.tap("Start the show") } else { tab.click("Start the show") }
  tab
}

// Plays a show `from` the time that it has reached to its end, with a key held or else untouched.
// It then lingers on the results, which take no presses for their first second.
pub fn finish_show(
  tab: BrowserTab,
  from: Duration = 0s,
  holding: Str? = none,
  linger: Duration = 1s,
) {
  if holding is some(key) { tab.key_down(key) }
  wait(show_time - from - frame_time)
  expect tab.is_visible("Pause")
  wait(frame_time)
  expect tab.is_visible("Play again")
  wait(linger)
  if holding is some(key) { tab.key_up(key) }
}

// This is what the page saves for a first game, as keeping.tests shows.
pub fn saved_runs(game: Game) -> Text {
  var runs = Runs()
  runs.enter(Run(game), Records())
  json.encode(runs)
}

// Sets the browser up as if that game had been played in it, which is quicker than playing it.
pub fn keep_game(tab: BrowserTab, game: Game) {
  tab.store(:local, "records", "\{\"bests\":[[{game.show.contest.seed},{game.score()}]]}")
  tab.store(:local, "runs", saved_runs(game))
}

// Opens that game's contest, with its run to race.
pub fn open_with_rival(game: Game) -> BrowserTab {
  tab = open_contest(game.show.contest.seed)
  keep_game(tab, game)
  tab
}

pub fn ghost_whereabouts(tab: BrowserTab) -> Text? {
  (try tab.name_of(css("canvas")).cut_text("The ghost is ").1).cut('.').0
}

pub fn account_rows(tab: BrowserTab) -> List<Text> { tab.texts(css(".account tbody tr")) }

// These are the numbers of the calls whose rows have these words.
pub fn calls_with(tab: BrowserTab, words: Str) -> List<Int> {
  account_rows(tab).filter(row => row.contains(words)).filter_map(row => row.cut(' ').0.to_int())
}

pub fn pace(tab: BrowserTab) -> Text? { tab.texts(css(".pace")).first() }

pub fn hold_key(tab: BrowserTab, key: Str, time: Duration) {
  tab.key_down(key)
  wait(time)
  tab.key_up(key)
}

// This is the first sentence of what a screen reader is told about the canvas.
pub fn standings(tab: BrowserTab) -> Text { tab.name_of(css("canvas")).cut('.').0 }

pub fn whereabouts(tab: BrowserTab) -> Text {
  (tab.name_of(css("canvas")).cut_text("Douze is ").1 else "").replace(".", "")
}

// Plays contest 7 from its start. Douze waits on Marzipania, whose twelve throws her through the
// three highest bouquets of the first call. Then Left keeps her at the edge of the leading bar.
pub fn ride_the_leader(tab: BrowserTab) {
  tab.point_at(css("canvas"), 520.0, 300.0)
  tab.pointer_down()
  wait(12s)
  tab.pointer_up()
  finish_show(tab, from: 12s, holding: "left")
}

// Reads the canvas at a place and a number of points, when `ceiling` is the top of its axis.
pub fn color_on_chart(tab: BrowserTab, place: F64, points: F64, ceiling: F64) -> TestColor {
  tab.color_at(css("canvas"), x_at(place), y_at(points, ceiling))
}

// This is for finding things in a window of any size. Its ceiling is made up.
pub fn chart_of(tab: BrowserTab) -> Chart {
  box = tab.bounding_box(css("canvas"))
  Chart { width: box.width, height: box.height, ceiling: 100.0 }
}

// This samples the first bar's column closely, where any change of the axis shows, and the rest of
// the canvas in a grid.
pub fn picture(tab: BrowserTab) -> List<TestColor> {
  box = tab.bounding_box(css("canvas"))
  column = List.filled_by(150, i => (0.14, F64(i) / 150.0))
  grid = List.filled_by(150, i => (F64(i % 15) / 15.0, F64(i / 15) / 10.0))
  (column + grid).map(((x, y)) => tab.color_at(css("canvas"), x * box.width, y * box.height))
}

pub fn hex(color: TestColor) -> Text { "#{color.r.hex(2)}{color.g.hex(2)}{color.b.hex(2)}" }

// The header's border puts its buttons half a pixel off center.
pub fn is_inside(inner: BoundingBox, outer: BoundingBox) -> Bool {
  outer.x <= inner.x
    and outer.y <= inner.y + 0.5
    and inner.x + inner.width <= outer.x + outer.width
    and inner.y + inner.height <= outer.y + outer.height
}

pub fn middle(box: BoundingBox) -> (F64, F64) {
  (box.x + box.width / 2.0, box.y + box.height / 2.0)
}
