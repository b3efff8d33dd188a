import json
import test_tabs { BoundingBox, BrowserTab, TestColor, css, open_blank_tab, wait }
import ./rules/game { Game }
import ./rules/records { Records }
import ./rules/run { Run }
import ./rules/runs { Runs }
import ./rules/contest { Seed }

// A low frame rate makes a test quicker, and at this one the show still keeps its time.
const lowest_frame_rate = 4

pub fn open_contest(
  number: Seed,
  frame_rate: Int = lowest_frame_rate,
  window: (Int, Int) = (1280, 800),
  has_touch: Bool = false,
  browser: Str = "tab",
) -> BrowserTab {
  tab = open_blank_tab(browser: browser)
  if has_touch { tab.add_touch_screen() }
  tab.resize(window.0, window.1)
  tab.visit("/?contest={number}")
  tab.set_frame_rate(frame_rate)
  tab
}

pub fn start_show(
  number: Seed,
  frame_rate: Int = lowest_frame_rate,
  window: (Int, Int) = (1280, 800),
  has_touch: Bool = false,
) -> BrowserTab {
  tab = open_contest(number, frame_rate: frame_rate, window: window, has_touch: has_touch)
  if has_touch { tab.tap("Start the show") } else { tab.click("Start the show") }
  tab
}

// Presses the button that starts a show, and plays to its end with a key held, or else untouched.
pub fn play_show(tab: BrowserTab, button: Str, holding: Str? = none) {
  tab.click(button)
  if holding is some(key) { hold_key(tab, key, 193s) } else { wait(193s) }
}

// This is what the page saves for a first game, as keeping.tests shows.
pub fn saved_runs(game: Game) -> Text {
  var runs = Runs()
  runs.enter(Run(game), Records())
  json.encode(runs)
}

// Sets the browser up as if that game had been played in it, which is quicker than playing it.
pub fn keep_game(tab: BrowserTab, game: Game) {
  tab.store(:local, "records", "\{\"bests\":[[{game.show.contest.seed},{game.score()}]]}")
  tab.store(:local, "runs", saved_runs(game))
}

// Opens that game's contest, with its run to race.
pub fn open_with_rival(game: Game) -> BrowserTab {
  tab = open_contest(game.show.contest.seed)
  keep_game(tab, game)
  tab
}

pub fn ghost_whereabouts(tab: BrowserTab) -> Text? {
  (try tab.name_of(css("canvas")).cut_text("The ghost is ").1).cut('.').0
}

pub fn account_rows(tab: BrowserTab) -> List<Text> { tab.texts(css(".account tbody tr")) }

// These are the numbers of the calls whose rows have these words.
pub fn calls_with(tab: BrowserTab, words: Str) -> List<Int> {
  account_rows(tab).filter(row => row.contains(words)).filter_map(row => row.cut(' ').0.to_int())
}

pub fn pace(tab: BrowserTab) -> Text? { tab.texts(css(".pace")).first() }

pub fn hold_key(tab: BrowserTab, key: Str, time: Duration) {
  tab.key_down(key)
  wait(time)
  tab.key_up(key)
}

// This is the first sentence of what a screen reader is told about the canvas.
pub fn standings(tab: BrowserTab) -> Text { tab.name_of(css("canvas")).cut('.').0 }

pub fn whereabouts(tab: BrowserTab) -> Text {
  (tab.name_of(css("canvas")).cut_text("Douze is ").1 else "").replace(".", "")
}

// Waits on Marzipania, whose twelve throws Douze through the three highest bouquets of the first
// call.
fn ride_first_twelve(tab: BrowserTab) {
  tab.point_at(css("canvas"), 520.0, 300.0)
  tab.pointer_down()
  wait(12s)
  tab.pointer_up()
}

// After that, Left is held to the end, which keeps her at the edge of whichever bar is leading.
pub fn finish_show(records: Str? = none) -> BrowserTab {
  tab = start_show(7)
  tab.store(:local, "records", records)
  ride_first_twelve(tab)
  hold_key(tab, "left", 181s)
  tab
}

// Reads the canvas at a place and a number of points, when `ceiling` is the top of its axis.
pub fn color_on_chart(tab: BrowserTab, place: F64, points: F64, ceiling: F64) -> TestColor {
  floor = tab.bounding_box(css("canvas")).height - 96.0
  tab.color_at(css("canvas"), 48.0 + place * 112.5, floor * (1.0 - points / ceiling))
}

// This samples the first bar's column closely, where any change of the axis shows, and the rest of
// the canvas in a grid.
pub fn picture(tab: BrowserTab) -> List<TestColor> {
  box = tab.bounding_box(css("canvas"))
  column = List.filled_by(150, i => (0.14, F64(i) / 150.0))
  grid = List.filled_by(150, i => (F64(i % 15) / 15.0, F64(i / 15) / 10.0))
  (column + grid).map(((x, y)) => tab.color_at(css("canvas"), x * box.width, y * box.height))
}

pub fn hex(color: TestColor) -> Text { "#{color.r.hex(2)}{color.g.hex(2)}{color.b.hex(2)}" }

// The header's border puts its buttons half a pixel off center.
pub fn is_inside(inner: BoundingBox, outer: BoundingBox) -> Bool {
  outer.x <= inner.x
    and outer.y <= inner.y + 0.5
    and inner.x + inner.width <= outer.x + outer.width
    and inner.y + inner.height <= outer.y + outer.height
}

pub fn middle(box: BoundingBox) -> (F64, F64) {
  (box.x + box.width / 2.0, box.y + box.height / 2.0)
}
