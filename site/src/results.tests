import test_tabs { BrowserTab, TestColor, css, wait }
import ./helpers { color_on_chart, finish_show, hex, hold_key, ride_the_leader, start_show }
import ./ruler { x_at, y_at }
import ./rules/contest { Seed }
import ./rules/game { Game }
import ./rules/journey { Spot }
import ./rules/mascot { Controls }
import ./rules/timetable { show_ticks }
import ./rules/whole_games { played }

with test_tabs

test "the results list the standings and the player's figures" {
  set_time_limit(180s)
  tab = start_show(7)
  ride_the_leader(tab)
  expect tab.is_visible("Discovia wins contest no. 7")

  // These were added up by hand from the sixteen ballots.
  expect tab.texts(css(".standings tbody tr")) == [
    "1 Discovia 53 57 110",
    "2 San Tremolo 31 33 64",
    "3 Glitzerland 29 30 59",
    "4 Marzipania 31 27 58",
    "5 Kazoostan 34 23 57",
    "6 Upper Yodel 22 26 48",
    "7 Fjordania 21 21 42",
    "8 Balladia 11 15 26",
  ]

  // She rode Marzipania's first twelve, and the six twelves and two eights that Discovia won while
  // it led. The last of those threw her 77 points above a total of 109, less a little for rounding.
  expect tab.texts(css(".verdict")) == ["Stagehand You caught 3 of 96 bouquets."]
  expect tab.texts(css(".figures dd")) == ["9", "7 of 16", "185 pts"]

  // A hop that comes too late doesn't sweep the results away.
  tab.press("space")
  tab.click("Play again")
  expect tab.texts(css(".score")) == ["0 bouquets"] and tab.has_text(css(".caller"), "call 1 of 16")
}

test "a tie for first has one winner and one crown, and a sentence says why" {
  set_time_limit(300s)
  (contest, words, top_rows) = each(
    (
      21,
      "Fjordania wins contest no. 21 Fjordania and Balladia tied on 82 points. Fjordania got there first.",
      "1 Fjordania 82, 2 Balladia 82",
    ),
    (
      482,
      "Marzipania wins contest no. 482 Marzipania, Fjordania and Balladia tied on 78 points. Marzipania got there first.",
      "1 Marzipania 78, 2 Fjordania 78, 3 Balladia 78",
    ),
    (
      788,
      "Marzipania wins contest no. 788 Marzipania, San Tremolo, Discovia and Kazoostan tied on 74 points. Marzipania got there first.",
      "1 Marzipania 74, 2 San Tremolo 74, 3 Discovia 74, 4 Kazoostan 74",
    ),
    (42, "Kazoostan wins contest no. 42", "1 Kazoostan 88, 2 Balladia 67"),
  )
  tab = start_show(contest)
  finish_show(tab)
  expect tab.texts(css(".winner")) == [words]
  (entrants, totals) =
    (tab.texts(css(".entrant")), tab.texts(css(".standings tbody td:last-child")))
  expect List.filled_by(8, i => "{entrants[i]} {totals[i]}").join(", ").starts_with(top_rows)
  tab.type("Retrace your journey", "0")
  wait(250ms)
  expect List.filled_by(8, place => place).filter(place => has_crown(tab, place)) == [0]
}

fn has_crown(tab: BrowserTab, place: Int) -> Bool {
  any row in 0..56 {
    hex(color_on_chart(tab, F64(place) + 0.5, F64(row), 56.0)) == "#ffd45e"
  }
}

test "the closing chart traces the journey over the standings, as far as the slider says" {
  set_time_limit(180s)
  tab = start_show(7)
  ride_the_leader(tab)
  wait(8s)
  ceiling = 185.3 * 1.2
  expect tab.texts(css(".retrace p")) == ["Call 16, Fjordania's public: 3 bouquets so far"]
  expect tab.value("Retrace your journey") == "23040"
  expect hex(color_on_chart(tab, 1.5, 64.0, ceiling)) == "#ff9a4d"
  expect hex(color_on_chart(tab, 7.5, 26.0, ceiling)) == "#6f8bff"

  // The winner's bar is outlined too, and wears the crown.
  expect hex(color_on_chart(tab, 0.8, 110.0, ceiling)) == "#ff5f66"
  expect hex(color_on_chart(tab, 0.5, 114.0, ceiling)) == "#ffd45e"

  // Her last throws went straight up the left edge, and her first went up at 4.2.
  expect is_traced(tab, 0.15, 175.0, ceiling) and not is_traced(tab, 0.15, 195.0, ceiling)
  expect is_traced(tab, 4.196, 85.0, ceiling) and not is_traced(tab, 5.0, 85.0, ceiling)

  // The highest bouquet that she caught hung beside that line, 63 points above a leader with 12.
  expect is_traced(tab, 4.454, 73.5, ceiling)
  tab.type("Retrace your journey", "2400")
  wait(1s)
  expect tab.texts(css(".retrace p")) == ["Call 2, Fjordania's jury: 3 bouquets so far"]
  expect is_traced(tab, 4.196, 85.0, ceiling) and not is_traced(tab, 0.15, 175.0, ceiling)
  tab.type("Retrace your journey", "1152")
  wait(1s)
  expect tab.texts(css(".retrace p")) == ["Call 1, Balladia's jury: 0 bouquets so far"]
  expect not is_traced(tab, 4.196, 85.0, ceiling) and not is_traced(tab, 4.454, 73.5, ceiling)

  // Retraced to the top of her highest throw, she's all in view even on a short screen.
  tab.resize(667, 300)
  tab.type("Retrace your journey", "21432")
  wait(3s)
  expect has_feathers_in_row(tab, 16.0) and not has_feathers_in_row(tab, 0.0)
}

test "a ride along the floor isn't hidden by the final standings" {
  set_time_limit(180s)

  // Left alone, Douze is carried from the fourth place to the seventh on a bar that has no points.
  tab = start_show(7)
  finish_show(tab, linger: 9s)
  traced = color_on_chart(tab, 5.3, 0.1, 132.0)
  tab.type("Retrace your journey", "0")
  wait(250ms)
  expect color_on_chart(tab, 5.3, 0.1, 132.0) != traced
}

fn has_feathers_in_row(tab: BrowserTab, y: F64) -> Bool {
  any x in 30..46 { hex(tab.color_at(css("canvas"), F64(x), y)) == "#ffe14a" }
}

// The line is thin, so this looks a pixel to each side too. Nothing else in the sky is as bright.
fn is_traced(tab: BrowserTab, place: F64, points: F64, ceiling: F64) -> Bool {
  [-0.009, 0.0, 0.009].any(aside => color_on_chart(tab, place + aside, points, ceiling).g > 110)
}

// Douze runs right and left by turns, for two seconds each, and hops as she turns. Few parts of
// that journey lie on top of each other, so a gap in its line would show.
const turn_ticks = 240

fn zigzagging(game: Game) -> Controls {
  heading = if game.show.tick / turn_ticks % 2 == 0 { 1.0 } else { -1.0 }
  Controls { heading, hop: game.show.tick % turn_ticks == 0 }
}

fn zigzag(tab: BrowserTab) {
  for turn in 0..show_ticks / turn_ticks {
    tab.press("space")
    hold_key(tab, if turn % 2 == 0 { "right" } else { "left" }, 2s)
  }
}

fn zigzag_through_show(contest: Seed) -> BrowserTab {
  tab = start_show(contest)
  zigzag(tab)
  tab
}

test "every step of a winding journey is on the closing chart, and none before its time" {
  set_time_limit(300s)
  (journey, tab) = (played(7, zigzagging).journey, zigzag_through_show(7))
  wait(9s)
  expect tab.has_text(css(".verdict"), "You caught {journey.catches.size} of")
  expect tab.texts(css(".figures dd"))[0] == "{journey.rides.size}"
  ceiling = 1.2 * max(journey.peak(), 110.0)
  steps = List.filled_by(journey.path.size - 1, i => {
    (from, to) = (journey.path[i], journey.path[i + 1])
    Spot { tick: to.tick, x: (from.x + to.x) / 2.0, y: (from.y + to.y) / 2.0 }
  })

  // Douze is drawn over the end of the line, and her outline is dark.
  end = journey.path[journey.path.size - 1]
  uncovered = steps.filter(step => (step.x - end.x).abs() > 0.15 or not 0.0 < step.y - end.y < 9.0)
  expect uncovered.filter(step => not is_lit(tab, step, ceiling)) == []

  // After four calls, she had never been in this part of the sky, which is clear of the bars.
  tab.type("Retrace your journey", "5760")
  wait(1s)
  late = steps.filter(step => step.x > 1.1 and step.y > 70.0)
  expect late.size > 20 and late.count(step => is_lit(tab, step, ceiling)) == 0
}

// The line is thin, so this looks a pixel each way too. The sky and the bars' bodies are darker.
fn is_lit(tab: BrowserTab, spot: Spot, ceiling: F64) -> Bool {
  (x, y) = (x_at(spot.x), y_at(spot.y, ceiling))
  [(0.0, 0.0), (-1.0, 0.0), (1.0, 0.0), (0.0, -1.0), (0.0, 1.0)].any(((across, down)) => {
    color = tab.color_at(css("canvas"), x + across, y + down)
    max(color.r, max(color.g, color.b)) > 150
  })
}

// A bright pixel might be the standings' own, so this compares the chart with and without the line.
test "nothing on the closing chart hides a footprint" {
  set_time_limit(10m)
  (game, tab) = (played(21, zigzagging), zigzag_through_show(21))
  wait(9s)
  ceiling = 1.2 * max(game.journey.peak(), F64(game.show.board.rows[0].total))

  // Each is rounded to two pixels, since one look will do for those that are as close as that.
  var hidden = Map
    .of(game.journey.path, spot => {
      (x, y) = (x_at(spot.x), y_at(spot.y, ceiling))
      (((x / 2.0).to_int_clamped(), (y / 2.0).to_int_clamped()), (x, y))
    })
    .values()
  expect hidden.size > 2000

  // Where the line crosses an outline of its own color, it shows by its dark edge, just beside it.
  for (across, down) in [0.0, -1.0, 1.0, -2.0, 2.0].flat_map(far => [(far, 0.0), (0.0, far)])[1..] {
    pixels = hidden.map(((x, y)) => (x + across, y + down))
    (bare, traced) =
      (colors_when_traced(tab, 0, pixels), colors_when_traced(tab, show_ticks, pixels))
    for i in reverse 0..pixels.size {
      if contrast(bare[i], traced[i]) >= 50 { hidden.remove(i) }
    }
  }

  expect hidden.size == 0
}

fn colors_when_traced(tab: BrowserTab, tick: Int, pixels: [(F64, F64)]) -> List<TestColor> {
  tab.type("Retrace your journey", "{tick}")
  wait(250ms)
  pixels.map(((x, y)) => tab.color_at(css("canvas"), x, y))
}

fn contrast(a: TestColor, b: TestColor) -> Int {
  max((a.r - b.r).abs(), max((a.g - b.g).abs(), (a.b - b.b).abs()))
}

test "the same keys give the same standings, catches and journey on a small, calm screen" {
  set_time_limit(300s)
  game = played(7, zigzagging)
  tab = start_show(7)
  tab.resize(568, 320)
  tab.set_reduced_motion(true)
  zigzag(tab)
  wait(1s)
  expect tab.texts(css(".standings tbody td:last-child"))
    == game.show.board.rows.map(row => "{row.total}")
  expect tab.has_text(css(".verdict"), "You caught {game.score()} of")
  expect tab.texts(css(".figures dd")) == [
    "{game.journey.rides.size}",
    "{game.journey.twelves_ridden()} of 16",
    "{game.journey.peak().to_fixed(0)} pts",
  ]
}
