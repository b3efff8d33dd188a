import test_tabs { BrowserTab, TestColor, css, wait }
import ./helpers { chart_of, color_on_chart, hex, open_contest, standings, start_show }
import ./paint/brush { boards, chalk, gold }
import ./ruler { floor_y, middle_of }
import ./rules/bouquets { hang_bouquets }
import ./rules/contest { Seed }
import ./rules/countries { Country }

with test_tabs

test "each bar is painted at its place, in its color, and as tall as its total" {
  set_time_limit(120s)
  tab = start_show(7)

  // Two calls leave San Tremolo and Glitzerland tied, and San Tremolo got there first.
  wait(24500ms)
  tab.click("Pause")
  wait(3s)
  bars: List<(Country, F64)> = [
    (:kazoostan, 15.0), (:marzipania, 12.0), (:discovia, 9.0), (:balladia, 8.0),
    (:san_tremolo, 5.0), (:glitzerland, 5.0), (:upper_yodel, 3.0), (:fjordania, 1.0),
  ]
  for place, (country, total) in bars {
    expect hex(color_on_chart(tab, F64(place) + 0.12, total - 0.4, 91.0)) == country.color
    expect hex(color_on_chart(tab, F64(place) + 0.12, total + 0.4, 91.0)) != country.color
  }

  // The third call's bouquets hang above the leader's 15, in their cream paper.
  for bouquet in hang_bouquets(7, 2) {
    expect hex(color_on_chart(tab, bouquet.x, 14.0 + bouquet.above_leader, 91.0)) == "#f3dfc1"
  }

  // lettering.tests reads the totals, and this sees that one leaves dark ink on the leader's bar.
  across_total = List.filled_by(30, i => color_on_chart(tab, 0.37 + 0.009 * F64(i), 12.2, 91.0))
  expect across_total.any(color => color.g < 60) and across_total.any(color => color.g > 200)
}

test "the total of a short bar is over Douze's head, in dark ink on the bar's own color" {
  tab = start_show(42)
  wait(3s)
  across_sign = List.filled_by(20, i => tab.color_at(css("canvas"), 94.0 + F64(i), 492.0))
  expect [across_sign[0], across_sign[19]].all(color => hex(color) == Country.glitzerland.color)
  expect across_sign.any(color => color.b < 70)
}

test "two bars are painted on their way past each other, with Douze on hers" {
  set_time_limit(120s)
  tab = start_show(7, frame_rate: 20)

  // At 2.8 seconds Kazoostan gets 3 points. It slides from last place to first between 3 and 3.8
  // seconds, and pushes Glitzerland, where Douze stands, from fourth to fifth.
  wait(3400ms)
  is_kazoostan = [3.45, 3.55, 4.45, 4.55].map(
    place => hex(color_on_chart(tab, place, 2.7, 78.8)) == Country.kazoostan.color
  )
  expect is_kazoostan == [false, true, true, false]
  expect hex(color_on_chart(tab, 4.0, 4.4, 78.8)) == "#ffe14a"
}

test "a twelve throws Douze through the bouquets, and they are counted" {
  set_time_limit(120s)
  tab = start_show(7, frame_rate: 10)

  // The axis needs this long to settle after the rehearsal, and no award has landed yet.
  wait(1500ms)

  // The middle of the upper garland hangs 56 points above the leader, in its cream paper.
  expect hex(color_on_chart(tab, 4.194, 55.0, 76.0)) == "#f3dfc1"

  // Douze's yellow head is just above the floor, in the middle of the fourth place.
  expect hex(color_on_chart(tab, 3.5, 4.2, 76.0)) == "#ffe14a"
  tab.point_at(css("canvas"), 520.0, 300.0)
  tab.pointer_down()
  wait(8s)
  expect tab.texts(css(".score")) == ["0 bouquets"]
  wait(1500ms)
  expect tab.texts(css(".score")) == ["3 bouquets"]
}

test "the rehearsal stands still for someone who prefers less motion, but the show doesn't" {
  tab = open_contest(7)
  tab.set_reduced_motion(true)
  at_first = standings(tab)
  wait(5s)
  expect standings(tab) == at_first
  tab.click("Start the show")
  wait(2s)
  expect standings(tab).starts_with("A bar chart: Fjordania 1,")
}

test "the twelve waits above its voter, and then comes down on the bar that gets it" {
  set_time_limit(120s)
  tab = start_show(7, frame_rate: 10)

  // Balladia is last by now, and Marzipania is fifth.
  wait(8800ms)
  expect has_coin_above(tab, 7) and not has_coin_above(tab, 4)
  wait(700ms)
  expect has_coin_above(tab, 4) and not has_coin_above(tab, 7)
}

// This looks beside the middle of the bar, since the coin's number is printed there.
fn has_coin_above(tab: BrowserTab, place: Int) -> Bool {
  heights = List.filled_by(14, i => 2.0 * F64(i + 1))
  heights.any(points => hex(color_on_chart(tab, F64(place) + 0.66, points, 84.0)) == gold)
}

test "the tags and hearts are painted beneath the right bars" {
  set_time_limit(180s)
  tab = start_show(7)

  // Balladia's public is about to vote. The order is DIS, KAZ, MAR, GLI, TRE, YOD, FJO and BAL.
  wait(109s)
  (blank, green) = (boards, "#8ff0b4")
  expect colors_beneath(tab, 0.0, 71.0) == [green, blank, green, blank, green, blank, blank, chalk]
  expect colors_beneath(tab, 35.0, 34.0) == [chalk, blank, gold, blank, blank, blank, blank, blank]
}

test "on a tablet, a heart isn't cut short by the next bar's plate" {
  set_time_limit(180s)
  tab = start_show(7)
  wait(109s)
  tab.resize(700, 600)
  wait(250ms)

  // Marzipania is third. Its gold heart is 30 pixels wide, and this row is clear of the number.
  row = List.filled_by(70, x => hex(tab.color_at(css("canvas"), 240.0 + F64(x), 378.0)))
  heart = (row.find(gold), row.find_last_where(color => color == gold))
  expect heart is (some(left), some(right)) and right - left >= 26
}

// Each plate hides whatever reaches onto it from the one beside it.
test "at any width, the flag, name, heart and tag beneath a bar keep within its plate" {
  set_time_limit(300s)
  tab = start_show(7)

  // Balladia's public has given all five awards, and the bars are at rest.
  wait(119s)
  tab.click("Pause")
  for width in [320, 360, 699, 700, 780, 850, 1280] {
    tab.resize(width, 600)
    wait(250ms)
    expect (width, crowded_places(tab)) == (width, [])
  }
}

// These are the places that have some paint in the last whole column of their plate.
fn crowded_places(tab: BrowserTab) -> List<Int> {
  chart = chart_of(tab)
  rows = List.filled_by(
    ((chart.height - chart.floor()) / 4.0).to_int_clamped() - 2,
    i => chart.floor() + 8.0 + 4.0 * F64(i),
  )
  List.filled_by(8, place => place).filter(place => {
    edge = chart.x(F64(place + 1)).floor() - 1.0
    rows.any(y => hex(tab.color_at(css("canvas"), edge, y)) != boards)
  })
}

// Reads one pixel for each bar, this far to the right of its middle and below the floor.
fn colors_beneath(tab: BrowserTab, right: F64, down: F64) -> List<Text> {
  List.filled_by(8, place => {
    hex(tab.color_at(css("canvas"), middle_of(place) + right, floor_y + down))
  })
}

test "on a phone that's on its side, all of Douze is in view throughout a high throw" {
  set_time_limit(180s)
  tab = start_show(7, frame_rate: 10, window: (667, 300))

  // She waits on Marzipania, whose twelve throws her straight up at 9.6 seconds.
  tab.point_at(css("canvas"), 383.0, 50.0)
  tab.pointer_down()
  wait(9700ms)
  var highest_row = 100
  for _ in 0..20 {
    wait(100ms)
    top_row = List
      .filled_by(116, y => y)
      .first_where(y => hex(tab.color_at(css("canvas"), 383.0, F64(y))) == "#ffe14a")
    highest_row = min(highest_row, top_row else panic("she's off the canvas"))
  }

  expect 0 < highest_row < 20
}

// No flower reaches the top row of the canvas, and the highest bouquet is somewhere beneath it.
fn are_bouquets_whole(tab: BrowserTab, contest: Seed, call: Size) -> Bool {
  chart = chart_of(tab)
  bouquets = hang_bouquets(contest, call)
  columns = bouquets.flat_map(it => [-8.0, -3.0, 0.0, 3.0, 8.0].map(aside => chart.x(it.x) + aside))
  if columns.any(x => is_flower(tab.color_at(css("canvas"), x, 0.0))) { return false }
  highest = bouquets.max_by(it => it.above_leader) else panic("there are six")
  any row in 0..chart.floor().to_int_clamped() / 6 {
    is_flower(tab.color_at(css("canvas"), chart.x(highest.x), 3.0 * F64(row)))
  }
}

// The sky, the stars and the strings are all less red than a petal or a flower's heart.
fn is_flower(color: TestColor) -> Bool { color.r > 170 }

test "in a short window, all six bouquets are whole above a leader with 111 points" {
  set_time_limit(180s)
  (width, height) = each((667, 375), (568, 320))
  tab = start_show(40)
  tab.resize(width, height)
  wait(184s)
  expect standings(tab).starts_with("A bar chart: Marzipania 111,")
  expect are_bouquets_whole(tab, 40, 15)
}

// There's no confetti to mistake for a flower, since she prefers less motion.
test "in any window, the bouquets are whole from when they're lowered until they're hoisted" {
  set_time_limit(10m)
  contest = each(7, 40)
  tab = start_show(contest)
  tab.set_reduced_motion(true)
  windows = [(320, 320), (1280, 800), (568, 320), (390, 760), (667, 375), (1100, 320), (900, 540)]
  var cut_off = List<(Int, Int, Int)>()
  for call in 0..16 {
    (width, height) = windows[(call + contest) % windows.size]
    tab.resize(width, height)

    // They've just been lowered, a twelve may have lifted the leader, and they're about to go.
    for time in [500ms, 9250ms, 1750ms] {
      wait(time)
      if not are_bouquets_whole(tab, contest, call) { cut_off.push((call + 1, width, height)) }
    }

    wait(500ms)
  }

  expect cut_off == []
}
