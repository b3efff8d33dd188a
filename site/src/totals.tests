// These find where a total is written, and look at what else is painted there. The ink is
// invisible, so whatever would be in front of the digits, or behind them, shows in their place.
import random
import test_tabs { BrowserTab, TestColor, css, wait }
import ./helpers {
  chart_of, ghost_whereabouts, hex, keep_game, open_contest, open_with_rival, start_show,
  whereabouts,
}
import ./paint/brush { Lettering }
import ./paint/chart { Chart }
import ./rules/countries { Country }
import ./rules/mascot { Controls }
import ./rules/whole_games { played, untouched_game }
import ./transcript { InvisibleInk, Notepad, Transcript, Writing, read_frame }

with test_tabs, Transcript = Notepad {}, Lettering = InvisibleInk {}

// These are her feathers and her wings.
const plumage: List<Text> = ["#ffe14a", "#f5b81c"]

// A bar's total is the number that's written in line with its name.
fn total_of(frame: [Writing], country: Country) -> Writing {
  name = frame.last_where(it => it.text == country.title or it.text == country.code)
  frame.last_where(it => it.x == name?.x and it.text.to_int() is not none)
    else panic("{country.title} has no total")
}

// A total is written larger where its bar is behind it.
fn font_size(tab: BrowserTab, chart: Chart, total: Writing, country: Country) -> F64 {
  is_on_bar = [-0.45, 0.45].any(aside => {
    x = total.x + aside * chart.place_width()
    hex(tab.color_at(css("canvas"), x, total.y)) == country.color
  })

  (if chart.is_small() { 15.0 } else { 22.0 }) * if is_on_bar { 1.0 } else { 0.8 }
}

// Samples the space that the digits would fill in a wide font, from -1 at its left to 1 at its
// right.
fn colors_at_digits(tab: BrowserTab, total: Writing, size: F64, columns: [F64]) -> List<TestColor> {
  half_width = 0.33 * size * F64(total.text.size)
  [-0.36, 0.36].flat_map(down => columns.map(across => {
    tab.color_at(css("canvas"), total.x + across * half_width, total.y + down * size)
  }))
}

// Nothing is there but its own bar's color, or else the dark of the sky.
fn is_in_plain_sight(tab: BrowserTab, total: Writing, size: F64, country: Country) -> Bool {
  colors = colors_at_digits(tab, total, size, [-1.0, 0.0, 1.0])
  colors.all(color => hex(color) == country.color)
    or colors.all(color => max(color.r, color.g) < 110 and color.a == 255)
}

test "Douze doesn't hide the 1 of the bar that she stands on" {
  tab = start_show(42)
  wait(2750ms)
  total = total_of(read_frame(), :glitzerland)
  expect whereabouts(tab) == "standing on Glitzerland" and total.text == "1"
  expect is_in_plain_sight(tab, total, 17.6, :glitzerland)
}

test "in a short window, Douze hides neither digit of a 14" {
  set_time_limit(20m)
  tab = start_show(40)
  tab.resize(667, 375)
  wait(183750ms)
  for (width, height) in [(667, 375), (568, 320)] {
    tab.resize(width, height)
    total = total_of(read_frame(), :kazoostan)
    expect whereabouts(tab) == "standing on Kazoostan" and total.text == "14"
    expect is_in_plain_sight(tab, total, 12.0, :kazoostan)
  }
}

// These are what's wrong with the totals on the next frame, or none if she isn't standing.
fn faults_in_totals(tab: BrowserTab, chart: Chart) -> List<Text>? {
  (frame, footing) = (read_frame(), whereabouts(tab))
  own = try Country.all.first_where(it => footing == "standing on {it.title}")
  total = total_of(frame, own)
  size = font_size(tab, chart, total, own)
  var faults = List<Text>()
  if not is_in_plain_sight(tab, total, size, own) { faults.push("her own is hidden") }

  // If it were painted over her, some of her would show just above or below it.
  beyond = [-0.75, 0.75].map(down => tab.color_at(css("canvas"), total.x, total.y + down * size))
  if beyond.any(color => plumage.has(hex(color))) { faults.push("her own touches her") }
  for country in Country.all {
    other = total_of(frame, country)
    toward_her = (total.x - other.x) / chart.place_width()
    if not toward_her.abs().is_near(1.0, 0.001) { continue }
    colors = colors_at_digits(tab, other, font_size(tab, chart, other, country), [toward_her])
    if colors.any(color => plumage.has(hex(color))) { faults.push("she hides the next bar's") }
  }

  faults
}

// The moments include those when bars pass each other and when a coin comes down, and this contest
// has totals of three digits. There's no confetti, since she prefers less motion.
test "wherever Douze stands, in any window, her bar's total is in plain sight and she hides no other" {
  set_time_limit(20m)
  tab = start_show(40)
  tab.set_reduced_motion(true)
  windows = [(320, 320), (320, 568), (390, 760), (568, 320), (667, 375), (1280, 800)]
  var rng = random.new(1), faults = Map<Text, Int>(), looks = 0
  tab.hover(css("canvas"))
  tab.pointer_down()
  for _ in 0..58 {
    (width, height) = windows[rng.below(windows.size)]
    tab.resize(width, height)
    place = F64(rng.below(8)) + [0.01, 0.99, rng.float()][rng.below(3)]
    chart = chart_of(tab)
    tab.point_at(css("canvas"), chart.x(place), 20.0)
    wait(2750ms)
    for _ in 0..2 {
      found = faults_in_totals(tab, chart) else continue
      looks += 1
      for fault in found { faults.get_or_insert(fault, 0) += 1 }
    }
  }

  expect (looks > 90, faults) == (true, Map())
}

test "her total keeps still as she runs along its bar, turns back and hops" {
  set_time_limit(120s)
  tab = start_show(42, frame_rate: 20)

  // The axis has settled, and the next award lands at 7 seconds.
  wait(5750ms)
  (country, chart) = (Country.glitzerland, chart_of(tab))
  first = total_of(read_frame(time: 50ms), country)
  tab.point_at(css("canvas"), first.x, 300.0)
  tab.pointer_down()
  for step in 0..22 {
    if step == 14 { tab.press("space") }
    aside = if step < 6 { 0.45 } else { -0.45 }
    tab.point_at(css("canvas"), first.x + aside * chart.place_width(), 300.0)
    total = total_of(read_frame(time: 50ms), country)
    expect total.x == first.x and total.y.is_near(first.y, 0.1)
    expect (whereabouts(tab) == "standing on Glitzerland") == (step < 14)
  }
}

test "the 0 of the bar that the ghost stands on is in plain sight" {
  set_time_limit(180s)
  (width, height) = each((1280, 800), (320, 320))
  tab = open_with_rival(untouched_game())
  tab.resize(width, height)
  tab.set_reduced_motion(true)
  tab.click("Start the show")
  tab.key_down("left")
  wait(7750ms)
  (total, chart) = (total_of(read_frame(), :glitzerland), chart_of(tab))
  expect ghost_whereabouts(tab) == "standing on Glitzerland"
  expect total.text == "0" and total.x == chart.x(6.5)
  expect is_in_plain_sight(tab, total, font_size(tab, chart, total, :glitzerland), :glitzerland)
}

// The rival runs to and fro, so it crosses totals that are in their bars and over them.
test "the ghost changes no pixel of any total that it passes" {
  set_time_limit(10m)
  tabs = [open_contest(5, browser: "alone"), open_contest(5, browser: "haunted")]
  keep_game(tabs[1], played(5, game => Controls {
    heading: if game.show.tick / 300 % 2 == 0 { 1.0 } else { -1.0 },
  }))

  for tab in tabs {
    tab.set_reduced_motion(true)
    tab.click("Start the show")
  }

  wait(3s)
  for _ in 0..12 {
    frame = read_frame()
    for country in Country.all {
      total = total_of(frame, country)
      looks = tabs.map(tab => colors_at_digits(tab, total, 17.6, [-0.8, 0.8]))
      expect looks[0] == looks[1]
    }
  }

  expect ghost_whereabouts(tabs[1]) is not none
}
