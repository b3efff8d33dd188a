// These find where a total is written, and look at what else is painted there. The ink is
// invisible, so whatever would be in front of the digits, or behind them, shows in their place.
import test_tabs { BrowserTab, TestColor, css, wait }
import ./helpers { hex, start_show, whereabouts }
import ./lettering { InvisibleInk, Writing, read_frame }
import ./paint/brush { Lettering }
import ./paint/chart { Chart }
import ./rules/countries { Country }

with test_tabs, Lettering = InvisibleInk {}

// These are her feathers and her wings.
const plumage: List<Text> = ["#ffe14a", "#f5b81c"]

fn chart_of(tab: BrowserTab) -> Chart {
  box = tab.bounding_box(css("canvas"))
  Chart { width: box.width, height: box.height, ceiling: 100.0 }
}

// A bar's total is the one number that's written in line with its name.
fn total_of(frame: [Writing], country: Country) -> Writing {
  name = frame.first_where(it => it.text == country.title or it.text == country.code)
  [total] = frame.filter(it => it.x == name?.x and it.text.to_int() is not none) else {
    panic("{country.title} hasn't exactly one total")
  }

  total
}

// A total is written larger where its bar is behind it.
fn font_size(tab: BrowserTab, chart: Chart, total: Writing, country: Country) -> F64 {
  is_on_bar = [-0.45, 0.45].any(aside => {
    x = total.x + aside * chart.place_width()
    hex(tab.color_at(css("canvas"), x, total.y)) == country.color
  })

  (if chart.is_small() { 15.0 } else { 22.0 }) * if is_on_bar { 1.0 } else { 0.8 }
}

// Samples the space that the digits would fill in a wide font.
fn colors_at_digits(tab: BrowserTab, total: Writing, size: F64) -> List<TestColor> {
  half_width = 0.33 * size * F64(total.text.size)
  [-0.36, 0.0, 0.36].flat_map(down => [-1.0, -0.5, 0.0, 0.5, 1.0].map(across => {
    tab.color_at(css("canvas"), total.x + across * half_width, total.y + down * size)
  }))
}

// Nothing is there but its own bar's color, or else the dark of the sky.
fn is_in_plain_sight(tab: BrowserTab, total: Writing, country: Country) -> Bool {
  colors = colors_at_digits(tab, total, font_size(tab, chart_of(tab), total, country))
  colors.all(color => hex(color) == country.color)
    or colors.all(color => max(color.r, color.g) < 110 and color.a == 255)
}

test "Douze doesn't hide the 1 of the bar that she stands on" {
  tab = start_show(frame_rate: 4, contest: 42)
  wait(2750ms)
  total = total_of(read_frame(), :glitzerland)
  expect whereabouts(tab) == "standing on Glitzerland" and total.text == "1"
  expect is_in_plain_sight(tab, total, :glitzerland)
}

test "in a short window, Douze hides neither digit of a 14" {
  set_time_limit(10m)
  tab = start_show(frame_rate: 4, contest: 40)
  tab.resize(667, 375)
  wait(183750ms)
  for (width, height) in [(667, 375), (568, 320)] {
    tab.resize(width, height)
    total = total_of(read_frame(), :kazoostan)
    expect whereabouts(tab) == "standing on Kazoostan" and total.text == "14"
    expect is_in_plain_sight(tab, total, :kazoostan)
  }
}
