// The arena behind the chart, and the chart's grid.
import browser
import ./brush { Pen, boards, chalk, dot, faded, haze, label, line, scatter }
import ./chart { Chart }

const star_count = 70
const spotlight_count = 5

// The spotlights sweep and the stars twinkle as the seconds go by.
pub fn paint_arena(pen: Pen, chart: Chart, light: Str, seconds: F64) {
  sky = pen.create_linear_gradient(0, 0, 0, chart.floor())
  sky.add_color_stop(0, "#0e0724")
  sky.add_color_stop(1, "#341766")
  pen.fill_style = sky
  pen.fill_rect(0, 0, chart.width, chart.height)
  for star in 0..star_count {
    glow = 0.3 + 0.25 * (seconds * 2.0 + F64(star)).sin()
    (x, y) = (scatter(star) * chart.width, scatter(star + star_count) * chart.floor())
    dot(pen, x, y, 0.6 + scatter(star * 7), faded(chalk, glow))
  }

  for lamp in 0..spotlight_count { paint_spotlight(pen, chart, lamp, light, seconds) }
}

fn paint_spotlight(pen: Pen, chart: Chart, lamp: Int, light: Str, seconds: F64) {
  source = chart.width * (F64(lamp) + 0.5) / F64(spotlight_count)
  aim = source + chart.width * 0.2 * (seconds * 0.5 + F64(lamp) * 2.1).sin()
  spread = chart.width * 0.08
  beam = pen.create_linear_gradient(0, 0, 0, chart.floor())
  beam.add_color_stop(0, faded(light, 0.2))
  beam.add_color_stop(1, faded(light, 0.02))
  pen.fill_style = beam
  pen.begin_path()
  pen.move_to(source, -20)
  pen.line_to(aim - spread, chart.floor())
  pen.line_to(aim + spread, chart.floor())
  pen.fill()
}

pub fn paint_grid(pen: Pen, chart: Chart) {
  size = if chart.is_small() { 10.0 } else { 12.0 }
  for points in 0..chart.ceiling.to_int_clamped() by chart.grid_step() {
    y = chart.y(F64(points))
    if y < size { break }
    line(pen, (chart.left(), y), (chart.width, y), faded(chalk, 0.08))
    if points > 0 { label(pen, "{points}", chart.left() / 2.0, y, size, haze) }
  }
}

pub fn paint_floor(pen: Pen, chart: Chart) {
  pen.fill_style = boards
  pen.fill_rect(0, chart.floor(), chart.width, chart.height)
  line(pen, (0.0, chart.floor() + 1.0), (chart.width, chart.floor() + 1.0), "#5b3fa8", width: 2.0)
}
