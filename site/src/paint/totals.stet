// The bars' totals, which Douze never hides while she's standing.
import browser
import ../rules/bars { Bar, all_bars, bar_of }
import ../rules/game { Game }
import ../rules/show { Show }
import ./brush { Pen, chalk, ink, label, line }
import ./chart { Chart, clearance, mascot_height }

// A total is centered on this row, in a font of this size.
data Placement { y: F64, size: F64, is_inside: Bool }

// A total goes inside its bar, or else on top of it. If the bar is hers, that means over her head.
fn place_total(chart: Chart, top: F64, is_hers: Bool) -> Placement {
  // Wherever she stands, her total is on the stage, and is wholly below her feet or above her head.
  // The 43 is a pixel more than her height, and is written out so that a slip there would show.
  claim if is_hers
      and 0.0 <= chart.width <= 1e5
      and 160.0 <= chart.height <= 1e5
      and 0.0 <= top <= chart.floor() {
    (upper, lower) = (result.y - 0.6 * result.size, result.y + 0.6 * result.size)
    result.size >= 12.0
      and 0.0 <= upper
      and lower <= chart.floor() + 0.01
      and (upper >= top + 2.0 or lower <= top - 43.0 * chart.sprite_scale())
  }

  size = if chart.is_small() { 15.0 } else { 22.0 }
  if chart.floor() - top >= size * 1.4 {
    return Placement { y: top + size * 0.8, size, is_inside: true }
  }

  lift = if is_hers { (mascot_height + clearance) * chart.sprite_scale() } else { 0.0 }
  Placement { y: top - lift - size * 0.6, size: size * 0.8, is_inside: false }
}

pub fn paint_total(pen: Pen, chart: Chart, bar: Bar, total: Int) {
  claim label.calls.size == 1
  claim before label(_, text, x) { text == "{total}" and identical(x, chart.x(bar.middle())) }

  at = place_total(chart, chart.y(bar.height), false)
  label(
    pen,
    "{total}",
    chart.x(bar.middle()),
    at.y,
    at.size,
    if at.is_inside { ink } else { chalk },
  )
}

// The total of her own bar is on a sign of the bar's color, so it can go in front of a coin or a
// passing bar. Over her head, the sign has a post that ties it to the bar.
pub fn paint_sign(pen: Pen, chart: Chart, bar: Bar, total: Int) {
  claim label.calls.size == 1
  claim before label(_, text, x, y) {
    text == "{total}"
      and identical(x, chart.x(bar.middle()))
      and identical(y, place_total(chart, chart.y(bar.height), true).y)
  }

  (x, top) = (chart.x(bar.middle()), chart.y(bar.height))
  at = place_total(chart, top, true)
  if not at.is_inside {
    line(pen, (x, top), (x, at.y), bar.country.color, width: 2.0)
  }

  width = digits_width(total, at) + if at.is_inside { 2.0 } else { 0.7 * at.size }
  pen.fill_style = bar.country.color
  pen.begin_path()
  pen.round_rect(x - width / 2.0, at.y - 0.6 * at.size, width, 1.2 * at.size, 3)
  pen.fill()
  label(pen, "{total}", x, at.y, at.size, ink)
}

// On a narrow screen she can reach the next bar's total from the edge of her own, so this keeps
// what's drawn off it.
pub fn behind_next_total(pen: Pen, chart: Chart, game: Game, draw: fn()) {
  bar = next_bar(game) else return draw()
  behind_totals(pen, chart, game.show, [bar], 0.0, draw)
}

// This keeps what's drawn off these bars' totals, and a margin of pixels away to each side.
pub fn behind_totals(pen: Pen, chart: Chart, show: Show, bars: [Bar], margin: F64, draw: fn()) {
  pen.save()
  for bar in bars {
    at = place_total(chart, chart.y(bar.height), false)
    width = digits_width(show.board.total(bar.country), at) + 2.0 * margin
    pen.begin_path()
    pen.rect(0, 0, chart.width, chart.height)
    pen.rect(chart.x(bar.middle()) - width / 2.0, at.y - at.size / 2.0, width, at.size)
    pen.clip(:evenodd)
  }

  draw()
  pen.restore()
}

// This is the nearest bar beside the one that she's standing on. One that's passing doesn't count.
fn next_bar(game: Game) -> Bar? {
  :standing(country) = game.mascot.motion else return none
  own = bar_of(game.show, country)
  all_bars(game.show)
    .filter(bar => (bar.left - own.left).abs() > 0.99)
    .min_by(bar => (bar.middle() - game.mascot.x).abs())
}

// This is enough for a wide font.
fn digits_width(total: Int, at: Placement) -> F64 { 0.7 * at.size * F64("{total}".size) }
