// The bars, with their totals, and the flags and names that travel beneath them.
import browser
import ../rules/bars { Bar, all_bars, bar_of }
import ../rules/countries { Country }
import ../rules/scoreboard { Row }
import ../rules/show { Show }
import ./brush { Pen, boards, chalk, faded, ink, label, placed, shape }
import ./chart { Chart }
import ./flags { flag_height, flag_width, patches }
import ./totals { paint_total }
import ./votes { paint_clues }

// This much of a place is left clear on each side of its bar.
const gap = 0.03

// The total of Douze's `footing` is left for a later layer.
pub fn paint_columns(pen: Pen, chart: Chart, show: Show, footing: Country?) {
  // A bar is painted where the rules have it, and is only ever given its own total.
  claim before paint_bar(_, _, bar) { identical(bar, bar_of(show, bar.country)) }
  claim before paint_total(_, _, bar, total) {
    identical(bar, bar_of(show, bar.country)) and total == show.board.total(bar.country)
  }

  for bar in back_to_front(show) {
    paint_bar(pen, chart, bar)
    paint_nameplate(pen, chart, bar)
    if bar.country != footing { paint_total(pen, chart, bar, show.board.total(bar.country)) }
    paint_clues(pen, chart, show, bar)
  }
}

// The closing chart has no clues, and its totals come later.
pub fn paint_final_columns(pen: Pen, chart: Chart, show: Show) {
  claim before paint_bar(_, _, bar) { identical(bar, bar_of(show, bar.country)) }

  for bar in back_to_front(show) {
    paint_bar(pen, chart, bar)
    paint_nameplate(pen, chart, bar)
  }
}

// The bar that has just won points is drawn last, so it passes in front of those that it overtakes.
fn back_to_front(show: Show) -> List<Bar> {
  winner = show.board.awards.last()?.to
  all_bars(show).sorted_by(bar => bar.country == winner)
}

// On the closing chart the totals go beneath the names, where the journey can't cover them.
pub fn paint_final_totals(pen: Pen, chart: Chart, show: Show) {
  // Each number is the total of the bar that it's beneath, and none is left out.
  claim before label(_, text, x) {
    any row in show.board.rows { is_total_of(row, text, x, chart, show) }
  }

  claim every row in show.board.rows {
    any label(_, text, x) returned _ { is_total_of(row, text, x, chart, show) }
  }

  for bar in all_bars(show) {
    total = show.board.total(bar.country)
    label(pen, "{total}", chart.x(bar.middle()), chart.tag_line(), 18.0, bar.country.color)
  }
}

spec fn is_total_of(row: Row, text: Str, x: F64, chart: Chart, show: Show) -> Bool {
  text == "{row.total}" and identical(x, chart.x(bar_of(show, row.country).middle()))
}

// These keep the standings readable once the bars are dimmed.
pub fn paint_outlines(pen: Pen, chart: Chart, show: Show) {
  pen.line_width = 3
  for bar in all_bars(show) {
    outline(pen, chart, bar)
    pen.stroke_style = bar.country.color
    pen.stroke()
  }
}

fn outline(pen: Pen, chart: Chart, bar: Bar) {
  (left, top) = (chart.x(bar.left + gap), chart.y(bar.height))
  pen.begin_path()
  pen.round_rect(left, top, bar_width(chart), chart.floor() - top, [5, 5, 0, 0])
}

fn bar_width(chart: Chart) -> F64 { chart.place_width() * (1.0 - 2.0 * gap) }

fn paint_bar(pen: Pen, chart: Chart, bar: Bar) {
  top = chart.y(bar.height)
  outline(pen, chart, bar)
  pen.fill_style = bar.country.color
  pen.fill()

  // The shadow starts below the total, which needs the bar's full color behind it.
  shadow = pen.create_linear_gradient(0, top + 36.0, 0, max(chart.floor(), top + 140.0))
  shadow.add_color_stop(0, faded(ink, 0.0))
  shadow.add_color_stop(1, faded(ink, 0.55))
  pen.fill_style = shadow
  pen.fill()

  // This strip shows where a bar is, even while it has no points.
  pen.fill_style = bar.country.color
  pen.fill_rect(chart.x(bar.left + gap), chart.floor(), bar_width(chart), 4)
}

fn paint_nameplate(pen: Pen, chart: Chart, bar: Bar) {
  x = chart.x(bar.middle())

  // A plate hides any that it passes, so two names never run together.
  pen.fill_style = boards
  pen.fill_rect(chart.x(bar.left), chart.floor() + 4.0, chart.place_width(), chart.height)
  if chart.is_small() {
    paint_flag(pen, bar.country, x, chart.floor() + 21.0, 1.0)
    label(pen, bar.country.code, x, chart.floor() + 41.0, 11.0, chalk)
  } else {
    paint_flag(pen, bar.country, x, chart.floor() + 27.0, 1.4)
    label(
      pen,
      bar.country.title,
      x,
      chart.floor() + 54.0,
      min(chart.place_width() / 8.0, 14.0),
      chalk,
    )
  }
}

fn paint_flag(pen: Pen, country: Country, x: F64, y: F64, scale: F64) {
  placed(pen, x - flag_width * scale / 2.0, y - flag_height * scale / 2.0, scale, () => {
    for patch in patches(country) { shape(pen, patch.path, patch.color) }
  })
}
