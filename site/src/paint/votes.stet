// The award that's on its way, and the clues beneath the bars.
import browser
import math { pi, tau }
import ../rules/bars { Bar, all_bars, bar_of, tallest }
import ../rules/clues { Tag, reminder }
import ../rules/scoreboard { Points }
import ../rules/show { Show }
import ../rules/timetable { call_ticks }
import ./brush { Pen, chalk, dot, faded, gold, ink, label, placed, shape }
import ./chart { Chart }

// An award's flight is long enough to reach the next bar in, but not to cross the stage.
const flight_ticks = 66.0
const appearing_ticks = 30.0

// An award waits above its voter while a ring counts down, and then it swoops onto its bar.
pub fn paint_next_award(pen: Pen, chart: Chart, show: Show) {
  award = show.next_award() else return
  waited = F64(min(show.ticks_since_award(), show.tick % call_ticks))
  remaining = F64(show.ticks_to_next_award())
  start = (bar_of(show, award.from).middle(), tallest(all_bars(show)) + 16.0)
  target = bar_of(show, award.to)
  flown = max(1.0 - remaining / flight_ticks, 0.0)
  size =
    chart.sprite_scale() * (0.75 + F64(award.points) / 24.0) * min(waited / appearing_ticks, 1.0)
  for spark in 1..=8 {
    (x, y) = swoop(chart, start, target, max(flown - 0.035 * F64(spark), 0.0))
    dot(pen, x, y, size * F64(12 - spark), faded(gold, 0.25))
  }

  (x, y) = swoop(chart, start, target, flown)
  placed(pen, x, y, size, () => paint_coin(pen, award.points, remaining / (remaining + waited)))
}

// Gives the pixel that's this share of the way along an award's flight.
fn swoop(chart: Chart, start: (F64, F64), target: Bar, share: F64) -> (F64, F64) {
  across = 1.0 - (1.0 - share).powi(2)
  x = start.0 + (target.middle() - start.0) * across
  y = start.1 + (target.height - start.1) * share.powi(3) + 5.0 * (pi * share).sin()
  (chart.x(x), chart.y(y))
}

fn paint_coin(pen: Pen, points: Points, time_left: F64) {
  dot(pen, 0.0, 0.0, 26.0, faded(gold, 0.15))
  dot(pen, 0.0, 0.0, 17.0, gold)
  label(pen, "{points}", 0.0, 1.0, 18.0, ink)
  pen.stroke_style = chalk
  pen.line_width = 2.5
  pen.begin_path()
  pen.arc(0, 0, 21.5, -pi / 2.0, tau * time_left - pi / 2.0)
  pen.stroke()
}

const neighbor_green = "#8ff0b4"
const house = "M0-6l7 6H4.5v6h-9V0H-7z"
const microphone = "M-3-4a3 3 0 0 1 6 0v3a3 3 0 0 1-6 0zM-1 2h2v3h3v2h-8V5h3z"
const heart = "M0 12L-11 1A7 7 0 0 1 0-8 7 7 0 0 1 11 1z"
const heart_half_width = 13.0

pub fn paint_clues(pen: Pen, chart: Chart, show: Show, bar: Bar) {
  x = chart.x(bar.middle())
  if clues.tag(show, bar.country) is some(tag) {
    placed(pen, x, chart.tag_line(), 1.0, () => paint_tag(pen, chart, tag))
  }

  if reminder(show, bar.country) is some(points) {
    (across, down, scale) = if chart.is_small() { (11.0, 15.0, 0.85) } else { (35.0, 25.0, 1.2) }

    // The next bar's plate would hide any of the heart that reached it.
    room = chart.place_width() / 2.0 - heart_half_width * scale - 2.0
    placed(pen, x + min(across, room), chart.floor() + down, scale, () => {
      shape(pen, heart, if points == 12 { gold } else { chalk })
      label(pen, "{points}", 0.0, 0.0, 11.0, ink)
    })
  }
}

fn paint_tag(pen: Pen, chart: Chart, tag: Tag) {
  match tag {
    :voting => paint_pill(pen, chart, microphone, "voting", chalk)
    :neighbor => paint_pill(pen, chart, house, "neighbor", neighbor_green)
    :given(points) => label(pen, "+{points}", 0.0, 0.0, min(chart.place_width() * 0.4, 16.0), gold)
  }
}

// Where there's no room for the word, the icon stands alone.
fn paint_pill(pen: Pen, chart: Chart, icon: Str, word: Str, color: Str) {
  has_room = chart.place_width() >= 98.0
  half_width = if has_room { 46.0 } else { 15.0 }
  pen.fill_style = color
  pen.begin_path()
  pen.round_rect(-half_width, -10, 2.0 * half_width, 20, 10)
  pen.fill()
  placed(pen, 15.0 - half_width, 0.0, 1.0, () => shape(pen, icon, ink))
  if has_room { label(pen, word, 8.0, 0.5, 12.0, ink) }
}
