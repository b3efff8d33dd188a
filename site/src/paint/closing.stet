// The closing chart, which traces the mascot's whole journey over the final standings.
import browser
import ../rules/bars { all_bars, tallest }
import ../rules/game { Game }
import ../rules/journey { Journey, Spot }
import ../rules/mascot { Mascot }
import ../rules/timetable { Tick, call_ticks, seconds, show_ticks }
import ./backdrop { paint_arena, paint_floor, paint_grid }
import ./brush { Pen, chalk, faded, gold, ink, label, placed, shape }
import ./chart { Chart }
import ./columns { paint_final_columns, paint_final_totals, paint_outlines }
import ./paths { stroke_path }
import ./sprites { paint_bouquet, paint_mascot }

// The line is drawn in stretches of this many footprints, each in the color of its time.
const stretch_size = 90

pub fn closing_ceiling(game: Game) -> F64 {
  max(game.journey.peak(), tallest(all_bars(game.show))) * 1.2
}

// The journey is drawn as far as the tick that's been `traced`.
pub fn paint_closing(pen: Pen, chart: Chart, game: Game, traced: Tick) {
  // At the end of the slider, the line is the whole journey.
  claim any paint_path(_, _, path) returned _ {
    if traced == show_ticks { identical(path, game.journey.path[..]) }
  }

  journey = game.journey.until(traced)
  paint_arena(pen, chart, gold, seconds(traced) / 20.0)
  paint_floor(pen, chart)
  paint_final_columns(pen, chart, game.show)

  // The bars are dimmed so that the line stands out against them.
  pen.fill_style = faded(ink, 0.4)
  pen.fill_rect(0, 0, chart.width, chart.floor())
  paint_grid(pen, chart)
  paint_outlines(pen, chart, game.show)
  paint_crown(pen, chart, game)

  // A dark edge lets the line show where it runs along an outline of its own color.
  stroke_path(pen, chart, journey.path, faded(ink, 0.5), 3.3 * chart.sprite_scale())
  paint_path(pen, chart, journey.path)
  if traced < show_ticks {
    stroke_path(
      pen,
      chart,
      journey.path.filter(spot => spot.tick > traced - call_ticks / 3),
      chalk,
      3.5,
    )
  }

  paint_catches(pen, chart, journey)
  paint_final_totals(pen, chart, game.show)
  title =
    "Contest no. {game.show.contest.seed} · {journey.catches.size.with_noun("bouquet", "bouquets")}"
  label(
    pen,
    title,
    chart.width / 2.0,
    22.0 * chart.sprite_scale(),
    20.0 * chart.sprite_scale(),
    chalk,
  )
}

// The line turns from blue, through pink, to gold as the night goes on.
fn paint_path(pen: Pen, chart: Chart, path: [Spot]) {
  // No step from one footprint to the next is left out.
  claim every i in 1..path.size { is_stroked(path[i - 1], path[i]) }

  for start in 0..path.size by stretch_size {
    invariant every i in 1..min(start + 1, path.size) { is_stroked(path[i - 1], path[i]) }

    hue = 190 + 215 * path[start].tick / show_ticks
    stretch = path[start..min(start + stretch_size + 1, path.size)]
    stroke_path(pen, chart, stretch, "hsl({hue} 100% 74% / 0.8)", 1.3 * chart.sprite_scale())
  }
}

spec fn is_stroked(from: Spot, to: Spot) -> Bool {
  any stroke_path(_, _, stretch) returned _ {
    any i in 1..stretch.size {
      identical(stretch[i - 1], from) and identical(stretch[i], to)
    }
  }
}

// Each bouquet is drawn where it was caught, and the mascot where the line ends.
fn paint_catches(pen: Pen, chart: Chart, journey: Journey) {
  claim paint_bouquet.calls.size == journey.catches.size

  for spot in journey.catches {
    placed(
      pen,
      chart.x(spot.x),
      chart.y(spot.y),
      0.55 * chart.sprite_scale(),
      () => paint_bouquet(pen, spot.x),
    )
  }

  end = journey.path.last() else return
  paint_mascot(pen, chart, Mascot { x: end.x, y: end.y }, seconds(end.tick) / 20.0)
}

fn paint_crown(pen: Pen, chart: Chart, game: Game) {
  placed(
    pen,
    chart.x(0.5),
    chart.y(tallest(all_bars(game.show))) - 3.0,
    chart.sprite_scale(),
    () => { shape(pen, "M-17 0l-4-24 12 10 9-15 9 15 12-10-4 24z", gold) },
  )
}
