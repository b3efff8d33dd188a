// The lines that Douze and the ghost draw in a replay, from the start of its call until now.
import browser
import ../rules/game { Game }
import ../rules/journey { Spot }
import ../rules/run { Run }
import ../rules/timetable { call_ticks }
import ./brush { Pen, faded, gold, ink }
import ./chart { Chart }
import ./paths { stroke_path }
import ./sprites { Plumage }

pub fn trail_of(game: Game) -> List<Spot> {
  now = Spot { tick: game.show.tick, x: game.mascot.x, y: game.mascot.y }
  game.journey.path_since(game.show.call() * call_ticks) + [now]
}

// The dashes are wider than her line, so they show even where the two run together.
pub fn paint_trails(pen: Pen, chart: Chart, game: Game, ghost: read Run?) {
  (trail, scale) = (trail_of(game), chart.sprite_scale())
  stroke_path(pen, chart, trail, faded(ink, 0.6), 4.5 * scale)
  if ghost is some(run) {
    retraced = trail.map(spot => run.spot_at(spot.tick))
    pen.set_line_dash([8.0 * scale, 8.0 * scale])
    stroke_path(pen, chart, retraced, Plumage.pale.feathers, 4.0 * scale)
    pen.set_line_dash([])
  }

  stroke_path(pen, chart, trail, gold, 2.2 * scale)
}
