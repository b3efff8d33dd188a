// Puts together the layers of a live game or a replay.
import ../rules/bars { Bar, all_bars, bar_of, tallest }
import ../rules/bouquets { highest_above_leader }
import ../rules/game { Game }
import ../rules/run { Run }
import ./backdrop { paint_arena, paint_floor, paint_grid }
import ./brush { Pen }
import ./chart { Chart }
import ./columns { paint_columns }
import ./ghost { paint_ghost }
import ./sprites { paint_hanging_bouquets, paint_mascot }
import ./totals { behind_next_total, behind_totals, paint_sign }
import ./trails { paint_trails, trail_of }
import ./votes { paint_next_award }

// The axis aims this many points above the highest bouquet, and above Douze's feet.
const bouquet_headroom = 13.0
const mascot_headroom = 16.0

// The axis stretches to keep the highest bouquet in view, and the top of the mascot's flight.
pub fn live_ceiling(game: Game) -> F64 {
  above_leader = highest_above_leader + bouquet_headroom
  max(tallest(all_bars(game.show)) + above_leader, game.mascot.peak() + mascot_headroom)
}

// The room is kept after a bouquet is caught, so the axis doesn't jump, and none is made for
// hoisting.
pub fn with_room_for_play(chart: Chart, game: Game) -> Chart {
  chart
    .with_room_at(tallest(all_bars(game.show)) + highest_above_leader, sprite: :bouquet)
    .with_room_at(game.mascot.y)
}

// A replay's axis keeps still, so it has room for all that has happened by the call's `ending`.
pub fn with_room_for_replay(chart: Chart, ending: Game) -> Chart {
  peak = trail_of(ending).map(spot => spot.y).max() else 0.0
  ceiling = max(live_ceiling(ending), peak + mascot_headroom)
  with_room_for_play(Chart { ..chart, ceiling }, ending).with_room_at(peak)
}

pub fn paint_live(pen: Pen, chart: Chart, game: Game, ghost: read Run?, seconds: F64) {
  // The sign is only ever given its bar's own total, and that bar is where the rules have it.
  claim before paint_sign(_, _, bar, total) {
    identical(bar, bar_of(game.show, bar.country)) and total == game.show.board.total(bar.country)
  }

  footing = game.mascot.footing(all_bars(game.show))
  paint_background(pen, chart, game, footing, seconds)
  if ghost is some(run) {
    behind_other_totals(pen, chart, game, footing, () => {
      paint_ghost(pen, chart, run.ghost_in(game.show), seconds)
    })
  }

  paint_foreground(pen, chart, game, footing, seconds)
}

pub fn paint_replay(pen: Pen, chart: Chart, game: Game, ghost: read Run?, seconds: F64) {
  claim before paint_sign(_, _, bar, total) {
    identical(bar, bar_of(game.show, bar.country)) and total == game.show.board.total(bar.country)
  }

  footing = game.mascot.footing(all_bars(game.show))
  paint_background(pen, chart, game, footing, seconds)
  behind_other_totals(pen, chart, game, footing, () => {
    paint_trails(pen, chart, game, ghost)
    if ghost is some(run) { paint_ghost(pen, chart, run.ghost_in(game.show), seconds) }
  })

  paint_foreground(pen, chart, game, footing, seconds)
}

fn paint_background(pen: Pen, chart: Chart, game: Game, footing: Bar?, seconds: F64) {
  paint_arena(pen, chart, game.show.ballot().voter.color, seconds)
  paint_grid(pen, chart)
  paint_floor(pen, chart)
  paint_columns(pen, chart, game.show, footing?.country)
}

// Pale digits need the dark around them. Those of her own bar are on a sign, which comes later.
fn behind_other_totals(pen: Pen, chart: Chart, game: Game, footing: Bar?, draw: fn()) {
  others = all_bars(game.show).filter(bar => bar.country != footing?.country)
  behind_totals(pen, chart, game.show, others, 2.0 * chart.sprite_scale(), draw)
}

fn paint_foreground(pen: Pen, chart: Chart, game: Game, footing: Bar?, seconds: F64) {
  paint_hanging_bouquets(pen, chart, game, seconds)
  paint_next_award(pen, chart, game.show)
  if footing is some(bar) {
    paint_sign(pen, chart, bar, game.show.board.total(bar.country))
  }

  behind_next_total(pen, chart, game, () => paint_mascot(pen, chart, game.mascot, seconds))
}
