// A run is what's saved of a finished game, which is enough for a ghost to retrace it.
import json { Json }
import ./bars { all_bars }
import ./contest { Seed }
import ./game { Game }
import ./journey { Spot, footprint_ticks }
import ./mascot { Mascot }
import ./show { Show }
import ./timetable { Tick, show_ticks }

const footprint_count = show_ticks / footprint_ticks + 1

// Footprints are rounded to hundredths of a place and tenths of a point, so ten runs save small.
const steps_per_place = 100.0
const steps_per_point = 10.0

pub type Run {
  pub readonly seed: Seed,
  pub readonly catches: List<Tick>,
  across: List<u16>,
  up: List<u16>,
}
  // A run is a whole show, even one that's read from storage.
  claim @across.size == footprint_count and @up.size == footprint_count

pub Run is Json

pub fn Run.new(game: Game) -> Run {
  require game.show.is_over()

  claim result.seed == game.show.contest.seed
  claim result.catches == game.journey.catches.map(spot => spot.tick)

  // It's within a hundredth of a place and a tenth of a point of each footprint on the chart.
  claim every footprint in game.journey.path {
    spot = result.spot_at(footprint.tick)
    if 0.0 <= footprint.x <= 8.0 and 0.0 <= footprint.y <= 1000.0 {
      (spot.x - footprint.x).abs() <= 0.01 and (spot.y - footprint.y).abs() <= 0.1
    }
  }

  Run {
    seed: game.show.contest.seed,
    catches: game.journey.catches.map(spot => spot.tick),
    across: game.journey.path.map(spot => rounded(spot.x, steps_per_place)),
    up: game.journey.path.map(spot => rounded(spot.y, steps_per_point)),
  }
}

fn rounded(value: F64, steps_per_unit: F64) -> u16 {
  u16((value * steps_per_unit).round().to_int() else panic("a footprint is on the chart"))
}

pub fn Run.score(self) -> Int { @catches.size }

// This is how many more bouquets the game has caught than the run had by the same tick.
pub fn Run.pace_of(self, game: Game) -> Int {
  game.score() - @catches.count(tick => tick <= game.show.tick)
}

// Between two footprints, it goes in a straight line.
pub fn Run.spot_at(self, tick: Tick) -> Spot {
  Spot {
    tick,
    x: between(@across, tick) / steps_per_place,
    y: between(@up, tick) / steps_per_point,
  }
}

// A run has only footprints, so its ghost is taken to be standing when it's at the top of a bar.
pub fn Run.ghost_in(self, show: Show) -> Mascot {
  spot = @spot_at(show.tick)
  footing = all_bars(show).first_where(bar => bar.spans(spot.x) and bar.height.is_near(spot.y, 0.5))
  Mascot {
    x: spot.x,
    y: spot.y,
    motion: if footing is some(bar) { :standing(bar.country) } else { :flying },
  }
}

fn between(steps: [u16], tick: Tick) -> F64 {
  (last, since) = (tick / footprint_ticks, tick % footprint_ticks)
  if since == 0 { return F64(steps[last]) }
  (from, to) = (F64(steps[last]), F64(steps[last + 1]))
  from + (to - from) * F64(since) / F64(footprint_ticks)
}
