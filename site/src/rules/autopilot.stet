// A player who has seen the ballots. It rehearses behind the opening screen, to show how to play.
import ./bars { bar_of }
import ./bouquets { rigging_height }
import ./countries { Country }
import ./game { Game }
import ./mascot { Controls }

pub fn autopilot(game: Game) -> Controls { chase(game, game.show.next_award()?.to) }

// Steers for the nearest bouquet while it's flying high, and otherwise for this country's bar.
pub fn chase(game: Game, guess: Country?) -> Controls {
  mascot = game.mascot
  target =
    bouquet_x(game) else guess.map(country => bar_of(game.show, country).middle()) else mascot.x
  Controls { heading: mascot.heading_toward(target) }
}

fn bouquet_x(game: Game) -> F64? {
  mascot = game.mascot
  if mascot.motion != :flying { return none }
  ceiling = mascot.peak() - rigging_height(game.show) + 5.0
  game.bouquets
    .filter(bouquet => bouquet.above_leader < ceiling)
    .map(bouquet => bouquet.x)
    .min_by(x => (x - mascot.x).abs())
}
