// Whole games, played by the rules alone, for other tests to use.
import ./contest { Seed }
import ./game { Game }
import ./mascot { Controls }

pub fn played(contest: Seed, player: fn(Game) -> Controls) -> Game {
  var game = Game(contest)
  while not game.show.is_over() { _ = game.advance(player(game)) }

  game
}

// In contest 5, Douze catches one bouquet in each of calls 1, 2 and 7.
pub fn untouched_game() -> Game { played(5, _ => Controls {}) }
