// The state of the page: which game is on, and how far it has got.
import ./rules/autopilot { autopilot }
import ./rules/game { Game }
import ./rules/timetable { tick_seconds }

pub var game = Game(1)

// This is the time that has passed but doesn't yet make a whole tick.
var spare_seconds = 0.0

pub fn play(seconds: F64) {
  @spare_seconds += seconds
  while @spare_seconds >= tick_seconds {
    @spare_seconds -= tick_seconds
    _ = @game.advance(autopilot(@game))
  }
}
