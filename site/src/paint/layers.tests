import ../rules/autopilot { autopilot }
import ../rules/bouquets { rigging_height }
import ../rules/mascot { Controls }

// This player hops just before each award, and so is thrown as high as anyone can be.
test "the axis aims above the whole of a throw from its start, and above the bouquets" {
  set_time_limit(120s)
  var game = Game(each(5, 7)), aim = 0.0, timed_throws = 0
  while not game.show.is_over() {
    cues = game.advance(Controls { ..autopilot(game), hop: game.show.ticks_to_next_award() == 20 })
    if cues.any(cue => cue is :thrown(_, _)) { aim = live_ceiling(game) }
    timed_throws += cues.count(cue => cue is :thrown(_, :timed))
    if game.mascot.motion == :flying { expect game.mascot.y + 15.0 < aim }

    // They're meant to go out of sight while they're hoisted, between calls.
    if 50 <= game.show.tick % 1440 <= 1390 {
      (rigging, ceiling) = (rigging_height(game.show), live_ceiling(game))
      expect game.bouquets.all(bouquet => rigging + bouquet.above_leader + 10.0 < ceiling)
    }
  }

  expect timed_throws > 20
}
