import ./autopilot { autopilot }
import ./contest { Seed }

// She steers by fractions, as a pointer does, and hops now and then.
test "a replay has the game just as it was, wherever it's wound to and in whatever order" {
  set_time_limit(180s)
  seed: Seed = each(5, 40)
  offsets: List<Offset> = [1080, 1320, 1080, 0, last_offset, 1, 1153, 1153, 1247]
  var game = Game(seed), tape = Tape(), seen = Map<Int, Game>()
  while not game.show.is_over() {
    if offsets.has(game.show.tick % call_ticks) { seen[game.show.tick] = game }
    controls = Controls { ..autopilot(game), hop: game.show.tick % 311 == 0 }
    tape.record(game, controls)
    _ = game.advance(controls)
  }

  tape.record(game, Controls {})
  for call in reverse 0..16 {
    var replay = Replay(tape, call)
    expect replay.game == seen.get(call * call_ticks)
    expect replay.ending == seen.get(call * call_ticks + last_offset)
    for offset in offsets {
      replay.seek(offset)
      expect replay.game == seen.get(call * call_ticks + offset) and replay.game.show.call() == call
    }
  }
}
