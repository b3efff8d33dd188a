import ./autopilot { autopilot }
import ./mascot { Controls }
import ./whole_games { played, untouched_game }

test "a saved run has each catch, and is within a hundredth of a place and a tenth of a point" {
  set_time_limit(120s)
  game = played(each(5, 40), it => Controls {
    ..autopilot(it),
    hop: it.show.ticks_to_next_award() == 20,
  })

  text = json.encode(Run(game))
  run = json.decode<Run>(text)
  expect text.size < 60_000 and run.score() == game.score() and game.score() > 50
  expect run.catches == game.journey.catches.map(spot => spot.tick)
  path = game.journey.path
  for footprint in path {
    spot = run.spot_at(footprint.tick)
    expect spot.x.is_near(footprint.x, 0.01) and spot.y.is_near(footprint.y, 0.1)
  }

  // Halfway from one footprint to the next, it's halfway between them.
  for i in 1..path.size {
    (from, to, spot) = (path[i - 1], path[i], run.spot_at(path[i].tick - 2))
    expect spot.x.is_near((from.x + to.x) / 2.0, 0.01)
      and spot.y.is_near((from.y + to.y) / 2.0, 0.1)
  }
}

test "a run that stops short of the show's end can't be read" {
  expect json.try_decode<Run>(`{"seed":5,"catches":[],"across":[350,350],"up":[0,0]}`) is none
}

test "on every tick of the same play, the pace is level, and the ghost stands where Douze does" {
  set_time_limit(120s)
  run = Run(untouched_game())
  var game = Game(5)
  while not game.show.is_over() {
    _ = game.advance(Controls {})
    expect run.pace_of(game) == 0
    if game.show.tick % footprint_ticks == 0 and game.mascot.motion is :standing(_) {
      ghost = run.ghost_in(game.show)
      expect ghost.motion is :standing(_) and ghost.x.is_near(game.mascot.x, 0.01)
    }
  }
}
