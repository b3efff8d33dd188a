import ./autopilot { autopilot }
import ./bouquets { bouquets_per_call }
import ./mascot { Controls }
import ./timetable { call_ticks }
import ./whole_games { played }

// She sits out every third call, so that two players catch different bouquets.
fn fitfully(game: Game, resting: Int) -> Controls {
  if game.show.call() % 3 == resting { Controls {} } else { autopilot(game) }
}

// This counts the bouquets that are left as each call ends, and watches each twelve land.
test "each entry has what was seen to happen in its call" {
  set_time_limit(120s)
  var game = Game(each(5, 21, 40)), caught = List<Int>(), twelves = List<(Country?, Bool)>()
  while not game.show.is_over() {
    hanging = game.bouquets.size
    cues = game.advance(fitfully(game, 1))
    if cues.has(:called) or game.show.is_over() { caught.push(bouquets_per_call - hanging) }
    for cue in cues {
      if cue is :awarded(award) and award.points == 12 {
        twelves.push((award.to, cues.any(other => other is :thrown(_, _))))
      }
    }
  }

  entries = account(game, Run(game))
  expect entries.map(entry => entry.caught) == caught
  expect entries.filter_map(entry => entry.rival_caught) == caught
  expect entries.map(entry => (entry.twelve_to, entry.was_thrown)) == twelves
  expect 0 < twelves.count(((_, was_thrown)) => was_thrown) < 16
}

// The rival is played again beside her, and the call on the air is tallied from the cues of both.
test "on every tick, the account has what has been seen so far, and ended calls are final" {
  set_time_limit(180s)
  seed = each(5, 40)
  rival = Run(played(seed, it => fitfully(it, 2)))
  final = account(played(seed, it => fitfully(it, 1)), rival)
  var game = Game(seed), ghost = Game(seed), caught = 0, ghost_caught = 0
  var twelve_to: Country? = none, was_thrown = false
  while not game.show.is_over() {
    (entries, call) = (account(game, rival), game.show.tick / call_ticks)
    on_air = Entry { ..final[call], twelve_to, was_thrown, caught, rival_caught: ghost_caught }
    expect entries == final[..call] + [on_air]
    expect entries.sum(entry => entry.caught) == game.score()
    expect game.score() - entries.sum(entry => entry.rival_caught else 0) == rival.pace_of(game)

    cues = game.advance(fitfully(game, 1))
    if cues.has(:called) {
      (caught, ghost_caught, twelve_to, was_thrown) = (0, 0, none, false)
    }

    caught += cues.count(cue => cue is :caught(_))
    ghost_caught += ghost.advance(fitfully(ghost, 2)).count(cue => cue is :caught(_))
    for cue in cues {
      if cue is :awarded(award) and award.points == 12 {
        (twelve_to, was_thrown) = (award.to, cues.any(other => other is :thrown(_, _)))
      }
    }
  }
}
