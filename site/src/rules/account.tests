import ./autopilot { autopilot }
import ./bouquets { bouquets_per_call }
import ./mascot { Controls }

// This counts the bouquets that are left as each call ends, and watches each twelve land.
test "each entry has what was seen to happen in its call" {
  set_time_limit(120s)
  var game = Game(each(5, 21, 40)), caught = List<Int>(), twelves = List<(Country, Bool)>()
  while not game.show.is_over() {
    hanging = game.bouquets.size
    cues = game.advance(if game.show.call() % 3 == 1 { Controls {} } else { autopilot(game) })
    if cues.has(:called) or game.show.is_over() { caught.push(bouquets_per_call - hanging) }
    for cue in cues {
      if cue is :awarded(award) and award.points == 12 {
        twelves.push((award.to, cues.any(other => other is :thrown(_, _))))
      }
    }
  }

  entries = account(game, Run(game))
  expect entries.map(entry => entry.caught) == caught
  expect entries.filter_map(entry => entry.rival_caught) == caught
  expect entries.map(entry => (entry.twelve_to, entry.was_thrown)) == twelves
  expect 0 < twelves.count(((_, was_thrown)) => was_thrown) < 16
}
