// The account of a game, which has an entry for each call so far.
import ./ballot { Round, scale }
import ./contest { ballot_count }
import ./countries { Country }
import ./game { Game, advanced }
import ./mascot { Controls }
import ./run { Run }
import ./show { Show }
import ./timetable { Call, Tick, call_at, landing_tick }

pub data Entry {
  call: Call,
  voter: Country,
  round: Round,
  // This is none until the twelve has landed.
  twelve_to: Country?,
  was_thrown: Bool,
  caught: Int,
  rival_caught: Int?,
}

pub fn account(game: Game, rival: Run?) -> List<Entry> {
  // The calls add up to each score, and there's a figure for the rival just when there was one.
  claim result.size == game.show.call() + 1
  claim result.sum(entry => entry.caught) == game.score()
  claim if game.show.is_over() {
    result.size == ballot_count
      and result.sum(entry => entry.rival_caught else 0) == (rival?.catches.size else 0)
  }

  claim every entry in result { (entry.rival_caught is none) == (rival is none) }

  // The difference between the two totals is the pace.
  claim if rival is some(run) {
    game.score() - result.sum(entry => entry.rival_caught else 0) == run.pace_of(game)
  }

  // The calls are in order, and each names who got its twelve just when that has landed.
  claim every call, entry in result {
    has_landed = landing_tick((call + 1) * scale.size - 1) <= game.show.tick
    twelve = game.show.contest.ballots[call].top_award()
    entry.call == call and entry.twelve_to == if has_landed { twelve.to } else { none }
  }

  // Each catch so far is in its own call's entry.
  claim every call, entry in result {
    entry.caught == game.journey.catches.count(spot => call_at(spot.tick) == call)
      and if rival is some(run) {
        entry.rival_caught
          == run.catches.count(tick => tick <= game.show.tick and call_at(tick) == call)
      }
  }

  own = per_call(game.journey.catches.map(spot => spot.tick), game.show.tick)
  rivals = rival.map(run => per_call(run.catches, game.show.tick))
  List.filled_by(game.show.call() + 1, call => {
    ballot = game.show.contest.ballots[call]
    Entry {
      call,
      voter: ballot.voter,
      round: ballot.round,
      twelve_to: twelve_of(game.show, call),
      was_thrown: game.journey.rides.any(
        ride => ride.award.points == 12 and call_at(ride.tick) == call
      ),
      caught: own[call],
      rival_caught: rivals.map(counts => counts[call]),
    }
  })
}

// No tick changes the entry of a call that has ended, so it's the same after the show.
pub proof fn ended_calls_are_final(game: Game, controls: Controls, rival: Run?, call: Call) {
  require call < game.show.call()

  claim if advanced(game, controls) is some(next) {
    account(next, rival)[call] == account(game, rival)[call]
  }

  next = advanced(game, controls) else return
  tick_only_adds(game, controls, next)
  (was, now) = (account(game, rival)[call], account(next, rival)[call])
  prove now.voter == was.voter and now.round == was.round
  prove now.twelve_to == was.twelve_to
  prove now.was_thrown == was.was_thrown
  prove now.caught == was.caught
  prove now.rival_caught == was.rival_caught
}

// Earlier catches and rides never change, and a new one is dated by its tick.
proof fn tick_only_adds(game: Game, controls: Controls, next: Game) {
  require identical(advanced(game, controls), some(next))

  spec caught_before = game.journey.catches.size
  spec ridden_before = game.journey.rides.size
  claim identical(next.journey.catches[..caught_before], game.journey.catches[..])
  claim identical(next.journey.rides[..ridden_before], game.journey.rides[..])
  claim every spot in next.journey.catches[caught_before..] { spot.tick == next.show.tick }
  claim every ride in next.journey.rides[ridden_before..] { ride.tick == next.show.tick }
}

fn twelve_of(show: Show, call: Call) -> Country? {
  claim if result is some(country) {
    any award in show.contest.ballots[call].awards { award.points == 12 and award.to == country }
  }

  show.announced(call).first_where(award => award.points == 12)?.to
}

// A bouquet hangs only during its own call, so the time of a catch says whose it was.
fn per_call(catches: [Tick], now: Tick) -> List<Int> {
  claim result.size == call_at(now) + 1 and result.sum() == catches.count(tick => tick <= now)
  claim every call, count in result {
    count == catches.count(tick => tick <= now and call_at(tick) == call)
  }

  var counts = List.filled(call_at(now) + 1, 0)
  for tick in catches {
    if tick <= now { counts[call_at(tick)] += 1 }
  }

  counts
}
