// The account of a game, which has an entry for each call so far.
import ./ballot { Round }
import ./contest { ballot_count }
import ./countries { Country }
import ./game { Game }
import ./run { Run }
import ./show { Show }
import ./timetable { Call, Tick, call_at }

pub data Entry {
  call: Call,
  voter: Country,
  round: Round,
  // This is none until the twelve has landed.
  twelve_to: Country?,
  was_thrown: Bool,
  caught: Int,
  rival_caught: Int?,
}

pub fn account(game: Game, rival: Run?) -> List<Entry> {
  // The calls add up to each score, and there's a figure for the rival just when there was one.
  claim result.size == game.show.call() + 1
  claim result.sum(entry => entry.caught) == game.score()
  claim if game.show.is_over() {
    result.size == ballot_count
      and result.sum(entry => entry.rival_caught else 0) == (rival?.catches.size else 0)
  }

  claim every entry in result { (entry.rival_caught is none) == (rival is none) }

  own = per_call(game.journey.catches.map(spot => spot.tick), game.show.tick)
  rivals = rival.map(run => per_call(run.catches, game.show.tick))
  List.filled_by(game.show.call() + 1, call => {
    ballot = game.show.contest.ballots[call]
    Entry {
      call,
      voter: ballot.voter,
      round: ballot.round,
      twelve_to: twelve_of(game.show, call),
      was_thrown: game.journey.rides.any(
        ride => ride.award.points == 12 and call_at(ride.tick) == call
      ),
      caught: own[call],
      rival_caught: rivals.map(counts => counts[call]),
    }
  })
}

fn twelve_of(show: Show, call: Call) -> Country? {
  claim if result is some(country) {
    any award in show.contest.ballots[call].awards { award.points == 12 and award.to == country }
  }

  claim if show.is_over() { result is not none }

  show.announced(call).first_where(award => award.points == 12)?.to
}

// A bouquet hangs only during its own call, so the time of a catch says whose it was.
fn per_call(catches: [Tick], now: Tick) -> List<Int> {
  claim result.size == call_at(now) + 1 and result.sum() == catches.count(tick => tick <= now)
  claim every call, count in result {
    count == catches.count(tick => tick <= now and call_at(tick) == call)
  }

  var counts = List.filled(call_at(now) + 1, 0)
  for tick in catches {
    if tick <= now { counts[call_at(tick)] += 1 }
  }

  counts
}
