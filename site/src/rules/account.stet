// The account of a finished game, which has an entry for each call.
import ./ballot { Ballot, Round }
import ./contest { ballot_count }
import ./countries { Country }
import ./game { Game }
import ./run { Run }
import ./timetable { Call, Tick, call_at }

pub data Entry {
  call: Call,
  voter: Country,
  round: Round,
  twelve_to: Country,
  was_thrown: Bool,
  caught: Int,
  rival_caught: Int?,
}

pub fn account(game: Game, rival: Run?) -> List<Entry> {
  // The calls add up to each score, and there's a figure for the rival just when there was one.
  claim result.size == ballot_count
  claim result.sum(entry => entry.caught) == game.score()
  claim result.sum(entry => entry.rival_caught else 0) == (rival?.catches.size else 0)
  claim every entry in result { (entry.rival_caught is none) == (rival is none) }

  own = per_call(game.journey.catches.map(spot => spot.tick))
  rivals = rival.map(run => per_call(run.catches))
  List.filled_by(ballot_count, call => {
    ballot = game.show.contest.ballots[call]
    Entry {
      call,
      voter: ballot.voter,
      round: ballot.round,
      twelve_to: twelve_of(ballot),
      was_thrown: game.journey.rides.any(
        ride => ride.award.points == 12 and call_at(ride.tick) == call
      ),
      caught: own[call],
      rival_caught: rivals.map(counts => counts[call]),
    }
  })
}

fn twelve_of(ballot: Ballot) -> Country {
  claim any award in ballot.awards { award.points == 12 and award.to == result }

  ballot.awards[ballot.awards.size - 1].to
}

// A bouquet hangs only during its own call, so the time of a catch says whose it was.
fn per_call(catches: [Tick]) -> List<Int> {
  claim result.size == ballot_count and result.sum() == catches.size
  claim every call, count in result { count == catches.count(tick => call_at(tick) == call) }

  var counts = List.filled(ballot_count, 0)
  for tick in catches { counts[call_at(tick)] += 1 }

  counts
}
