// A whole night's votes. They're all cast from the seed before the show begins.
import random { Rng }
import ./ballot { Ballot, Round, Whim, max_whim }
import ./countries { Country, country_count }
import ./friendships { Friendships }

// A seed is shown as the contest's number, and is short enough to tell a friend.
pub const max_seed = 99_999
pub type Seed = Int where 1 <= it <= max_seed

// Every country votes twice: first its jury, and later its public.
pub const ballot_count = 2 * country_count

pub type Contest {
  pub readonly seed: Seed,
  pub readonly friendships: Friendships,
  pub readonly ballots: List<Ballot>,
}
  claim @ballots.size == ballot_count
  // Votes follow the seeded friendships.
  claim every ballot in @ballots { ballot.follows(@friendships) }
  claim every ballot in @ballots { ballot.shows_leaning(@friendships) }

pub fn Contest.new(seed: Seed) -> Contest {
  var rng = random.new(seed)
  friendships = Friendships(edit rng)
  juries = cast_round(:jury, friendships, edit rng)
  publics = cast_round(:public, friendships, edit rng)
  Contest { seed, friendships, ballots: juries + publics }
}

fn cast_round(round: Round, friendships: Friendships, edit rng: Rng) -> List<Ballot> {
  claim result.size == country_count
  claim every ballot in result {
    ballot.follows(friendships) and ballot.shows_leaning(friendships)
  }

  var voters = Country.all.list(), ballots = List<Ballot>()
  rng.shuffle(edit voters)
  for voter in voters {
    ballots.push(Ballot(voter, round, friendships, draw_whims(edit rng)))
  }

  ballots
}

fn draw_whims(edit rng: Rng) -> [Whim; country_count] {
  var whims: [Whim; country_count] = [0; country_count]
  for edit whim in whims { whim = rng.between(0, max_whim) }

  whims
}
