// A whole night's votes. They're all cast from the seed before the show begins.
import random { Rng }
import ./ballot { Ballot, Round, Whim, max_whim }
import ./countries { Country, country_count }
import ./friendships { Friendships }

// A seed is shown as the contest's number, and is short enough to tell a friend.
pub const max_seed = 99_999
pub type Seed = Int where 1 <= it <= max_seed

// Every country votes twice: first its jury, and later its public.
pub const ballot_count = 2 * country_count

pub type Contest {
  pub readonly seed: Seed,
  pub readonly friendships: Friendships,
  pub readonly ballots: List<Ballot>,
}
  claim @ballots.size == ballot_count
  // Every jury votes once, and then every public.
  claim is_whole_round(@ballots[..country_count], :jury)
  claim is_whole_round(@ballots[country_count..], :public)
  // Votes follow the seeded friendships.
  claim every ballot in @ballots { ballot.follows(@friendships) }
  claim every ballot in @ballots { ballot.shows_leaning(@friendships) }
  claim every ballot in @ballots { ballot.serves_favorites_first(@friendships) }

spec fn is_whole_round(ballots: [Ballot], round: Round) -> Bool {
  ballots.all(ballot => ballot.round == round)
    and every country: Country { ballots.count(ballot => ballot.voter == country) == 1 }
}

pub fn Contest.new(seed: Seed) -> Contest {
  claim result.seed == seed

  var rng = random.new(seed)
  friendships = Friendships(edit rng)
  juries = cast_round(:jury, friendships, edit rng)
  publics = cast_round(:public, friendships, edit rng)
  Contest { seed, friendships, ballots: juries + publics }
}

fn cast_round(round: Round, friendships: Friendships, edit rng: Rng) -> List<Ballot> {
  claim result.size == country_count and is_whole_round(result, round)
  claim every ballot in result {
    ballot.follows(friendships)
      and ballot.shows_leaning(friendships)
      and ballot.serves_favorites_first(friendships)
  }

  var voters = Country.all.list(), ballots = List<Ballot>()
  rng.shuffle(edit voters)
  for at, voter in voters {
    invariant every country: Country {
      ballots.count(ballot => ballot.voter == country) == voters[..at].count(it => it == country)
    }

    ballots.push(Ballot(voter, round, friendships, draw_whims(edit rng)))
  }

  ballots
}

fn draw_whims(edit rng: Rng) -> [Whim; country_count] {
  var whims: [Whim; country_count] = [0; country_count]
  for edit whim in whims { whim = rng.between(0, max_whim) }

  whims
}
