// One country's votes in one round.
must only panic explicitly

import ./countries { Country, borders, country_count }
import ./friendships { Friendships }
import ./scoreboard { Award, Points }

// The awards on a ballot, in the order that they're announced.
pub const scale: [Points; 5] = [1, 3, 5, 8, 12]

// A whim is how much a song happened to please on the night. It only settles close calls.
pub const max_whim = 16
pub type Whim = Int where 0 <= it <= max_whim

pub table Round | title: Str {
  jury          | "jury"
  public        | "public"
}

pub type Ballot {
  pub readonly voter: Country,
  pub readonly round: Round,
  pub readonly awards: List<Award>,
}
  claim @awards.size == scale.size
  // A country gives out the whole scale, and none of it to itself.
  claim every i, award in @awards {
    award.from == @voter and award.to != @voter and award.points == scale[i]
  }
  // No country is named twice.
  claim every later in 0..@awards.size {
    every earlier in 0..later { @awards[earlier].to != @awards[later].to }
  }

// A country is never passed over for one that the voter likes clearly less.
pub spec fn Ballot.follows(self, friendships: Friendships) -> Bool {
  every award in @awards {
    every other: Country {
      warmer_by = friendships.warmth(@voter, other) - friendships.warmth(@voter, award.to)
      if other != @voter and warmer_by > max_whim {
        any better in @awards { better.to == other and better.points > award.points }
      }
    }
  }
}

// What a player can count on: the twelve goes next door just when the voter favors its neighbors.
pub spec fn Ballot.shows_leaning(self, friendships: Friendships) -> Bool {
  borders(@voter, @top_award().to) == (friendships.leaning(@voter) == :neighbors)
}

// The side that a voter favors is served first. This doesn't rest on the figures for warmth and
// whim.
pub spec fn Ballot.serves_favorites_first(self, friendships: Friendships) -> Bool {
  is_neighborly = friendships.leaning(@voter) == :neighbors
  every award in @awards {
    every other: Country {
      if other != @voter
          and borders(@voter, other) == is_neighborly
          and borders(@voter, award.to) != is_neighborly {
        any better in @awards { better.to == other and better.points > award.points }
      }
    }
  }
}

pub fn Ballot.new(
  voter: Country,
  round: Round,
  friendships: Friendships,
  whims: [Whim; country_count],
) -> Ballot {
  claim result.voter == voter and result.round == round
  claim result.follows(friendships)
  claim result.shows_leaning(friendships)
  claim result.serves_favorites_first(friendships)

  rivals = least_liked_first(voter, friendships, whims)
  unplaced = rivals.size - scale.size
  awards = List.filled_by(scale.size, i => Award {
    from: voter,
    to: rivals[unplaced + i],
    points: scale[i],
  })

  Ballot { voter, round, awards }
}

fn least_liked_first(
  voter: Country,
  friendships: Friendships,
  whims: [Whim; country_count],
) -> List<Country> {
  claim result.size == country_count - 1
  claim every country: Country { result.has(country) == (country != voter) }
  claim every later in 0..result.size {
    every earlier in 0..later {
      result[earlier] != result[later]
        and friendships.warmth(voter, result[earlier])
          <= friendships.warmth(voter, result[later]) + max_whim
    }
  }

  var rivals = Country.all.filter(country => country != voter)
  rivals.sort_by(rival => friendships.warmth(voter, rival) + whims[Int(rival)])
  rivals
}

pub fn Ballot.top_award(self) -> Award { @awards[scale.size - 1] }
