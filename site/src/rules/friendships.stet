// How warmly each country feels toward each of the others. A contest's seed decides it.
import random { Rng }
import ./countries { Country, borders, country_count }

const neighborly_count = 5
const fondness_step = 6
const max_fondness = 42

// This outweighs any fondness and any whim together, so a country's leaning can be relied on.
const favor = 60

// A country favors either the countries that it borders, or those that it doesn't.
pub table Leaning | title: Str {
  neighbors       | "its neighbors"
  faraway         | "faraway friends"
}

type Fondness = Int where 0 <= it <= max_fondness
type Taste { leaning: Leaning, fondness: [Fondness; country_count] }

pub type Friendships { tastes: [Taste; country_count] }

pub fn Friendships.new(edit rng: Rng) -> Friendships {
  neighborly = rng.sample(Country.all, neighborly_count)
  var tastes = [Taste { leaning: :faraway, fondness: [0; country_count] }; country_count]
  for country in Country.all {
    edit taste = tastes[Int(country)]
    if neighborly.has(country) { taste.leaning = :neighbors }
    for i in 0..country_count { taste.fondness[i] = i * fondness_step }
    rng.shuffle(edit taste.fondness)
  }

  Friendships { tastes }
}

pub fn Friendships.leaning(self, voter: Country) -> Leaning { @tastes[Int(voter)].leaning }

pub fn Friendships.warmth(self, voter: Country, other: Country) -> Int {
  is_favored = borders(voter, other) == (@leaning(voter) == :neighbors)
  @tastes[Int(voter)].fondness[Int(other)] + if is_favored { favor } else { 0 }
}
