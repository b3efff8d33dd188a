// The scoreboard: each country's total, and the order in which the bars stand.
import ./countries { Country }

pub type Points = Int where 1 <= it <= 12

// No country votes for itself, since such an award can't be made.
pub data Award { from: Country, to: Country, points: Points } where from != to

pub data Row { country: Country, total: Int }

pub type Scoreboard { pub readonly rows: List<Row>, pub readonly awards: List<Award> }
  // Every country has exactly one bar.
  claim every country: Country { @rows.count(row => row.country == country) == 1 }
  // Each bar equals the whole points awarded to it.
  claim every row in @rows { row.total == received(@awards, row.country) }
  // The bars are sorted by total, with the leader first.
  claim every later in 0..@rows.size {
    every earlier in 0..later { @rows[earlier].total >= @rows[later].total }
  }

spec fn received(awards: [Award], country: Country) -> Int {
  awards.sum(award => if award.to == country { award.points } else { 0 })
}

pub fn Scoreboard.new() -> Scoreboard {
  claim result.awards.is_empty()

  Scoreboard { rows: Country.all.map(country => Row { country, total: 0 }), awards: [] }
}

// The leader's place is 0.
pub fn Scoreboard.place(self, country: Country) -> Int {
  claim 0 <= result < @rows.size and @rows[result].country == country

  @rows.find_where(row => row.country == country) else panic("every country has a bar")
}

pub fn Scoreboard.total(self, country: Country) -> Int {
  claim result == received(@awards, country)

  @rows[@place(country)].total
}

pub fn Scoreboard.give(edit self, award: Award) {
  claim @awards == old @awards + [award]

  // Tied countries keep their earlier order.
  claim every a: Country {
    every b: Country {
      if @total(a) == @total(b) and old @place(a) < old @place(b) { @place(a) < @place(b) }
    }
  }

  // Nobody is overtaken by a country that has won nothing.
  claim every a: Country {
    every b: Country {
      if b != award.to and old @place(a) < old @place(b) { @place(a) < @place(b) }
    }
  }

  @rows[@place(award.to)].total += award.points
  @rows.sort_by(row => -row.total)
  @awards.push(award)
}
