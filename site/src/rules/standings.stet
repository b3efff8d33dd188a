// The figures that are shown when the night is over.
import fields
import ./ballot { Round }
import ./countries { Country, listed }
import ./show { Show }

pub data Standing { place: Int, country: Country, name: Text, jury: Int, public: Int, total: Int }
pub Standing is fields.Fields

pub fn final_standings(show: Show) -> List<Standing> {
  // The table has the bars' own order and totals.
  claim result.size == show.board.rows.size
  claim every i, row in show.board.rows {
    result[i].place == i + 1 and result[i].country == row.country and result[i].total == row.total
  }

  show.board.rows.map(row => Standing {
    place: show.board.place(row.country) + 1,
    country: row.country,
    name: row.country.title,
    jury: points_from(show, :jury, row.country),
    public: points_from(show, :public, row.country),
    total: row.total,
  })
}

// This explains why there's one winner, when the top total is shared.
pub fn tie_for_first(show: Show) -> Text? {
  claim (result is none) == (show.board.rows[0].total > show.board.rows[1].total)

  winner = show.board.rows[0]
  leaders = show.board.rows.filter(row => row.total == winner.total).map(row => row.country)
  if leaders.size < 2 { return none }
  "{listed(leaders)} tied on {winner.total} points. {winner.country.title} got there first."
}

fn points_from(show: Show, round: Round, country: Country) -> Int {
  awards =
    show.contest.ballots.filter(ballot => ballot.round == round).flat_map(ballot => ballot.awards)
  awards.filter(award => award.to == country).sum(award => Int(award.points))
}

// A player that follows the clues but never times a hop catches about 60 bouquets.
pub table billing(bouquets: Int) -> Str {
  0       => "Nul points"
  1..=14  => "Stagehand"
  15..=29 => "Backing singer"
  30..=49 => "Crowd favorite"
  50..=69 => "Showstopper"
  else    => "Douze points!"
}

expect [0, 1, 29, 30, 96].map(billing)
  == ["Nul points", "Stagehand", "Backing singer", "Crowd favorite", "Douze points!"]
