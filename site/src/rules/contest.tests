import ./countries { borders }

fn twelve_from(contest: Contest, voter: Country, round: Round) -> Country {
  cast = contest.ballots.first_where(it => it.voter == voter and it.round == round)
  (cast else panic("every country votes")).top_award().to
}

test "every jury votes once, and then every public" (seed: Seed) {
  ballots = Contest(seed).ballots
  for voter in Country.all {
    expect ballots[..8].count(it => it.voter == voter and it.round == :jury) == 1
    expect ballots[8..].count(it => it.voter == voter and it.round == :public) == 1
  }
}

test "a seed gives the same contest every time, and the next seed gives another" (seed: Seed) {
  expect Contest(seed) == Contest(seed)
  expect Contest(seed).ballots != Contest(seed % max_seed + 1).ballots
}

test "five countries give their twelve to a neighbor, and three send it far away" (seed: Seed) {
  contest = Contest(seed)
  expect Country.all.count(voter => borders(voter, twelve_from(contest, voter, :jury))) == 5
}

test "the public usually repeats its jury's twelve, but not always" {
  var repeats = 0
  for seed in 1..=125 {
    contest = Contest(seed)
    repeats += Country.all.count(
      voter => twelve_from(contest, voter, :jury) == twelve_from(contest, voter, :public)
    )
  }

  // That's out of a thousand.
  expect 700 < repeats < 900
}
