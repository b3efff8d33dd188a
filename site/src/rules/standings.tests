import ./contest { Contest, Seed }

test "the jury's and the public's columns are what each round added to the bars" (seed: Seed) {
  var show = Show(Contest(seed))
  while show.call() < 8 { _ = show.advance() }
  after_juries = show.board
  while not show.is_over() { _ = show.advance() }
  for row in final_standings(show) {
    expect row.jury == after_juries.total(row.country) and row.jury + row.public == row.total
  }
}

// This adds up the awards afresh, and lists those who end on the top total as they reach it.
fn first_to_the_top(show: Show) -> (Int, List<Text>) {
  awards = show.contest.ballots.flat_map(ballot => ballot.awards)
  var totals = Map<Text, Int>(), steps = List<(Text, Int)>()
  for award in awards {
    edit total = totals.get_or_insert(award.to.title, 0)
    total += award.points
    steps.push((award.to.title, total))
  }

  top = totals.values().max() else 0
  (top, steps.filter(step => step.1 == top).map(step => step.0))
}

test "a tie for first names all who share it, and truly says who got there first" {
  set_time_limit(120s)
  var ties = 0, lower_ties = 0
  for seed in 700..800 {
    var show = Show(Contest(seed))
    while not show.is_over() { _ = show.advance() }
    (top, names) = first_to_the_top(show)
    in_words = match names {
      [a, b] => "{a} and {b}"
      [a, b, c] => "{a}, {b} and {c}"
      [a, b, c, d] => "{a}, {b}, {c} and {d}"
      else => ""
    }

    if names.size == 1 {
      expect tie_for_first(show) is none
      if Set.of(show.board.rows.map(row => row.total)).size < 8 { lower_ties += 1 }
    } else {
      expect tie_for_first(show) == "{in_words} tied on {top} points. {names[0]} got there first."
      ties += 1
    }
  }

  expect ties >= 2 and lower_ties >= 2
}
