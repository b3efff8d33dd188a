import ./contest { Seed }

test "a show announces every award once, and the bars add up to all of them" (seed: Seed) {
  var show = Show(Contest(seed)), heard = List<Award>()
  while not show.is_over() {
    if show.advance() is some(award) { heard.push(award) }
  }

  expect heard == show.contest.ballots.flat_map(ballot => ballot.awards)
  expect show.board.rows.sum(row => row.total) == 16 * (1 + 3 + 5 + 8 + 12)
  expect show.advance() is none and show.call() == 15
}

test "a call's awards are told apart from the last call's" {
  var show = Show(Contest(7))
  for _ in 0..11 * 120 { _ = show.advance() }
  expect show.call() == 0 and show.announced(0).size == 5 and show.next_award() is none
  for _ in 0..4 * 120 { _ = show.advance() }
  expect show.call() == 1 and show.announced(1).map(award => award.points) == [1, 3]
  expect show.next_award()?.points == 5 and show.announced(2).is_empty()
}
