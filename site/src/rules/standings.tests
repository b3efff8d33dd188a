import ./contest { Contest, Seed }

test "the jury's and the public's columns are what each round added to the bars" (seed: Seed) {
  var show = Show(Contest(seed))
  while show.call() < 8 { _ = show.advance() }
  after_juries = show.board
  while not show.is_over() { _ = show.advance() }
  for row in final_standings(show) {
    expect row.jury == after_juries.total(row.country) and row.jury + row.public == row.total
  }
}
