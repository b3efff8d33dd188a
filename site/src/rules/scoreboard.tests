fn standings(board: Scoreboard) -> Text {
  board.rows.filter(row => row.total > 0).map(row => "{row.country.code} {row.total}").join(", ")
}

test "a country that draws level stays behind, and passes with one more point" {
  var board = Scoreboard()
  board.give(Award { from: :balladia, to: :kazoostan, points: 8 })
  board.give(Award { from: :balladia, to: :fjordania, points: 5 })
  board.give(Award { from: :discovia, to: :fjordania, points: 3 })
  expect standings(board) == "KAZ 8, FJO 8"
  board.give(Award { from: :kazoostan, to: :fjordania, points: 1 })
  expect standings(board) == "FJO 9, KAZ 8"
}

test "the board matches one on which a bar overtakes its rivals one by one" (awards: List<Award>) {
  var board = Scoreboard(), rows = Country.all.map(country => Row { country, total: 0 })
  for award in awards {
    board.give(award)
    var at = rows.find_where(row => row.country == award.to) else panic("it's listed")
    rows[at].total += award.points
    while at > 0 and rows[at - 1].total < rows[at].total {
      rows.swap(at - 1, at)
      at -= 1
    }

    expect board.rows == rows
  }
}
