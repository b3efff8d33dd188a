import ../rules/scoreboard { Award }

test "a twelve is cheered with more confetti than a three, and it all clears away" {
  (game, twelve) = (Game(7), Award { from: :balladia, to: :discovia, points: 12 })
  var small = Sparkles(), big = Sparkles()
  small.celebrate(:awarded(Award { ..twelve, points: 3 }), game)
  big.celebrate(:awarded(twelve), game)
  big.celebrate(:thrown(twelve, :timed), game)
  expect big.specks.size > small.specks.size and big.cheers.map(it => it.words) == ["Perfect hop!"]
  big.advance(2.0)
  expect big.specks.is_empty() and big.cheers.is_empty()
}
