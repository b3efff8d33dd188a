import ./rules/ballot { scale }
import ./rules/scoreboard { Award }

expect Tone { pitch: 9 }.frequency().is_near(440.0, 0.1)

test "each bigger award rings one more tone" {
  awards = scale.map(points => Award { from: :balladia, to: :discovia, points })
  expect awards.map(award => tune_for(:awarded(award), 0).size) == [1, 2, 3, 4, 5]
}
