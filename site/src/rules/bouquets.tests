import ./contest { Contest }

test "every call has six bouquets of its own, over the stage and far above the leader" (
  seed: Seed,
) {
  calls = List.filled_by(ballot_count, call => hang_bouquets(seed, call))
  for call, bouquets in calls {
    expect bouquets.size == 6 and not calls[..call].has(bouquets)
    expect bouquets.all(it => 0.5 < it.x < 7.5 and 28.0 <= it.above_leader <= 63.0)
  }
}

test "they're lowered to the leader as a call begins, and hoisted as it ends" {
  var show = Show(Contest(7)), heights = List<F64>()
  while show.tick <= 1490 {
    if show.tick is 0 | 25 | 50 | 1390 | 1440 | 1490 { heights.push(rigging_height(show)) }
    _ = show.advance()
  }

  // The first call leaves the leader on 12.
  expect heights == [80.0, 20.0, 0.0, 12.0, 92.0, 12.0]
}

test "a bouquet is caught only when it's close to the middle of the mascot's body" {
  bouquet = Bouquet { x: 4.0, above_leader: 30.0 }
  near = [(3.72, 47.0), (4.28, 47.0), (4.0, 41.5), (4.0, 52.5)]
  far = [(3.68, 47.0), (4.32, 47.0), (4.0, 40.5), (4.0, 53.5), (4.25, 52.0)]
  expect near.all(((x, y)) => bouquet.is_reached_by(Mascot { x, y }, 20.0))
  expect not far.any(((x, y)) => bouquet.is_reached_by(Mascot { x, y }, 20.0))
}
