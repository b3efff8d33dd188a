const tall = Bar { country: :discovia, left: 0.0, height: 50.0 }
const short = Bar { country: :balladia, left: 1.0, height: 20.0 }
const steps = [tall, short]

fn on_short_bar() -> Mascot { Mascot { x: 1.5, y: 20.0, motion: :standing(:balladia) } }

// Returns the greatest height that the mascot reached.
fn play(edit mascot: Mascot, ticks: Int, controls: Controls = Controls {}) -> F64 {
  var peak = mascot.y
  for _ in 0..ticks {
    mascot.advance(controls, steps, steps)
    peak = max(peak, mascot.y)
  }

  peak
}

test "it climbs a taller bar, stops at the edge of the stage, and drops back down" {
  var mascot = on_short_bar()
  _ = play(edit mascot, 40, controls: Controls { heading: -1.0 })
  expect mascot.motion == :climbing(:discovia)
  _ = play(edit mascot, 120, controls: Controls { heading: -1.0 })
  expect (mascot.x, mascot.y) == (0.15, 50.0)
  _ = play(edit mascot, 65, controls: Controls { heading: 1.0 })
  _ = play(edit mascot, 120)
  expect mascot.motion == :standing(:balladia) and mascot.y == 20.0
}

test "a bar carries its rider past a taller one" {
  var mascot = on_short_bar()
  mascot.advance(Controls {}, steps, [tall, Bar { ..short, left: 0.25 }])
  expect (mascot.x, mascot.y) == (0.75, 20.0) and mascot.motion == :standing(:balladia)
}

test "where bars overlap, it lands on the highest beneath it, or else takes the shortest climb" {
  (y, country) = each((60.0, Country.discovia), (45.0, Country.balladia), (10.0, Country.balladia))
  passing = [Bar { ..tall, left: 0.8 }, short]
  var mascot = Mascot { x: 1.5, y }
  for _ in 0..120 { mascot.advance(Controls {}, passing, passing) }
  expect mascot.motion == :standing(country)
}

test "it can be steered in the air" {
  var mascot = on_short_bar()
  _ = mascot.catapult(short, 12)
  _ = play(edit mascot, 120, controls: Controls { heading: 1.0 })
  expect mascot.motion == :flying and mascot.x.is_near(4.7, 0.05)
}

test "it can't hop again in the air" {
  var mascot = on_short_bar()
  expect play(edit mascot, 300, controls: Controls { hop: true }).is_near(32.0, 0.5)
}

test "a bigger award throws it higher" {
  (points, peak) = each((3, 37.0), (5, 53.0), (8, 77.0), (12, 109.0))
  var mascot = on_short_bar()
  expect mascot.catapult(short, points) == :plain
  expect play(edit mascot, 300).is_near(peak, 1.0)
}

test "a hop just before the points land throws it higher still, and an early one doesn't" {
  (ticks_early, launch, peak) = each((20, Launch.timed, 132.0), (70, Launch.plain, 109.0))
  var mascot = on_short_bar()
  _ = play(edit mascot, 1, controls: Controls { hop: true })
  _ = play(edit mascot, ticks_early)
  expect mascot.catapult(short, 12) == launch
  expect play(edit mascot, 300).is_near(peak, 1.0)
}

test "it isn't thrown by one point, by another bar, or from far above or below the top" {
  (x, y, points) = each((1.5, 20.0, 1), (0.9, 20.0, 12), (1.5, 33.0, 12), (1.5, 13.0, 12))
  var mascot = Mascot { x, y }
  expect mascot.catapult(short, points) is none and mascot == Mascot { x, y }
}
