import ./autopilot { autopilot, chase }
import ./bars { tallest }
import ./bouquets { bouquet_count }
import ./countries { Country, borders }
import ./whole_games { played }

// Waits on a country that's still to get points, and follows an award once it's seen on its way.
fn guesser(game: Game, knows_leanings: Bool) -> Controls {
  show = game.show
  if show.ticks_to_next_award() < 40 { return autopilot(game) }
  voter = show.ballot().voter
  is_neighborly = show.contest.friendships.leaning(voter) == :neighbors
  candidates = Country.all.filter(country => {
    country != voter
      and not show.announced(show.call()).any(award => award.to == country)
      and (not knows_leanings or borders(voter, country) == is_neighborly)
  })

  chase(game, candidates.first())
}

fn total_score(player: fn(Game) -> Controls) -> Int {
  [1, 2, 3, 4].sum(seed => played(seed, player).score())
}

test "it pays to know who favors their neighbors" {
  set_time_limit(120s)
  idle = total_score(_ => Controls {})
  blind = total_score(game => guesser(game, false))
  informed = total_score(game => guesser(game, true))
  expect idle * 4 < blind and blind * 5 < informed * 4
}

test "wild play changes no vote, never leaves the stage, and catches nothing without a throw" (
  seed: Seed,
  moves: [(i8, Bool); 32],
) {
  var game = Game(seed), show = Show(Contest(seed))
  while game.show.call() < 3 {
    (heading, hop) = moves[game.show.tick / 45 % moves.size]
    for cue in game.advance(Controls { heading: F64(heading).clamp(-1.0, 1.0), hop }) {
      if cue is :caught(spot) {
        expect game.mascot.motion == :flying and spot.y > tallest(all_bars(game.show)) + 27.0
      }
    }

    _ = show.advance()
    expect 0.0 < game.mascot.x < 8.0 and 0.0 <= game.mascot.y < 400.0
  }

  expect game.show.board == show.board
}

test "the bar that Douze stands on throws her when it wins points, and otherwise keeps her on top" (
  seed: Seed,
  places: [u8; 16],
) {
  var game = Game(seed), rested = 0
  while game.show.call() < 4 {
    // She makes for a new spot every three seconds, and then lets go.
    spot = (F64(places[game.show.tick / 360] % 80) + 0.5) / 10.0
    heading = if game.show.tick % 360 < 150 { game.mascot.heading_toward(spot) } else { 0.0 }
    was = copy game.mascot
    cues = game.advance(Controls { heading })
    :standing(country) = was.motion else continue
    if heading != 0.0 or was.speed != 0.0 { continue }
    rested += 1
    is_due = cues.any(cue => cue is :awarded(award) and award.to == country and award.points > 1)
    expect cues.any(cue => cue is :thrown(_, _)) == is_due
    if is_due {
      expect game.mascot.peak() > F64(game.show.board.total(country)) + 10.0
    } else {
      expect game.mascot.motion == was.motion and game.mascot.y == bar_of(game.show, country).height
    }
  }

  expect rested > 0
}

test "each bouquet is either caught once or hoisted away" {
  var game = Game(5), missed = 0
  while not game.show.is_over() {
    hanging = game.bouquets.size
    if game.advance(autopilot(game)).has(:called) {
      missed += hanging
      expect game.bouquets == hang_bouquets(5, game.show.call())
    }
  }

  expect game.score() > 0 and game.score() + missed + game.bouquets.size == bouquet_count
}

test "the journey runs without a gap from the first tick to the last, and then stops" {
  var game = played(5, autopilot)
  expect game.advance(Controls { heading: 1.0 }).is_empty()
  expect game.journey.path.map(spot => Int(spot.tick)) == List.filled_by(5761, i => i * 4)
  expect game.journey.path.last() == Spot { tick: 23_040, x: game.mascot.x, y: game.mascot.y }
}

// In contest 7, the fifth call begins with Marzipania second and Kazoostan third, both on 20. Its
// one point goes to Kazoostan at 49.6 seconds, and they have traded places a second later.
test "a bar carries its rider, whether it overtakes or is overtaken" {
  (country, from, to, height) =
    each((Country.kazoostan, 2.5, 1.5, 21.0), (Country.marzipania, 1.5, 2.5, 20.0))
  var game = Game(7)
  while game.show.tick < 49 * 120 {
    _ = game.advance(Controls { heading: game.mascot.heading_toward(from) })
  }

  expect game.mascot.x.is_near(from, 1e-6)
  while game.show.tick < 6072 {
    _ = game.advance(Controls {})
    bar = bar_of(game.show, country)
    expect game.mascot.motion == :standing(country)
    expect game.mascot.x.is_near(bar.middle(), 1e-6) and game.mascot.y == bar.height
  }

  expect game.mascot.x.is_near(to, 1e-6) and game.mascot.y == height
}

// These figures were recorded from the game, so that no change to it goes unnoticed. The sums stand
// for the moment of each catch, and for every footprint.
test "the same contest, played the same way, gives the votes, catches and journey that it always has" {
  set_time_limit(120s)
  (seed, totals, catches, footprints) = each(
    (
      5,
      "DIS 89 GLI 83 MAR 64 YOD 60 BAL 49 KAZ 47 TRE 38 FJO 34",
      (77, 888_580),
      "24481.829 269445.929",
    ),
    (
      21,
      "FJO 82 BAL 82 TRE 65 YOD 63 MAR 59 GLI 50 DIS 37 KAZ 26",
      (89, 1_029_719),
      "23907.361 275894.121",
    ),
    (
      40,
      "MAR 111 TRE 111 FJO 67 YOD 48 BAL 47 GLI 40 DIS 26 KAZ 14",
      (62, 651_759),
      "21852.492 295515.148",
    ),
  )
  game = played(seed, it => Controls { ..autopilot(it), hop: it.show.tick % 300 == 0 })
  path = game.journey.path
  expect game.show.board.rows.map(row => "{row.country.code} {row.total}").join(" ") == totals
  expect (game.score(), game.journey.catches.sum(spot => Int(spot.tick))) == catches
  expect "{path.sum(spot => spot.x).to_fixed(3)} {path.sum(spot => spot.y).to_fixed(3)}"
    == footprints
}
