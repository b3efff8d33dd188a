// Each made-up show makes all its catches at a tick of its own, which tells it from an equal one.
fn made_up(seed: Seed, score: Int, mark: Int) -> Run {
  (catches, still) = (List.filled(score, mark), List.filled(5761, mark))
  text = json.fill(`{"seed":?,"catches":?,"across":?,"up":?}`, seed, catches, still, still)
  json.try_decode<Run>(text) else panic("that's a whole show")
}

fn mark_of(run: Run?) -> Int? { ((try run).spot_at(0).y * 10.0).round().to_int() }

fn finish(edit runs: Runs, edit records: Records, run: Run) {
  runs.enter(run, records)
  records.enter(run.seed, run.score())
}

test "a show is kept if it's the first or beats the best, and an equal one if the best has no run" {
  var runs = Runs(), records = Records()
  records.enter(6, 3)
  shows: List<(Seed, Int, Int?)> = [
    (5, 0, 0), (5, 0, 0), (5, 3, 2), (5, 2, 2), (5, 3, 2), (6, 2, none), (6, 3, 6), (6, 3, 6),
  ]
  for mark, (seed, score, kept) in shows {
    finish(edit runs, edit records, made_up(seed, score, mark))
    expect mark_of(runs.rival(seed, records)) == kept
  }
}

test "a run is no rival once its best has been beaten without it, or lost" {
  var runs = Runs(), records = Records()
  finish(edit runs, edit records, made_up(5, 3, 1))
  expect runs.rival(5, Records()) is none
  records.enter(5, 4)
  expect runs.rival(5, records) is none
  finish(edit runs, edit records, made_up(5, 4, 2))
  expect mark_of(runs.rival(5, records)) == 2
}

type Contest = Int where 1 <= it <= 13
type Score = Int where 0 <= it <= 2

// The model has each contest's best, the show that's kept for it, and when it was last finished.
test "any series of shows keeps the runs that a plain model does" (shows: [(Contest, Score); 30]) {
  set_time_limit(180s)
  var runs = Runs(), records = Records()
  var bests = Map<Int, Int>(), kept = Map<Int, Int>(), finished = Map<Int, Int>()
  for now, (seed, score) in shows {
    finish(edit runs, edit records, made_up(seed, score, now))
    best = bests.get(seed) else -1
    if score > best or (score == best and not kept.has(seed)) { kept[seed] = now }
    (bests[seed], finished[seed]) = (max(best, score), now)
    if kept.size == 11 {
      oldest =
        kept.keys().min_by(contest => finished.get(contest) else 0) else panic("there are 11")
      _ = kept.swap_remove(oldest)
    }

    for contest in 1..=13 {
      expect mark_of(runs.rival(contest, records)) == kept.get(contest)
      expect records.best(contest) == bests.get(contest)
    }
  }
}
