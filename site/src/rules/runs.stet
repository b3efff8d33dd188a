// The kept runs. They're saved apart from the bests, so that losing a run can't lose a best.
import json { Json }
import ./contest { Seed }
import ./records { Records }
import ./run { Run }

const max_runs = 10

// The run whose contest was last finished longest ago comes first.
pub type Runs { kept: List<Run> = [] }
  claim @kept.size <= max_runs

pub Runs is Json

pub fn Runs.new() -> Runs { Runs {} }

// A best can move on without its run, as when that couldn't be saved, and the old one is then void.
fn is_current(run: Run, records: Records) -> Bool { records.best(run.seed) == run.score() }

pub fn Runs.rival(self, seed: Seed, records: Records) -> Run? {
  // A rival is of this contest, and its catches equal the best, whatever has been saved.
  claim match result {
    some(run) => run.seed == seed and records.best(seed) == run.catches.size
    none => every run in @kept { run.seed != seed or records.best(seed) != run.catches.size }
  }

  @kept.first_where(run => run.seed == seed and is_current(run, records))
}

// Takes a show that has just finished. The records are the `earlier` ones, without its score.
pub fn Runs.enter(edit self, take run: Run, earlier: Records) {
  rival = @rival(run.seed, earlier)
  is_kept = match earlier.best(run.seed) {
    some(best) => run.score() > best or (run.score() == best and rival is none)
    none => true
  }

  @kept.retain(other => other.seed != run.seed and is_current(other, earlier))
  newest = (if is_kept { some(run) } else { rival }) else return
  if @kept.size == max_runs { @kept.remove(0) }
  @kept.push(newest)
}
