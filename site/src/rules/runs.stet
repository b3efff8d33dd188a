// The kept runs. They're saved apart from the bests, so that losing a run can't lose a best.
import json { Json }
import ./contest { Seed }
import ./records { Records }
import ./run { Run }

const max_runs = 10

// The run whose contest was last finished longest ago comes first.
pub type Runs { kept: List<Run> = [] }
  claim @kept.size <= max_runs

pub Runs is Json

pub fn Runs.new() -> Runs { Runs {} }

// A best can move on without its run, as when that couldn't be saved, and the old one is then void.
fn is_current(run: Run, records: Records) -> Bool { records.best(run.seed) == run.score() }

pub fn Runs.rival(self, seed: Seed, records: Records) -> Run? {
  // A rival is of this contest, and its catches equal the best, whatever has been saved.
  claim match result {
    some(run) => run.seed == seed and records.best(seed) == run.catches.size
    none => every run in @kept { run.seed != seed or records.best(seed) != run.catches.size }
  }

  @kept.first_where(run => run.seed == seed and is_current(run, records))
}

// Takes a show that has just finished. The records are the `earlier` ones, without its score.
pub fn Runs.enter(edit self, run: Run, earlier: Records) {
  spec score = run.catches.size
  spec best = max(score, earlier.best(run.seed) else score)

  // Each run that's left has the catches of its contest's best, and none is made up.
  claim every other in @kept {
    other.catches.size == if other.seed == run.seed { some(best) } else { earlier.best(other.seed) }
  }

  claim every other in @kept { other == run or (old @kept).has(other) }

  // A show that's no better than the rival never takes its place. Any other with the best is kept.
  claim match old @rival(run.seed, earlier) {
    some(holder) => @kept.last() == if score > holder.catches.size { run } else { holder }
    none => if score == best { @kept.last() == run }
  }

  // Of the other contests' runs, only the one that has waited longest can go, and only to make
  // room.
  spec others = (old @kept).filter(other => other.seed != run.seed and is_current(other, earlier))
  claim if others.size == max_runs and score == best {
    @kept[..max_runs - 1] == others[1..]
  } else {
    @kept[..others.size] == others
  }

  rival = @rival(run.seed, earlier)
  is_kept = match earlier.best(run.seed) {
    some(best) => run.score() > best or (run.score() == best and rival is none)
    none => true
  }

  @kept.retain(other => other.seed != run.seed and is_current(other, earlier))
  newest = (if is_kept { some(copy run) } else { rival }) else return
  if @kept.size == max_runs { @kept.remove(0) }
  @kept.push(newest)
}
