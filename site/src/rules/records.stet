// The most bouquets that the player has caught in each contest.
import json { Json }

pub type Records { bests: Map<Int, Int> = Map() }
pub Records is Json

pub fn Records.new() -> Records { Records {} }

pub fn Records.best(self, seed: Int) -> Int? { @bests.get(seed) }

pub fn Records.enter(edit self, seed: Int, score: Int) {
  claim @best(seed) == max(score, (old @best(seed)) else score)
  claim every other: Int {
    if other != seed { @best(other) == old @best(other) }
  }

  @bests[seed] = max(score, @best(seed) else score)
}

pub fn Records.merged(self, other: Records) -> Records {
  // Each contest has the higher of its two bests, and none is lost or made up.
  claim every seed: Int {
    result.best(seed) == match (@best(seed), other.best(seed)) {
      (some(ours), some(theirs)) => some(max(ours, theirs))
      (ours, none) => ours
      (none, theirs) => theirs
    }
  }

  var both = self
  for seed, score in other.bests { both.enter(seed, score) }

  both
}
