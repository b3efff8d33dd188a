// The most bouquets that the player has caught in each contest.
import json { Json }

pub type Records { bests: Map<Int, Int> = Map() }
pub Records is Json

pub fn Records.new() -> Records { Records {} }

pub fn Records.best(self, seed: Int) -> Int? { @bests.get(seed) }

pub fn Records.enter(edit self, seed: Int, score: Int) {
  claim @best(seed) == max(score, (old @best(seed)) else score)
  claim every other: Int {
    if other != seed { @best(other) == old @best(other) }
  }

  @bests[seed] = max(score, @best(seed) else score)
}
