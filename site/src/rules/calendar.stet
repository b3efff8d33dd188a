// Which contest is on each day, and which is rehearsed before it.
import ./contest { Seed, max_seed }

// Days are counted by UTC, from the first of 1970.
pub fn seed_of_day(day: Int) -> Seed { 1 + day.floor_mod(max_seed) }

// The days go through the numbers in order, so this is as far from the real one as it can be.
pub fn rehearsal_seed(real_seed: Seed) -> Seed { (real_seed + max_seed / 2) % max_seed + 1 }

// Nobody is shown the votes of a daily contest that falls within a century of the one that's on.
pub proof fn rehearsal_spoils_no_day(today: Int, other_day: Int) {
  require (other_day - today).abs() <= 36_525

  claim rehearsal_seed(seed_of_day(today)) != seed_of_day(other_day)
}
