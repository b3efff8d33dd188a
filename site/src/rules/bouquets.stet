// The bouquets. Fresh ones are lowered for each call, and any that are left are hoisted at its end.
import random
import ./bars { all_bars, stage_width, tallest }
import ./contest { Seed, ballot_count }
import ./mascot { Mascot }
import ./show { Show }
import ./timetable { call_ticks }

// They hang in two slanting garlands, at these heights above the leader.
const garlands = [[28.0, 35.0, 42.0], [49.0, 56.0, 63.0]]
const slant = 0.26
pub const highest_above_leader = garlands[1][2]

pub const bouquets_per_call = 6
pub const bouquet_count = bouquets_per_call * ballot_count

const winch_ticks = 50
const winch_height = 80.0

// The mascot catches whatever comes this close to the middle of its body.
const reach_across = 0.3
const reach_up = 6.0
const body_middle = 3.0

pub data Bouquet { x: F64, above_leader: F64 }

// These come from a stream of their own, so that they give nothing away about the votes.
pub fn hang_bouquets(seed: Seed, call: Size) -> List<Bouquet> {
  claim result.size == bouquets_per_call
  claim every bouquet in result { bouquet.above_leader <= highest_above_leader }

  var rng = random.stream(seed, call + 1), bouquets = List<Bouquet>()
  for heights in garlands {
    middle = 0.8 + (stage_width - 1.6) * rng.float()
    lean = if rng.chance(0.5) { slant } else { -slant }
    for i, above_leader in heights {
      bouquets.push(Bouquet { x: middle + lean * F64(i - 1), above_leader })
    }
  }

  bouquets
}

// Every bouquet's height is measured from here. It's the top of the leader, unless they're being
// lowered or hoisted.
pub fn rigging_height(show: Show) -> F64 {
  elapsed = show.tick - show.call() * call_ticks
  from_cue = min(elapsed, call_ticks - elapsed)
  hoisted = F64(max(winch_ticks - from_cue, 0)) / F64(winch_ticks)
  tallest(all_bars(show)) + winch_height * hoisted * hoisted
}

pub fn Bouquet.is_reached_by(self, mascot: Mascot, rigging: F64) -> Bool {
  across = (@x - mascot.x) / reach_across
  up = (rigging + @above_leader - mascot.y - body_middle) / reach_up
  across.hypot(up) <= 1.0
}
