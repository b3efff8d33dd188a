// When things happen. The show runs in fixed ticks, so it's the same on every screen.
import ./ballot { scale }
import ./contest { ballot_count }

pub const ticks_per_second = 120
pub const tick_seconds = 1.0 / F64(ticks_per_second)

// Each ballot is read out in a call to its country.
pub const call_ticks = 12 * ticks_per_second
pub const show_ticks = ballot_count * call_ticks

pub type Tick = Int where 0 <= it <= show_ticks

// Calls are numbered from 0.
pub type Call = Int where 0 <= it < ballot_count

// These are the ticks of a call at which its awards land. The bigger ones keep us waiting longer.
const landings: [Int; scale.size] = [192, 336, 564, 840, 1152]

// The night's awards are numbered from 0, in the order that they're announced. The number after the
// last is allowed, and its time never comes.
pub type AwardNumber = Int where 0 <= it <= ballot_count * scale.size

pub fn landing_tick(award_number: AwardNumber) -> Int {
  award_number / scale.size * call_ticks + landings[award_number % scale.size]
}

// The last call stays on the air when the show ends.
pub fn call_at(tick: Tick) -> Int { min(tick / call_ticks, ballot_count - 1) }

pub fn seconds(ticks: Int) -> F64 { F64(ticks) * tick_seconds }
