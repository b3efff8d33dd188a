// The record of where the mascot went, which the closing chart traces.
import ./mascot { Mascot }
import ./scoreboard { Award }
import ./timetable { Tick, show_ticks }

// This many ticks apart, footprints make a smooth line.
pub const footprint_ticks = 4

pub data Spot { tick: Tick, x: F64, y: F64 }
pub data Ride { tick: Tick, award: Award }

pub data Journey { path: List<Spot> = [], catches: List<Spot> = [], rides: List<Ride> = [] }

pub fn Journey.follow(edit self, tick: Tick, mascot: Mascot) {
  if tick % footprint_ticks == 0 { @path.push(Spot { tick, x: mascot.x, y: mascot.y }) }
}

pub fn Journey.twelves_ridden(self) -> Int { @rides.count(ride => ride.award.points == 12) }

// This is the greatest height that the mascot reached, in points.
pub fn Journey.peak(self) -> F64 { @path.map(spot => spot.y).max() else 0.0 }

// These are the footprints from a tick on.
pub fn Journey.path_since(self, tick: Int) -> [Spot] { @path[tick.ceil_div(footprint_ticks)..] }

// This is the part of the journey that had been made by a tick.
pub fn Journey.until(self, tick: Tick) -> Journey {
  claim if tick == show_ticks { identical(result, self) }
  claim every spot in result.path { spot.tick <= tick }
  claim every spot in result.catches { spot.tick <= tick }

  Journey {
    path: @path.filter(spot => spot.tick <= tick),
    catches: @catches.filter(spot => spot.tick <= tick),
    rides: @rides.filter(ride => ride.tick <= tick),
  }
}
