// How the mascot runs, climbs, hops and flies. Speeds are in places or points a second.
import ./bars { Bar, stage_width }
import ./countries { Country }
import ./scoreboard { Points }
import ./timetable { tick_seconds }

pub const edge_margin = 0.15
const run_speed = 3.4
const run_acceleration = 30.0
const climb_speed = 75.0
const gravity = 160.0
pub const hop_height = 12.0

// A mascot that's this close below the top of a bar is thrown as if it had got there.
const grace_depth = 6.0
const lift_per_point = 7.0
const timed_hop_boost = 1.3

// The heading runs from -1 for full speed to the left, to 1 for full speed to the right.
pub data Controls { heading: F64 = 0.0, hop: Bool = false }

pub type Motion = standing(Country) | climbing(Country) | hopping | flying | falling
pub type Launch = plain | timed

// x and y are where its feet are.
pub data Mascot {
  x: F64,
  y: F64 = 0.0,
  speed: F64 = 0.0,
  rise: F64 = 0.0,
  motion: Motion = :falling,
}

// The mascot's bar, if it's on one, carries it from where that was `before` to where it's `now`.
pub fn Mascot.advance(edit self, controls: Controls, before: [Bar], now: [Bar]) {
  if (@held_bar(before), @held_bar(now)) is (some(was), some(bar)) { @x += bar.left - was.left }
  @run(controls.heading)
  if @held_bar(now) is some(bar) and bar.spans(@x) { @hold(bar) } else { @fall(now) }

  if controls.hop and @motion is :standing(_) { @take_off(hop_height, :hopping) }
}

// Throws the mascot if it's at the top of the bar that has just won these points. One point is only
// a nudge, so the mascot stays on and rides that bar to its new place.
pub fn Mascot.catapult(edit self, bar: Bar, points: Points) -> Launch? {
  is_at_top = bar.spans(@x) and -grace_depth <= @y - bar.height <= hop_height
  if points == 1 or not is_at_top { return none }
  is_timed = @motion == :hopping and @rise > 0.0
  lift = lift_per_point * F64(points - 1) * if is_timed { timed_hop_boost } else { 1.0 }
  @take_off(max(bar.height + F64(points) + lift - @y, 0.0), :flying)
  if is_timed { :timed } else { :plain }
}

// This is the bar that the mascot is on, or else one that it's within a hop of coming down on.
pub fn Mascot.footing(self, bars: [Bar]) -> Bar? {
  bar = try (@held_bar(bars) else @ground(bars))
  if @y <= bar.height + hop_height { bar } else { none }
}

fn Mascot.held_bar(self, bars: [Bar]) -> Bar? {
  match @motion {
    :standing(country) | :climbing(country) => bars.first_where(bar => bar.country == country)
    else => none
  }
}

fn Mascot.run(edit self, heading: F64) {
  pace = if @motion is :climbing(_) { run_speed / 2.0 } else { run_speed }
  most = run_acceleration * tick_seconds
  @speed += (heading * pace - @speed).clamp(-most, most)
  @x = (@x + @speed * tick_seconds).clamp(edge_margin, stage_width - edge_margin)
}

// A mascot that's below the top scrambles up the face of the bar, so it can never be stuck.
fn Mascot.hold(edit self, bar: Bar) {
  @y = min(bar.height, @y + climb_speed * tick_seconds)
  @rise = 0.0
  @motion = if @y == bar.height { :standing(bar.country) } else { :climbing(bar.country) }
}

fn Mascot.fall(edit self, bars: [Bar]) {
  if @motion is :standing(_) | :climbing(_) { @motion = :falling }
  ground = @ground(bars)
  @rise -= gravity * tick_seconds
  next_y = @y + @rise * tick_seconds
  if ground is some(bar) and @rise <= 0.0 and next_y <= bar.height {
    @hold(bar)
  } else {
    @y = max(next_y, 0.0)
  }
}

// While bars pass each other there may be several here, or none. The mascot comes down on the
// highest that's beneath it, or else takes hold of the one with the shortest climb.
fn Mascot.ground(self, bars: [Bar]) -> Bar? {
  bars.filter(bar => bar.spans(@x)).min_by(bar => (bar.height > @y, (bar.height - @y).abs()))
}

fn Mascot.take_off(edit self, height: F64, motion: Motion) {
  @rise = (2.0 * gravity * height).sqrt()
  @motion = motion
}

// This slows down over the last quarter of a place, so that the mascot doesn't overshoot.
pub fn Mascot.heading_toward(self, x: F64) -> F64 { ((x - @x) * 4.0).clamp(-1.0, 1.0) }

// This is the highest that it will be from now until it lands.
pub fn Mascot.peak(self) -> F64 { @y + max(@rise, 0.0).powi(2) / (2.0 * gravity) }
