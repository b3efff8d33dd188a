// Turns the game's places and points into pixels.
import ../rules/bars { stage_width }

// Douze is this many pixels tall before she's scaled. A throw stretches her by a fifth.
pub const mascot_height = 42.0
const stretched_height = (mascot_height * 1.2).round()

// This many pixels are left clear above a sprite, before they're scaled.
pub const clearance = 2.0

// Each reaches at most this many pixels above its position, before it's scaled.
pub table Sprite | height: F64 {
  mascot         | stretched_height
  bouquet        | 18.0
}

// The width and height are the canvas's, and the ceiling is the number of points at its top edge.
pub data Chart { width: F64, height: F64, ceiling: F64 }

pub fn Chart.is_small(self) -> Bool { @width < 700.0 or @height < 380.0 }

// The axis's labels go to the left of this.
pub fn Chart.left(self) -> F64 {
  if @is_small() { 26.0 } else { 48.0 }
}

// Flags and names go below this.
pub fn Chart.floor(self) -> F64 {
  @height - if @is_small() { 72.0 } else { 96.0 }
}

// This is the middle of the row that's beneath the names.
pub fn Chart.tag_line(self) -> F64 {
  @height - if @is_small() { 14.0 } else { 17.0 }
}

pub fn Chart.place_width(self) -> F64 { (@width - @left() * 1.25) / stage_width }

pub fn Chart.x(self, places: F64) -> F64 { @left() + places * @place_width() }

pub fn Chart.y(self, points: F64) -> F64 { @floor() * (1.0 - points / @ceiling) }

pub fn Chart.places_at(self, x: F64) -> F64 { (x - @left()) / @place_width() }

// The mascot and the bouquets keep their size when the axis stretches, but shrink on a phone.
pub fn Chart.sprite_scale(self) -> F64 { min(@width / 900.0, @height / 560.0).clamp(0.62, 1.3) }

// Stretches the axis, if it has to, so that all of a sprite at this height is in view.
pub fn Chart.with_room_at(self, points: F64, sprite: Sprite = :mascot) -> Chart {
  claim identical(result, Chart { ..self, ceiling: result.ceiling })
  claim if 0.0 <= @width <= 1e5
      and 160.0 <= @height <= 1e5
      and 1.0 <= @ceiling <= 1e5
      and 0.0 <= points <= 1e4 {
    result.ceiling >= @ceiling and sprite.height * @sprite_scale() <= result.y(points) <= @floor()
  }

  // In a window that's too short for the sprite, it gets half of it.
  share = ((sprite.height + clearance) * @sprite_scale() / @floor()).clamp(0.0, 0.5)
  Chart { ..self, ceiling: max(@ceiling, points / (1.0 - share)) }
}

// This is how many points there are between grid lines.
pub fn Chart.grid_step(self) -> Int {
  [10, 20, 50].first_where(step => @floor() - @y(F64(step)) >= 40.0) else 100
}
