// Where things are on the canvas in a window of 1280 by 800, in pixels. These figures check Chart,
// so they're written out and never taken from it.
pub const left_margin = 48.0
pub const place_width = 112.5
pub const floor_y = 560.0

pub fn x_at(place: F64) -> F64 { left_margin + place * place_width }

pub fn middle_of(place: Int) -> F64 { x_at(F64(place) + 0.5) }

// The `ceiling` is the number of points at the top of the axis.
pub fn y_at(points: F64, ceiling: F64) -> F64 { floor_y * (1.0 - points / ceiling) }
