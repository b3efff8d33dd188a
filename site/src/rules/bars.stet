// Where the bars are at each moment. The whole game uses the chart's own axes: x counts places from
// the left edge, and y counts points from the floor.
import ./countries { Country, country_count }
import ./show { Show }

pub const stage_width = F64(country_count)

// After an award, its bar leaps, and then the bars trade places.
pub const leap_ticks = 24
const slide_ticks = 96
const settle_ticks = leap_ticks + slide_ticks

// A bar is one place wide.
pub data Bar { country: Country, left: F64, height: F64 }

pub fn Bar.middle(self) -> F64 { @left + 0.5 }

pub fn Bar.spans(self, x: F64) -> Bool { @left <= x <= @left + 1.0 }

pub fn bar_of(show: Show, country: Country) -> Bar {
  claim result.country == country

  // Once it has moved, a bar is exactly as tall as its total, and stands at its place.
  claim if show.ticks_since_award() >= leap_ticks {
    result.height == F64(show.board.total(country))
  }

  claim if show.ticks_since_award() >= settle_ticks {
    result.left == F64(show.board.place(country))
  }

  // An award doesn't make it jump, since it starts from where it was.
  claim if show.ticks_since_award() == 0 {
    result.height == F64(show.earlier_board.total(country))
      and result.left == F64(show.earlier_board.place(country))
  }

  (earlier, board, elapsed) = (show.earlier_board, show.board, show.ticks_since_award())
  Bar {
    country,
    left: glide(earlier.place(country), board.place(country), elapsed - leap_ticks, slide_ticks),
    height: glide(earlier.total(country), board.total(country), elapsed, leap_ticks),
  }
}

// Every bar has come to rest by the tick before an award lands, and by the end of the show.
pub proof fn bars_settle_in_time(show: Show, country: Country) {
  require show.ticks_to_next_award() == 1 or show.is_over()

  claim bar_of(show, country).height == F64(show.board.total(country))
  claim bar_of(show, country).left == F64(show.board.place(country))
}

// The leader's bar comes first.
pub fn all_bars(show: Show) -> List<Bar> { show.board.rows.map(row => bar_of(show, row.country)) }

pub fn tallest(bars: [Bar]) -> F64 { bars.map(bar => bar.height).max() else 0.0 }

fn glide(from: Int, to: Int, elapsed: Int, duration: Int) -> F64 {
  if elapsed >= duration { return F64(to) }
  share = F64(max(elapsed, 0)) / F64(duration)
  F64(from) + F64(to - from) * share * share * (3.0 - 2.0 * share)
}
