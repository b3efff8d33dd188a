import ./contest { Contest }

test "bars never jump or shrink, and have settled before each award" {
  var show = Show(Contest(each(1, 2, 3)))
  while not show.is_over() {
    before = all_bars(show)
    if show.advance() is not none {
      expect before.map(bar => bar.left) == [0.0, 1.0, 2.0, 3.0, 4.0, 5.0, 6.0, 7.0]
    }

    for was in before {
      bar = bar_of(show, was.country)
      expect 0.0 <= bar.height - was.height < 0.8 and (bar.left - was.left).abs() < 0.12
    }
  }
}
