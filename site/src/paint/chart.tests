const chart = Chart { width: 860.0, height: 596.0, ceiling: 125.0 }

test "points rise evenly from the floor to the top edge" {
  expect chart.y(0.0) == 500.0 and chart.y(62.5) == 250.0 and chart.y(125.0) == 0.0
}

test "a pixel maps back to its place" {
  expect chart.x(2.5) == 298.0 and chart.places_at(298.0) == 2.5
}

test "grid lines thin out as the axis stretches" {
  expect chart.grid_step() == 10 and Chart { ..chart, ceiling: 200.0 }.grid_step() == 20
}
