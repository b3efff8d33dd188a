const chart = Chart { width: 860.0, height: 596.0, ceiling: 125.0 }

test "points rise evenly from the floor to the top edge" {
  expect chart.y(0.0) == 500.0 and chart.y(62.5) == 250.0 and chart.y(125.0) == 0.0
}

test "a pixel maps back to its place" {
  expect chart.x(2.5) == 298.0 and chart.places_at(298.0) == 2.5
}

test "grid lines thin out as the axis stretches" {
  expect chart.grid_step() == 10 and Chart { ..chart, ceiling: 200.0 }.grid_step() == 20
}

test "the axis stretches only when the mascot's head would be cut off" {
  small = Chart { width: 667.0, height: 172.0, ceiling: 100.0 }
  expect small.with_room_at(60.0) == small
  expect small.with_room_at(each(70.0, 300.0)).ceiling > 100.0
  expect small.with_room_at(300.0).y(300.0).is_near(52.0 * 0.62, 1e-9)
}

test "a stage with no room at all leaves the axis finite" {
  squashed = Chart { width: 1200.0, height: each(0.0, 72.0, 80.0), ceiling: 100.0 }
  expect 150.0 <= squashed.with_room_at(150.0).ceiling <= 300.0
}
