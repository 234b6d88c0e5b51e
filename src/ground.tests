const plot = Rectangle { west: 0, south: 0, east: 100, north: 60 }
const thicket = Rectangle { west: 40, south: 20, east: 50, north: 30 }

test "gaps may touch each other and the edge, but not overlap or stick out" {
  beside = Rectangle { west: 50, south: 0, east: 100, north: 30 }
  expect Ground(plot, [thicket, beside]).gaps.size == 2
  expect Ground(plot, [thicket, Rectangle { ..beside, west: 49 }]) fails :overlapping
  expect Ground(plot, [thicket, thicket]) fails :overlapping
  expect Ground(plot, [Rectangle { ..beside, east: 101 }]) fails :outside_plot
  expect Ground(plot, [Rectangle { ..beside, south: -1 }]) fails :outside_plot
}

test "a tree may stand on the border of mapped ground" {
  ground = Ground(plot, [thicket])
  for (x, y) in [(0, 0), (100, 0), (0, 60), (100, 60), (40, 25), (50, 30)] {
    expect ground.holds(Point { x, y })
  }

  for (x, y) in [(-1, 0), (101, 0), (0, -1), (0, 61), (41, 25)] {
    expect not ground.holds(Point { x, y })
  }
}

test "the line between two gaps, or between a gap and the outside, isn't mapped" {
  ground = Ground(plot, [thicket, Rectangle { west: 50, south: 0, east: 60, north: 30 }])
  expect not ground.holds(Point { x: 50, y: 25 })
  expect not ground.holds(Point { x: 55, y: 0 })
}

test "a neighborhood that only touches unmapped ground is whole" {
  ground = Ground(plot, [thicket])
  for (x, y) in [(5, 5), (95, 55), (35, 25), (53, 34)] {
    expect ground.surrounds(Point { x, y }, 5)
    expect not ground.surrounds(Point { x, y }, 6)
  }
}

test "a rectangle reads back from its text" (area: Rectangle) {
  expect Rectangle.read("{area}") == area
}

test "a rectangle has four sides, in order and in range" {
  expect Rectangle.read("-1, 0,0.1,2")
    == Rectangle { west: -1000, south: 0, east: 100, north: 2000 }
  expect Rectangle.read(
    each("", "0,0,1", "0,0,1,1,1", "1,0,1,1", "0,2,1,1", "0,0,1,x", "0,0,1,1e9")
  ) is none
}
