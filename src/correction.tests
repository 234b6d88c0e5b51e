const hectare = Rectangle { west: 0, south: 0, east: 100_000, north: 100_000 }

fn share_at(x: Int, y: Int, gaps: List<Rectangle> = []) -> Share? {
  mapped_share(Ground(hectare, gaps), Point { x, y }, 6000)
}

test "half a neighborhood is mapped on an edge, and a quarter in a corner" {
  expect share_at(each(0, 100_000), 50_000) == 0.5
  expect share_at(50_000, each(0, 100_000)) == 0.5
  expect share_at(each(0, 100_000), each(0, 100_000)) == 0.25
  expect share_at(6000, 94_000) == 1
}

test "three quarters are mapped at the inner corner of an L" {
  cut = Rectangle { west: 50_000, south: 50_000, east: 100_000, north: 100_000 }
  expect share_at(50_000, 50_000, [cut]) == 0.75
}

// Half a radius from an edge, the missing share is (π/3 - acosh(2) / 2) / π.
test "distant ground counts for less than its area" { expect share_at(3000, 50_000) == 0.876267 }

test "a speck of mapped ground gives no share" {
  speck = Ground(Rectangle { west: 0, south: 0, east: 1, north: 1 }, [])
  expect mapped_share(speck, Point { x: 0, y: 0 }, 1_000_000_000) is none
}

test "a score is divided by its share" {
  expect corrected(1.5, 0.25) == 6
  expect corrected(2, 0.3) == 6.666667
  expect corrected(0, 0.000001) == 0
  expect corrected(9_000_000_000_000, 0.5) is none
}

// Under a weight of 1 / distance, even steps along evenly spread rays all count the same.
fn sampled_share(gaps: [Rectangle], center: Point, radius: Int) -> F64 {
  var hits = 0
  for ray in 0..1000 {
    angle = tau * (F64(ray) + 0.5) / 1000.0
    (east, north) = (angle.cos(), angle.sin())
    for step in 0..500 {
      distance = F64(radius) * (F64(step) + 0.5) / 500.0
      x = F64(center.x) + distance * east
      y = F64(center.y) + distance * north
      if is_inside(hectare, x, y) and not gaps.any(gap => is_inside(gap, x, y)) { hits += 1 }
    }
  }

  F64(hits) / 500_000.0
}

fn is_inside(area: Rectangle, x: F64, y: F64) -> Bool {
  F64(area.west) < x < F64(area.east) and F64(area.south) < y < F64(area.north)
}

test "the formula agrees with sampling the ground" {
  gaps = [
    Rectangle { west: 20_000, south: 30_000, east: 45_000, north: 40_000 },
    Rectangle { west: 45_000, south: 0, east: 60_000, north: 35_000 },
  ]
  radius = each(6000, 30_000, 90_000, 200_000)
  for x in [0, 2500, 19_000, 44_000, 61_000, 99_000] {
    for y in [1000, 29_000, 41_000, 97_000] {
      center = Point { x, y }
      share = mapped_share(Ground(hectare, gaps), center, radius) else panic("some is mapped")
      expect (F64(share) - sampled_share(gaps, center, radius)).abs() < 0.001
    }
  }
}

test "rounding never takes a share out of its range" (
  plot: Rectangle,
  gap: Rectangle?,
  center: Point,
  radius: Radius,
) {
  ground = Ground(plot, if gap is some(area) { [area] } else { [] }) catch _ { Ground(plot, []) }
  _ = mapped_share(ground, center, radius)
  _ = mapped_share(ground, Point { x: plot.west, y: plot.north }, radius)
}
