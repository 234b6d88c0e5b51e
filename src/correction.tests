const hectare = Rectangle { west: 0, south: 0, east: 100_000, north: 100_000 }

fn share_at(x: Int, y: Int, gaps: List<Rectangle> = []) -> Share? {
  mapped_share(Ground(hectare, gaps), Point { x, y }, 6000)
}

test "half a neighborhood is mapped on an edge, and a quarter in a corner" {
  expect share_at(each(0, 100_000), 50_000) == 0.5
  expect share_at(50_000, each(0, 100_000)) == 0.5
  expect share_at(each(0, 100_000), each(0, 100_000)) == 0.25
  expect share_at(6000, 94_000) == 1
}

test "three quarters are mapped at the inner corner of an L" {
  cut = Rectangle { west: 50_000, south: 50_000, east: 100_000, north: 100_000 }
  expect share_at(50_000, 50_000, [cut]) == 0.75
}

// Half a radius from an edge, the missing share is (π/3 - acosh(2) / 2) / π.
test "distant ground counts for less than its area" { expect share_at(3000, 50_000) == 0.876267 }

test "a speck of mapped ground gives no share" {
  speck = Ground(Rectangle { west: 0, south: 0, east: 1, north: 1 }, [])
  expect mapped_share(speck, Point { x: 0, y: 0 }, 1_000_000_000) is none
}

test "a score is divided by its share" {
  expect corrected(1.5, 0.25) == 6
  expect corrected(2, 0.3) == 6.666667
  expect corrected(0, 0.000001) == 0
  expect corrected(9_000_000_000_000, 0.5) is none
}

// Under a weight of 1 / distance, even steps along evenly spread rays all count the same.
fn sampled_share(gaps: [Rectangle], center: Point, radius: Int) -> F64 {
  var hits = 0
  for ray in 0..1000 {
    angle = tau * (F64(ray) + 0.5) / 1000.0
    (east, north) = (angle.cos(), angle.sin())
    for step in 0..500 {
      distance = F64(radius) * (F64(step) + 0.5) / 500.0
      x = F64(center.x) + distance * east
      y = F64(center.y) + distance * north
      if is_inside(hectare, x, y) and not gaps.any(gap => is_inside(gap, x, y)) { hits += 1 }
    }
  }

  F64(hits) / 500_000.0
}

fn is_inside(area: Rectangle, x: F64, y: F64) -> Bool {
  F64(area.west) < x < F64(area.east) and F64(area.south) < y < F64(area.north)
}

test "the formula agrees with sampling the ground" {
  gaps = [
    Rectangle { west: 20_000, south: 30_000, east: 45_000, north: 40_000 },
    Rectangle { west: 45_000, south: 0, east: 60_000, north: 35_000 },
  ]
  radius = each(6000, 30_000, 90_000, 200_000)
  for x in [0, 2500, 19_000, 44_000, 61_000, 99_000] {
    for y in [1000, 29_000, 41_000, 97_000] {
      center = Point { x, y }
      share = mapped_share(Ground(hectare, gaps), center, radius) else panic("some is mapped")
      expect (F64(share) - sampled_share(gaps, center, radius)).abs() < 0.001
    }
  }
}

test "rounding never takes a share out of its range" (
  plot: Rectangle,
  gap: Rectangle?,
  center: Point,
  radius: Radius,
) {
  ground = Ground(plot, if gap is some(area) { [area] } else { [] }) catch _ { Ground(plot, []) }
  _ = mapped_share(ground, center, radius)
  _ = mapped_share(ground, Point { x: plot.west, y: plot.north }, radius)
}

// On a small lattice, a tree often stands on a border or a corner, and gaps often touch.
type Step = Int where 0 <= it <= 7
data Patch { column: Step, row: Step, columns: Step, rows: Step }
type Patches = List<Patch> where it.size <= 6

// The plot is 8 m by 7 m, and far from the origin, as a map projection would put it.
const origin = Point { x: -500_000_000, y: 4_000_000_000 }

fn Patch.area(self) -> Rectangle {
  Rectangle {
    west: origin.x + 1000 * @column,
    south: origin.y + 1000 * @row,
    east: origin.x + 1000 * min(@column + @columns + 1, 8),
    north: origin.y + 1000 * (@row + @rows + 1),
  }
}

// The distances along a ray between which one of its coordinates is from `low` to `high`.
fn span_between(low: Int, high: Int, slope: F64) -> (F64, F64) {
  (a, b) = (F64(low) / slope, F64(high) / slope)
  (min(a, b), max(a, b))
}

// As sampled_share, but it measures each ray instead of stepping along it, and so is closer.
fn measured_share(area: Rectangle, center: Point, radius: Int) -> F64 {
  var length = 0.0
  for ray in 0..2000 {
    angle = tau * (F64(ray) + 0.5) / 2000.0
    across = span_between(area.west - center.x, area.east - center.x, angle.cos())
    along = span_between(area.south - center.y, area.north - center.y, angle.sin())
    enters = max(max(across.0, along.0), 0.0)
    leaves = min(min(across.1, along.1), F64(radius))
    length += max(leaves - enters, 0.0)
  }

  length / (2000.0 * F64(radius))
}

test "any tree's share agrees with measuring rays across the ground" (
  patches: Patches,
  column: Step,
  row: Step,
  reach: Step,
) {
  plot = Patch { column: 0, row: 0, columns: 7, rows: 6 }.area()
  var ground = Ground(plot, [])
  for patch in patches {
    ground = Ground(plot, ground.gaps + [patch.area()]) catch _ { continue }
  }

  center = Point { x: origin.x + 1000 * column + 1000, y: origin.y + 1000 * row }
  radius = 1000 + 1300 * reach
  expected = measured_share(plot, center, radius)
    - ground.gaps.sum(gap => measured_share(gap, center, radius))
  share = if mapped_share(ground, center, radius) is some(found) { F64(found) } else { 0.0 }
  expect (share - expected).abs() < 0.00001
}

test "the nearer a tree is to an edge or a gap, the more it's corrected" {
  strip = Rectangle { west: 40_000, south: 0, east: 50_000, north: 100_000 }
  var previous: Share = 1
  for distance in reverse 0..600 {
    offset = distance * 10
    share = share_at(offset, 50_000) else panic("half is mapped")
    expect share < previous
    expect share_at(100_000 - offset, 50_000) == share
    expect share_at(50_000, offset) == share and share_at(50_000, 100_000 - offset) == share
    expect share_at(50_000 + offset, 50_000, [strip]) == share
    previous = share
  }
}
