// The ground that was mapped: a rectangular plot, less any gaps that the crew didn't survey.
part proofs/ground

import ./trees { Coordinate, Meters, Point, Radius, parse_coordinate }

pub data Rectangle { west: Coordinate, south: Coordinate, east: Coordinate, north: Coordinate }
  where west < east and south < north

pub Rectangle is Shown {
  fn text(self) -> Text {
    [@west, @south, @east, @north].map(side => "{Meters.units(side)}").join(",")
  }
}

pub Rectangle is FromText {
  misfit = "must be west,south,east,north in meters, with west < east and south < north"

  fn read(text: Str) -> Rectangle? {
    var sides = List<Coordinate>()
    for side in text.split(',') { sides.push(try parse_coordinate(side.trim())) }

    [west, south, east, north] = sides else return none
    if west < east and south < north { Rectangle { west, south, east, north } } else { none }
  }
}

pub type GapError = outside_plot | overlapping

pub GapError is Shown {
  fn text(self) -> LogLine {
    match self {
      :outside_plot => "a gap reaches outside the plot"
      :overlapping => "two gaps overlap"
    }
  }
}

fn Rectangle.encloses(self, inner: Rectangle) -> Bool {
  @west <= inner.west and inner.east <= @east and @south <= inner.south and inner.north <= @north
}

// Sharing only a border doesn't count.
fn Rectangle.overlaps(self, other: Rectangle) -> Bool {
  @west < other.east and other.west < @east and @south < other.north and other.south < @north
}

// Whether the circle covers some area of this rectangle. Only touching it doesn't count.
pub fn Rectangle.is_reached(self, center: Point, radius: Radius) -> Bool {
  dx = max(max(@west - center.x, center.x - @east), 0)
  dy = max(max(@south - center.y, center.y - @north), 0)
  dx < radius and dy < radius and dx * dx + dy * dy < radius * radius
}

// Whether this holds the square millimeter whose southwest corner is at x and y.
fn Rectangle.has_square(self, x: Int, y: Int) -> Bool {
  @west <= x < @east and @south <= y < @north
}

spec fn are_apart(a: Rectangle, b: Rectangle) -> Bool {
  a.east <= b.west or b.east <= a.west or a.north <= b.south or b.north <= a.south
}

// Whether the gaps are inside the plot and don't overlap.
pub spec fn gaps_fit(plot: Rectangle, gaps: [Rectangle]) -> Bool {
  (every gap in gaps {
    plot.has_square(gap.west, gap.south) and plot.has_square(gap.east - 1, gap.north - 1)
  })
    and (every a in 0..gaps.size {
      every b in 0..a { are_apart(gaps[b], gaps[a]) }
    })
}

pub type Ground { pub readonly plot: Rectangle, pub readonly gaps: List<Rectangle> }
  claim gaps_fit(@plot, @gaps)

pub fn Ground.new(plot: Rectangle, take gaps: List<Rectangle>) -> Ground {
  claim succeeds == gaps_fit(plot, old gaps)
  claim if succeeds { result.plot == plot and result.gaps == old gaps }

  for index, gap in gaps {
    if not plot.encloses(gap) { fail GapError.outside_plot }
    if gaps[..index].any(earlier => earlier.overlaps(gap)) { fail GapError.overlapping }
  }

  Ground { plot, gaps }
}

fn Ground.is_mapped(self, x: Int, y: Int) -> Bool {
  @plot.has_square(x, y) and not @gaps.any(gap => gap.has_square(x, y))
}

// What `mapped_share` relies on: taking each gap from the plot separately counts a mapped square
// once, and any other square not at all.
pub proof fn gaps_can_be_subtracted(ground: Ground, x: Int, y: Int) {
  require -(1 << 62) <= x <= 1 << 62, -(1 << 62) <= y <= 1 << 62
  claim Int(ground.plot.has_square(x, y)) - ground.gaps.count(gap => gap.has_square(x, y))
    == Int(ground.is_mapped(x, y))
}

// Whether a tree here stands on mapped ground, which includes its border.
pub fn Ground.holds(self, point: Point) -> Bool {
  claim result == any x: Int {
    any y: Int {
      x <= point.x <= x + 1 and y <= point.y <= y + 1 and @is_mapped(x, y)
    }
  }

  Point { x, y } = point
  @is_mapped(x, y) or @is_mapped(x - 1, y) or @is_mapped(x, y - 1) or @is_mapped(x - 1, y - 1)
}

// Whether a neighborhood covers any of the square millimeter at x and y.
spec fn covers(center: Point, radius: Int, x: Int, y: Int) -> Bool {
  dx = if x >= center.x { x - center.x } else { center.x - (x + 1) }
  dy = if y >= center.y { y - center.y } else { center.y - (y + 1) }
  dx * dx + dy * dy < radius * radius
}

pub spec fn Ground.is_all_mapped(self, center: Point, radius: Int) -> Bool {
  every x: Int {
    every y: Int {
      if covers(center, radius, x, y) { @is_mapped(x, y) }
    }
  }
}

// Whether all the ground within `radius` of `center` is mapped.
pub fn Ground.surrounds(self, center: Point, radius: Radius) -> Bool {
  claim result == @is_all_mapped(center, radius)

  proof if @is_all_mapped(center, radius) { reaching_out_is_unmapped(self, center, radius) }
  @plot.west <= center.x - radius
    and center.x + radius <= @plot.east
    and @plot.south <= center.y - radius
    and center.y + radius <= @plot.north
    and not @gaps.any(gap => gap.is_reached(center, radius))
}
