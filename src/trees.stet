// Trees and their places. Lengths are whole millimeters, as in the old module, so that no rounding
// decides whether a tree is in reach.

// 100,000 km either way, which is enough for any map projection.
pub type Coordinate = Int where -100_000_000_000 <= it <= 100_000_000_000

// Up to 1,000 km, which keeps a squared distance inside 64 bits.
pub type Radius = Int where 1 <= it <= 1_000_000_000

// A length as people write it. Its units are millimeters.
pub type Meters = Decimal(3)

pub fn parse_coordinate(meters: Str) -> Coordinate? {
  Coordinate.of((try Meters.read(meters)).units)
}

pub type Centimeters = Decimal(3)

// Measured at breast height.
pub type Diameter = Centimeters where 0 < it <= 10_000

pub data Point { x: Coordinate, y: Coordinate }

pub fn Point.meters_to(self, other: Point) -> F64 {
  F64(other.x - @x).hypot(F64(other.y - @y)) / 1000.0
}

pub fn is_in_reach(from: Point, to: Point, radius: Radius) -> Bool {
  claim result
    == ((to.x - from.x) * (to.x - from.x) + (to.y - from.y) * (to.y - from.y) <= radius * radius)

  dx = to.x - from.x
  dy = to.y - from.y
  dx.abs() <= radius and dy.abs() <= radius and dx * dx + dy * dy <= radius * radius
}

pub type Status = alive(Diameter) | dead

// A tree as one census found it.
pub data Tree { position: Point, status: Status }

pub fn Tree.is_alive(self) -> Bool {
  claim result == (@status != :dead)

  @status is :alive(_)
}
