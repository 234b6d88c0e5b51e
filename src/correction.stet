// The edge correction. A score is divided by the share of the tree's neighborhood that is mapped.
//
// A pair's score falls as 1 / distance, so ground is weighted in the same way. Missing ground is
// mostly at the rim of a neighborhood, where trees add little, and plain area would overcorrect.
import math { tau }
import ./ground { Ground, Rectangle }
import ./trees { Point, Radius }

// Scores and shares are kept just as they're printed, so that a reader can redo the correction and
// the ranks. The last bits of a float then only break a tie that's halfway between two millionths.
pub type Millionths = Decimal(6)
pub type Score = Millionths where it >= 0
pub type Share = Millionths where 0 < it <= 1

// The integral of 1 / distance over the part of the neighborhood that lies between the tree and a
// corner at dx and dy from it. It's signed, so that four corners add up to any rectangle.
fn weight_to_corner(dx: Int, dy: Int, radius: Radius) -> F64 {
  if dx == 0 or dy == 0 { return 0.0 }

  r = F64(radius)
  width = F64(min(dx.abs(), radius))
  height = F64(min(dy.abs(), radius))
  weight = if width.hypot(height) <= r {
    width * (height / width).asinh() + height * (width / height).asinh()
  } else {
    // The circle cuts the corner off, which leaves two triangles with a sector between them.
    sector = (height / r).asin() - (width / r).acos()
    width * (r / width).acosh() + height * (r / height).acosh() + r * sector
  }

  weight * F64(dx.sign() * dy.sign())
}

fn share_in(area: Rectangle, center: Point, radius: Radius) -> F64 {
  (west, east) = (area.west - center.x, area.east - center.x)
  (south, north) = (area.south - center.y, area.north - center.y)
  weight = weight_to_corner(east, north, radius)
    - weight_to_corner(west, north, radius)
    - weight_to_corner(east, south, radius)
    + weight_to_corner(west, south, radius)
  weight / (tau * F64(radius))
}

// Returns none if so little is mapped that the share rounds to 0.
pub fn mapped_share(ground: Ground, center: Point, radius: Radius) -> Share? {
  claim if ground.is_all_mapped(center, radius) { result is some(share) and share == 1 }

  if ground.surrounds(center, radius) { return Share(1) }

  var mapped = share_in(ground.plot, center, radius)
  for gap in ground.gaps {
    if gap.is_reached(center, radius) { mapped -= share_in(gap, center, radius) }
  }

  rounded = Millionths.from_float(mapped, :half_even) else panic("a share is finite")
  if rounded == 0 { none } else { Share(rounded) }
}

// Whether `raised` is score / share, to the nearest millionth.
pub spec fn is_quotient(raised: Score, score: Score, share: Share) -> Bool {
  -share.units <= 2 * (raised.units * share.units - score.units * 1_000_000) <= share.units
}

// Returns none if the answer is too large for a Score.
pub fn corrected(score: Score, share: Share) -> Score? {
  claim if share == 1 { result == score }
  claim if result is some(raised) { raised >= score }
  claim if result is some(raised) { is_quotient(raised, score, share) }
  claim if score.units <= 9_000_000_000_000 * share.units { result is not none }

  try score.mul_div(1_000_000, share.units, :half_even)
}
