// Estimates a tree in one census from its records in an earlier and a later one.
import ./records { Record }
import ./trees { Centimeters, Diameter, Status, Tree }

fn diameter_of(record: Record) -> Diameter {
  :alive(diameter) = record.tree.status else panic("a tree is only filled in from living ones")
  diameter
}

// Whether `diameter` is the thousandth nearest to the line at this census, or the higher of two.
spec fn is_on_line(diameter: Diameter, census: Int, earlier: Record, later: Record) -> Bool {
  (:alive(from), :alive(to)) = (earlier.tree.status, later.tree.status) else return false
  span = later.census - earlier.census
  growth = (to.units - from.units) * (census - earlier.census)
  -span < 2 * ((diameter.units - from.units) * span - growth) <= span
}

spec fn is_between(diameter: Diameter, earlier: Record, later: Record) -> Bool {
  (:alive(from), :alive(to)) = (earlier.tree.status, later.tree.status) else return false
  from <= diameter <= to or to <= diameter <= from
}

// The diameter on the straight line between two measurements, with halves rounded up.
fn diameter_between(earlier: Record, later: Record, census: Int) -> Diameter {
  require earlier.census < census < later.census
  claim is_on_line(result, census, earlier, later)
  claim is_between(result, earlier, later)

  // Census numbers can be any Int, so their differences need more bits.
  (since, until) = (i128(census) - earlier.census, i128(later.census) - census)
  weighted = diameter_of(earlier).units * until + diameter_of(later).units * since
  span = since + until
  Centimeters.units(Int((2 * weighted + span) / (2 * span)))
}

pub spec fn is_estimate(filled: Record, earlier: Record, later: Record) -> Bool {
  filled.is_filled
    and (filled.line, filled.tag) == (earlier.line, earlier.tag)
    and (filled.living_stems, filled.tree.position) == (earlier.living_stems, earlier.tree.position)
    and filled.tree.status is :alive(diameter)
    and is_on_line(diameter, filled.census, earlier, later)
    and is_between(diameter, earlier, later)
}

pub fn record_between(earlier: Record, later: Record, census: Int) -> Record {
  claim result.census == census and is_estimate(result, earlier, later)

  status: Status = :alive(diameter_between(earlier, later, census))
  Record { ..earlier, census, tree: Tree { ..earlier.tree, status }, is_filled: true }
}
