// Fills in the trees that a crew overlooked in one census, and found again in a later one.
import ./inventory { Record }
import ./trees { Centimeters, Diameter, Status, Tree }

fn diameter_of(record: Record) -> Diameter {
  :alive(diameter) = record.tree.status else panic("a tree is only filled in from living ones")
  diameter
}

// The diameter on the straight line between two measurements, with halves rounded up.
fn diameter_between(earlier: Record, later: Record, census: Int) -> Diameter {
  require earlier.census < census < later.census

  // Census numbers can be any Int, so their differences need more bits.
  (since, until) = (i128(census) - earlier.census, i128(later.census) - census)
  weighted = diameter_of(earlier).units * until + diameter_of(later).units * since
  span = since + until
  Centimeters.units(Int((2 * weighted + span) / (2 * span)))
}

fn estimate(earlier: Record, later: Record, census: Int) -> Record {
  status: Status = :alive(diameter_between(earlier, later, census))
  Record { ..earlier, census, tree: Tree { ..earlier.tree, status }, is_filled: true }
}
