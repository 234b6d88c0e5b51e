// Fills in the trees that a crew overlooked in one census, and found again in a later one.
import ./inventory { Record }
import ./trees { Centimeters, Diameter, Status, Tree }

fn diameter_of(record: Record) -> Diameter {
  :alive(diameter) = record.tree.status else panic("a tree is only filled in from living ones")
  diameter
}

// Whether `diameter` is the thousandth nearest to the line at this census, or the higher of two.
spec fn is_on_line(diameter: Diameter, census: Int, earlier: Record, later: Record) -> Bool {
  (:alive(from), :alive(to)) = (earlier.tree.status, later.tree.status) else return false
  span = later.census - earlier.census
  growth = (to.units - from.units) * (census - earlier.census)
  -span < 2 * ((diameter.units - from.units) * span - growth) <= span
}

spec fn is_between(diameter: Diameter, earlier: Record, later: Record) -> Bool {
  (:alive(from), :alive(to)) = (earlier.tree.status, later.tree.status) else return false
  from <= diameter <= to or to <= diameter <= from
}

// The diameter on the straight line between two measurements, with halves rounded up.
fn diameter_between(earlier: Record, later: Record, census: Int) -> Diameter {
  require earlier.census < census < later.census
  claim is_on_line(result, census, earlier, later)
  claim is_between(result, earlier, later)

  // Census numbers can be any Int, so their differences need more bits.
  (since, until) = (i128(census) - earlier.census, i128(later.census) - census)
  weighted = diameter_of(earlier).units * until + diameter_of(later).units * since
  span = since + until
  Centimeters.units(Int((2 * weighted + span) / (2 * span)))
}

spec fn is_estimate(filled: Record, earlier: Record, later: Record) -> Bool {
  filled.is_filled
    and (filled.line, filled.tag) == (earlier.line, earlier.tag)
    and (filled.living_stems, filled.tree.position) == (earlier.living_stems, earlier.tree.position)
    and filled.tree.status is :alive(diameter)
    and is_on_line(diameter, filled.census, earlier, later)
    and is_between(diameter, earlier, later)
}

fn estimate(earlier: Record, later: Record, census: Int) -> Record {
  claim result.census == census and is_estimate(result, earlier, later)

  status: Status = :alive(diameter_between(earlier, later, census))
  Record { ..earlier, census, tree: Tree { ..earlier.tree, status }, is_filled: true }
}

// The census numbers that are after one and before another. `numbers` is sorted.
fn numbers_between(numbers: [Int], after: Int, before: Int) -> [Int] {
  rest = numbers[numbers.partition_point(number => number <= after)..]
  rest[..rest.partition_point(number => number < before)]
}

// `history` is one tree's records, and `numbers` is the file's censuses. Both are earliest first.
fn estimates_for(history: [Record], numbers: [Int]) -> List<Record> {
  var filled = List<Record>()
  for at, earlier in history {
    // A tree that was found dead stays dead until a row shows that it has resprouted.
    if not earlier.tree.is_alive() { continue }
    rest = history[at + 1..]
    later = rest.first_where(record => record.tree.is_alive()) else break
    for census in numbers_between(numbers, earlier.census, rest[0].census) {
      filled.push(estimate(earlier, later, census))
    }
  }

  filled
}

// Returns a record for each tree in each census that missed it, in the order of the tags' first
// records.
pub fn estimates(records: [Record]) -> List<Record> {
  numbers = Set.of(records.map(record => record.census)).keys().sorted()
  var filled = List<Record>()
  for _, own in records.group_by(record => record.tag) {
    filled.append(estimates_for(own.sorted_by(record => record.census), numbers))
  }

  filled
}
