// Fills in the trees that a crew overlooked in one census, and found again in a later one.
import ./absences { Absence, absences_in, census_numbers, is_absent, is_rising, numbers_between }
import ./newcomers { Occupants, has_newcomer, occupants_of }
import ./records { Record, are_distinct, has_row }
import ./stems { Stem }
import ./trees { Centimeters, Diameter, Status, Tree }
import ./trunks { are_alive_and_near, are_one_trunk, loses_every_stem, stems_by_tree }

fn diameter_of(record: Record) -> Diameter {
  :alive(diameter) = record.tree.status else panic("a tree is only filled in from living ones")
  diameter
}

// Whether `diameter` is the thousandth nearest to the line at this census, or the higher of two.
spec fn is_on_line(diameter: Diameter, census: Int, earlier: Record, later: Record) -> Bool {
  (:alive(from), :alive(to)) = (earlier.tree.status, later.tree.status) else return false
  span = later.census - earlier.census
  growth = (to.units - from.units) * (census - earlier.census)
  -span < 2 * ((diameter.units - from.units) * span - growth) <= span
}

spec fn is_between(diameter: Diameter, earlier: Record, later: Record) -> Bool {
  (:alive(from), :alive(to)) = (earlier.tree.status, later.tree.status) else return false
  from <= diameter <= to or to <= diameter <= from
}

// The diameter on the straight line between two measurements, with halves rounded up.
fn diameter_between(earlier: Record, later: Record, census: Int) -> Diameter {
  require earlier.census < census < later.census
  claim is_on_line(result, census, earlier, later)
  claim is_between(result, earlier, later)

  // Census numbers can be any Int, so their differences need more bits.
  (since, until) = (i128(census) - earlier.census, i128(later.census) - census)
  weighted = diameter_of(earlier).units * until + diameter_of(later).units * since
  span = since + until
  Centimeters.units(Int((2 * weighted + span) / (2 * span)))
}

spec fn is_estimate(filled: Record, earlier: Record, later: Record) -> Bool {
  filled.is_filled
    and (filled.line, filled.tag) == (earlier.line, earlier.tag)
    and (filled.living_stems, filled.tree.position) == (earlier.living_stems, earlier.tree.position)
    and filled.tree.status is :alive(diameter)
    and is_on_line(diameter, filled.census, earlier, later)
    and is_between(diameter, earlier, later)
}

fn estimate(earlier: Record, later: Record, census: Int) -> Record {
  claim result.census == census and is_estimate(result, earlier, later)

  status: Status = :alive(diameter_between(earlier, later, census))
  Record { ..earlier, census, tree: Tree { ..earlier.tree, status }, is_filled: true }
}

// Returns the tree's record for each census of its absence, unless a newcomer is on its spot.
fn estimates_for(absence: Absence, numbers: [Int], occupants: Occupants) -> List<Record> {
  proved require is_rising(numbers)
  claim every filled in result {
    numbers.has(filled.census)
      and absence.earlier.census < filled.census < absence.later.census
      and is_estimate(filled, absence.earlier, absence.later)
      and not occupants.include_newcomer(filled.census, absence.earlier)
  }

  claim every census in numbers {
    if absence.earlier.census < census < absence.later.census
        and not occupants.include_newcomer(census, absence.earlier) {
      has_row(result, absence.earlier.tag, census)
    }
  }

  claim are_distinct(result)

  Absence { earlier, later } = absence
  var filled = List<Record>()
  skipped = numbers_between(numbers, earlier.census, later.census)
  for step, census in skipped {
    invariant every done in filled { skipped[..step].has(done.census) }

    if occupants.include_newcomer(census, earlier) { continue }
    filled.push(estimate(earlier, later, census))
  }

  filled
}

// Whether the tree of these two records is to be filled in at this census.
spec fn is_missed(
  records: [Record],
  stems: [Stem],
  census: Int,
  earlier: Record,
  later: Record,
) -> Bool {
  is_absent(records, census, earlier, later)
    and are_alive_and_near(earlier, later)
    and not loses_every_stem(stems, earlier, later)
    and not has_newcomer(records, census, earlier)
}

// Whether `filled` has this absent tree in each of these censuses that missed it.
spec fn covers(
  filled: [Record],
  records: [Record],
  stems: [Stem],
  numbers: [Int],
  absence: Absence,
) -> Bool {
  every census in numbers {
    if is_missed(records, stems, census, absence.earlier, absence.later) {
      has_row(filled, absence.earlier.tag, census)
    }
  }
}

// Returns a record for each tree in each census that missed it, in the order of the tags' first
// records. `stems` is the rows that they were made from.
pub fn estimates(records: [Record], take stems: List<Stem>) -> List<Record> {
  proved require are_distinct(records)
  claim every filled in result {
    any earlier in records {
      any later in records {
        is_missed(records, stems, filled.census, earlier, later)
          and is_estimate(filled, earlier, later)
      }
    }
  }

  claim every earlier in records {
    every later in records {
      every other in records {
        if is_missed(records, stems, other.census, earlier, later) {
          has_row(result, earlier.tag, other.census)
        }
      }
    }
  }

  // No census is made up, and none gets a tree twice, or one that has a row there.
  claim every filled in result {
    any record in records { record.census == filled.census }
  }

  claim are_distinct(result)
  claim every filled in result { not has_row(records, filled.tag, filled.census) }

  // A tree is never filled in while it's dead, so after a death it takes a row to bring it back.
  claim every filled in result {
    every death in records {
      if death.tag == filled.tag and death.census < filled.census and death.tree.status == :dead {
        any sprout in records {
          sprout.tag == death.tag
            and death.census < sprout.census < filled.census
            and sprout.tree.status != :dead
        }
      }
    }
  }

  // The rows that are nearest to a filled-in tree both find it alive, and within 5 m of each other.
  claim every filled in result {
    every earlier in records {
      every later in records {
        if earlier.tag == filled.tag and is_absent(records, filled.census, earlier, later) {
          are_alive_and_near(earlier, later)
        }
      }
    }
  }

  // A filled-in tree only shares its spot with a living one that its earlier census had too.
  claim every filled in result {
    every other in records {
      if other.census == filled.census
          and other.tree.position == filled.tree.position
          and other.tree.status != :dead {
        every earlier in records {
          every later in records {
            if earlier.tag == filled.tag and is_absent(records, filled.census, earlier, later) {
              has_row(records, other.tag, earlier.census)
            }
          }
        }
      }
    }
  }

  spec all_stems = stems
  numbers = census_numbers(records)
  absences = absences_in(records, numbers)
  own_stems = stems_by_tree(absences, stems)
  occupants = occupants_of(absences, records)
  var filled = List<Record>()
  for at, absence in absences {
    invariant every done in filled {
      any past in absences[..at] {
        past.earlier.tag == done.tag and done.census < past.later.census
      }
    }

    invariant every past in absences[..at] { covers(filled, records, all_stems, numbers, past) }

    if not are_one_trunk(absence.earlier, absence.later, own_stems) { continue }
    found = estimates_for(absence, numbers, occupants)
    prove covers(found, records, all_stems, numbers, absence)
    filled.append(found)
  }

  filled
}
