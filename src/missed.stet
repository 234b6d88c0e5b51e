// Fills in the trees that a crew overlooked in one census, and found again in a later one.
part proofs/missed

import ./absences { Absence, absences_in, census_numbers, is_absent, is_rising, numbers_between }
import ./interpolation { is_estimate, record_between }
import ./newcomers { Occupants, has_newcomer, occupants_of }
import ./records { Record, are_distinct, has_row }
import ./stems { Stem }
import ./trunks { are_alive_and_near, are_one_trunk, loses_every_stem, stems_by_tree }

// The rules for filling in: whether the tree of these two records belongs in this census. The code
// follows the first line in absences.stet, the next two in trunks.stet and the last in
// newcomers.stet.
spec fn is_missed(
  records: [Record],
  stems: [Stem],
  census: Int,
  earlier: Record,
  later: Record,
) -> Bool {
  is_absent(records, census, earlier, later)
    and are_alive_and_near(earlier, later)
    and not loses_every_stem(stems, earlier, later)
    and not has_newcomer(records, census, earlier)
}

// Returns a record for each tree in each census that missed it, in the order of the tags' first
// records. `stems` is the rows that they were made from.
pub fn trees_to_fill_in(records: [Record], take stems: List<Stem>) -> List<Record> {
  proved require are_distinct(records)

  // These two define the answer: only trees that the rules allow are filled in, and all of them.
  claim every filled in result { is_allowed(filled, records, stems) }
  claim has_every_missed_tree(result, records, stems)

  // No census is made up, and none gets a tree twice, or one that has a row there.
  claim every filled in result { is_in_a_real_census(filled, records) }
  claim are_distinct(result)
  claim every filled in result { not has_row(records, filled.tag, filled.census) }

  // Whatever the rules say, these must hold, or a tree that wasn't there would crowd real ones.
  claim every filled in result { is_not_while_dead(filled, records) }
  claim every filled in result { has_living_ends_nearby(filled, records) }
  claim every filled in result { shares_spot_only_as_before(filled, records) }

  spec all_stems = stems
  numbers = census_numbers(records)
  absences = absences_in(records, numbers)
  own_stems = stems_by_tree(absences, stems)
  occupants = occupants_of(absences, records)
  var filled = List<Record>()
  for at, absence in absences {
    invariant every done in filled { comes_from(done, absences[..at]) }
    invariant every past in absences[..at] { covers(filled, records, all_stems, numbers, past) }

    if not are_one_trunk(absence.earlier, absence.later, own_stems) { continue }
    found = fill_absence(absence, numbers, occupants)
    prove covers(found, records, all_stems, numbers, absence)
    filled.append(found)
  }

  filled
}

// Returns the tree's record for each census of its absence, unless a newcomer is on its spot.
fn fill_absence(absence: Absence, numbers: [Int], occupants: Occupants) -> List<Record> {
  proved require is_rising(numbers)
  claim every filled in result {
    numbers.has(filled.census)
      and absence.earlier.census < filled.census < absence.later.census
      and is_estimate(filled, absence.earlier, absence.later)
      and not occupants.has_newcomer(filled.census, absence.earlier)
  }

  claim every census in numbers {
    if absence.earlier.census < census < absence.later.census
        and not occupants.has_newcomer(census, absence.earlier) {
      has_row(result, absence.earlier.tag, census)
    }
  }

  claim are_distinct(result)

  Absence { earlier, later } = absence
  var filled = List<Record>()
  skipped = numbers_between(numbers, earlier.census, later.census)
  for step, census in skipped {
    invariant every done in filled { skipped[..step].has(done.census) }

    if occupants.has_newcomer(census, earlier) { continue }
    filled.push(record_between(earlier, later, census))
  }

  filled
}

// Whether `filled` is the estimate of a tree that its census missed.
spec fn is_allowed(filled: Record, records: [Record], stems: [Stem]) -> Bool {
  any earlier in records {
    any later in records {
      is_missed(records, stems, filled.census, earlier, later)
        and is_estimate(filled, earlier, later)
    }
  }
}

// Whether `filled` has each tree in each of the file's censuses that missed it.
spec fn has_every_missed_tree(filled: [Record], records: [Record], stems: [Stem]) -> Bool {
  every earlier in records {
    every later in records {
      every other in records {
        if is_missed(records, stems, other.census, earlier, later) {
          has_row(filled, earlier.tag, other.census)
        }
      }
    }
  }
}

spec fn is_in_a_real_census(filled: Record, records: [Record]) -> Bool {
  any record in records { record.census == filled.census }
}

// A tree is never filled in while it's dead, so after a death it takes a row to bring it back.
spec fn is_not_while_dead(filled: Record, records: [Record]) -> Bool {
  every death in records {
    if death.tag == filled.tag and death.census < filled.census and death.tree.status == :dead {
      any sprout in records {
        sprout.tag == death.tag
          and death.census < sprout.census < filled.census
          and sprout.tree.status != :dead
      }
    }
  }
}

// The rows that are nearest to a filled-in tree both find it alive, and within 5 m of each other.
spec fn has_living_ends_nearby(filled: Record, records: [Record]) -> Bool {
  every earlier in records {
    every later in records {
      if earlier.tag == filled.tag and is_absent(records, filled.census, earlier, later) {
        are_alive_and_near(earlier, later)
      }
    }
  }
}

// A filled-in tree only shares its spot with a living one that its earlier census had too.
spec fn shares_spot_only_as_before(filled: Record, records: [Record]) -> Bool {
  every other in records {
    if other.census == filled.census
        and other.tree.position == filled.tree.position
        and other.tree.status != :dead {
      every earlier in records {
        every later in records {
          if earlier.tag == filled.tag and is_absent(records, filled.census, earlier, later) {
            has_row(records, other.tag, earlier.census)
          }
        }
      }
    }
  }
}
