// Fills in the trees that a crew overlooked in one census, and found again in a later one.
import ./inventory { Record }
import ./stems { Stem }
import ./trees { Centimeters, Diameter, Point, Status, Tree, is_in_reach }

// How far apart a missed tree's two positions may be, in millimeters.
const max_shift = 5000

fn diameter_of(record: Record) -> Diameter {
  :alive(diameter) = record.tree.status else panic("a tree is only filled in from living ones")
  diameter
}

// Whether `diameter` is the thousandth nearest to the line at this census, or the higher of two.
spec fn is_on_line(diameter: Diameter, census: Int, earlier: Record, later: Record) -> Bool {
  (:alive(from), :alive(to)) = (earlier.tree.status, later.tree.status) else return false
  span = later.census - earlier.census
  growth = (to.units - from.units) * (census - earlier.census)
  -span < 2 * ((diameter.units - from.units) * span - growth) <= span
}

spec fn is_between(diameter: Diameter, earlier: Record, later: Record) -> Bool {
  (:alive(from), :alive(to)) = (earlier.tree.status, later.tree.status) else return false
  from <= diameter <= to or to <= diameter <= from
}

// The diameter on the straight line between two measurements, with halves rounded up.
fn diameter_between(earlier: Record, later: Record, census: Int) -> Diameter {
  require earlier.census < census < later.census
  claim is_on_line(result, census, earlier, later)
  claim is_between(result, earlier, later)

  // Census numbers can be any Int, so their differences need more bits.
  (since, until) = (i128(census) - earlier.census, i128(later.census) - census)
  weighted = diameter_of(earlier).units * until + diameter_of(later).units * since
  span = since + until
  Centimeters.units(Int((2 * weighted + span) / (2 * span)))
}

spec fn is_estimate(filled: Record, earlier: Record, later: Record) -> Bool {
  filled.is_filled
    and (filled.line, filled.tag) == (earlier.line, earlier.tag)
    and (filled.living_stems, filled.tree.position) == (earlier.living_stems, earlier.tree.position)
    and filled.tree.status is :alive(diameter)
    and is_on_line(diameter, filled.census, earlier, later)
    and is_between(diameter, earlier, later)
}

fn estimate(earlier: Record, later: Record, census: Int) -> Record {
  claim result.census == census and is_estimate(result, earlier, later)

  status: Status = :alive(diameter_between(earlier, later, census))
  Record { ..earlier, census, tree: Tree { ..earlier.tree, status }, is_filled: true }
}

spec fn is_rising(numbers: [Int]) -> Bool {
  every a in 0..numbers.size {
    every b in 0..a { numbers[b] < numbers[a] }
  }
}

fn census_numbers(records: [Record]) -> List<Int> {
  claim is_rising(result)
  claim every record in records { result.has(record.census) }
  claim every number in result {
    any record in records { record.census == number }
  }

  var numbers = records.map(record => record.census)
  numbers.sort()
  numbers.dedup()
  numbers
}

fn numbers_between(numbers: [Int], after: Int, before: Int) -> [Int] {
  proved require is_rising(numbers)
  claim is_rising(result)
  claim every number in result { after < number < before and numbers.has(number) }
  claim every number in numbers {
    if after < number < before { result.has(number) }
  }

  rest = numbers[numbers.partition_point(number => number <= after)..]
  rest[..rest.partition_point(number => number < before)]
}

spec fn has_row(records: [Record], tag: Text, census: Int) -> Bool {
  any record in records { record.tag == tag and record.census == census }
}

// Whether no tree is twice in one census.
pub spec fn are_distinct(records: [Record]) -> Bool {
  every a in 0..records.size {
    every b in 0..a {
      records[b].tag != records[a].tag or records[b].census != records[a].census
    }
  }
}

// Whether a tree has no row in this census, and these are its nearest records on each side.
spec fn is_absent(records: [Record], census: Int, earlier: Record, later: Record) -> Bool {
  earlier.tag == later.tag and earlier.census < census < later.census and every other in records {
    if other.tag == earlier.tag {
      other.census <= earlier.census or other.census >= later.census
    }
  }
}

spec fn are_alive_and_near(earlier: Record, later: Record) -> Bool {
  (from, to) = (earlier.tree.position, later.tree.position)
  earlier.tree.status != :dead
    and later.tree.status != :dead
    and (to.x - from.x) * (to.x - from.x) + (to.y - from.y) * (to.y - from.y) <= 5000 * 5000
}

spec fn is_found_dead(stems: [Stem], stem: Stem, census: Int) -> Bool {
  any row in stems {
    row.tag == stem.tag and row.label == stem.label and row.census == census and row.status == :dead
  }
}

spec fn is_alive_in(stem: Stem, record: Record) -> Bool {
  stem.tag == record.tag and stem.census == record.census and stem.status != :dead
}

// Whether the earlier record has living stems, and each has a row as dead in the later one.
spec fn loses_every_stem(stems: [Stem], earlier: Record, later: Record) -> Bool {
  (any stem in stems { is_alive_in(stem, earlier) }) and every stem in stems {
    if is_alive_in(stem, earlier) { is_found_dead(stems, stem, later.census) }
  }
}

// Whether a tree with no row in the earlier record's census is alive on its spot in this one.
spec fn has_newcomer(records: [Record], census: Int, earlier: Record) -> Bool {
  any other in records {
    other.census == census
      and other.tree.position == earlier.tree.position
      and other.tree.status != :dead
      and not has_row(records, other.tag, earlier.census)
  }
}

// Whether the tree of these two records is to be filled in at this census.
spec fn is_missed(
  records: [Record],
  stems: [Stem],
  census: Int,
  earlier: Record,
  later: Record,
) -> Bool {
  is_absent(records, census, earlier, later)
    and are_alive_and_near(earlier, later)
    and not loses_every_stem(stems, earlier, later)
    and not has_newcomer(records, census, earlier)
}

spec fn is_history(records: [Record]) -> Bool {
  every a in 0..records.size {
    every b in 0..a {
      records[b].tag == records[a].tag and records[b].census < records[a].census
    }
  }
}

// Whether `own` has all of this tree's records, and no others.
spec fn is_all_of(own: [Record], records: [Record], tag: Text) -> Bool {
  (every record in own { record.tag == tag and records.has(record) }) and every record in records {
    if record.tag == tag { own.has(record) }
  }
}

// Returns each tree's records, earliest first. The tags are in the order of their first records.
fn histories_of(records: [Record]) -> Map<Text, List<Record>> {
  proved require are_distinct(records)
  claim every record in records { result.has(record.tag) }
  claim every tag, history in result { is_history(history) and is_all_of(history, records, tag) }

  var histories = Map<Text, List<Record>>()
  for tag, own in take records.group_by(record => record.tag) {
    prove are_distinct(own) and is_all_of(own, records, tag)
    histories[tag] = own.sorted_by(record => record.census)
  }

  histories
}

// Two records of one tree, with none of its own in between.
data Absence { earlier: Record, later: Record }

// Returns those that skip a census, in the order of the tags' first records. `numbers` is the
// file's censuses, earliest first.
fn absences_in(records: [Record], numbers: [Int]) -> List<Absence> {
  proved require are_distinct(records), is_rising(numbers)

  var absences = List<Absence>()
  for _, history in histories_of(records) {
    for at in 1..history.size {
      earlier = history[at - 1]
      later = history[at]
      if numbers_between(numbers, earlier.census, later.census).is_empty() { continue }
      absences.push(Absence { earlier, later })
    }
  }

  absences
}

// The stems of each tag in each census.
type StemsByTree = Map<(Text, Int), List<Stem>>

// Leaves out the trees that are never absent, which are nearly all of them.
fn stems_by_tree(absences: [Absence], stems: [Stem]) -> StemsByTree {
  tags = Set.of(absences.map(absence => absence.earlier.tag))
  stems.filter(stem => tags.has(stem.tag)).group_by(stem => (stem.tag, stem.census))
}

fn Absence.outlasts_every_stem(self, stems: StemsByTree) -> Bool {
  before = stems.get((@earlier.tag, @earlier.census)) else return false
  after = stems.get((@later.tag, @later.census)) else return false
  living = before.filter(stem => stem.is_alive())
  dead_labels = Set.of(after.filter(stem => not stem.is_alive()).map(stem => stem.label))
  not living.is_empty() and living.all(stem => dead_labels.has(stem.label))
}

// Whether both records could be of one living trunk. A tag may be reused somewhere else, and a tree
// may resprout after all its stems have died.
fn Absence.is_of_one_trunk(self, stems: StemsByTree) -> Bool {
  @earlier.tree.is_alive()
    and @later.tree.is_alive()
    and is_in_reach(@earlier.tree.position, @later.tree.position, max_shift)
    and not @outlasts_every_stem(stems)
}

// The living trees on the spots where absent ones would go.
data Occupants {
  by_spot: Map<(Int, Point), List<Record>>,  // by census and position
  rows: Set<(Text, Int)>,                    // the tag and census of all their records, on any spot
}

fn occupants_of(absences: [Absence], records: [Record]) -> Occupants {
  spots = Set.of(absences.map(absence => absence.earlier.tree.position))
  living = records.filter(record => record.tree.is_alive() and spots.has(record.tree.position))
  tags = Set.of(living.map(record => record.tag))
  own = records.filter(record => tags.has(record.tag))
  Occupants {
    by_spot: living.group_by(record => (record.census, record.tree.position)),
    rows: Set.of(own.map(record => (record.tag, record.census))),
  }
}

// A newcomer on a missing tree's very spot is most likely that tree, under a mistyped tag.
fn Occupants.include_newcomer(self, census: Int, earlier: Record) -> Bool {
  here = @by_spot.get((census, earlier.tree.position)) else return false
  here.any(other => not @rows.has((other.tag, earlier.census)))
}

// Returns a record for each tree in each census that missed it, in the order of the tags' first
// records. `stems` is the rows that they were combined from, or empty if each row is a whole tree.
pub fn estimates(records: [Record], stems: [Stem]) -> List<Record> {
  proved require are_distinct(records)
  claim every filled in result {
    any earlier in records {
      any later in records {
        is_missed(records, stems, filled.census, earlier, later)
          and is_estimate(filled, earlier, later)
      }
    }
  }

  claim every earlier in records {
    every later in records {
      every other in records {
        if is_missed(records, stems, other.census, earlier, later) {
          has_row(result, earlier.tag, other.census)
        }
      }
    }
  }

  // No census is made up, and none gets a tree twice, or one that has a row there.
  claim every filled in result {
    any record in records { record.census == filled.census }
  }

  claim are_distinct(result)
  claim every filled in result { not has_row(records, filled.tag, filled.census) }

  // A tree is never filled in while it's dead, so after a death it takes a row to bring it back.
  claim every filled in result {
    every death in records {
      if death.tag == filled.tag and death.census < filled.census and death.tree.status == :dead {
        any sprout in records {
          sprout.tag == death.tag
            and death.census < sprout.census < filled.census
            and sprout.tree.status != :dead
        }
      }
    }
  }

  // The rows that are nearest to a filled-in tree both find it alive, and within 5 m of each other.
  claim every filled in result {
    every earlier in records {
      every later in records {
        if earlier.tag == filled.tag and is_absent(records, filled.census, earlier, later) {
          are_alive_and_near(earlier, later)
        }
      }
    }
  }

  // A filled-in tree only shares its spot with a living one that its earlier census had too.
  claim every filled in result {
    every other in records {
      if other.census == filled.census
          and other.tree.position == filled.tree.position
          and other.tree.status != :dead {
        every earlier in records {
          every later in records {
            if earlier.tag == filled.tag and is_absent(records, filled.census, earlier, later) {
              has_row(records, other.tag, earlier.census)
            }
          }
        }
      }
    }
  }

  numbers = census_numbers(records)
  absences = absences_in(records, numbers)
  own_stems = stems_by_tree(absences, stems)
  occupants = occupants_of(absences, records)
  var filled = List<Record>()
  for absence in absences {
    if not absence.is_of_one_trunk(own_stems) { continue }
    Absence { earlier, later } = absence
    for census in numbers_between(numbers, earlier.census, later.census) {
      if occupants.include_newcomer(census, earlier) { continue }
      filled.push(estimate(earlier, later, census))
    }
  }

  filled
}
