// Fills in the trees that a crew overlooked in one census, and found again in a later one.
import ./inventory { Record }
import ./stems { Stem }
import ./trees { Centimeters, Diameter, Point, Status, Tree, is_in_reach }

// How far apart a missed tree's two positions may be, in millimeters.
const max_shift = 5000

fn diameter_of(record: Record) -> Diameter {
  :alive(diameter) = record.tree.status else panic("a tree is only filled in from living ones")
  diameter
}

// Whether `diameter` is the thousandth nearest to the line at this census, or the higher of two.
spec fn is_on_line(diameter: Diameter, census: Int, earlier: Record, later: Record) -> Bool {
  (:alive(from), :alive(to)) = (earlier.tree.status, later.tree.status) else return false
  span = later.census - earlier.census
  growth = (to.units - from.units) * (census - earlier.census)
  -span < 2 * ((diameter.units - from.units) * span - growth) <= span
}

spec fn is_between(diameter: Diameter, earlier: Record, later: Record) -> Bool {
  (:alive(from), :alive(to)) = (earlier.tree.status, later.tree.status) else return false
  from <= diameter <= to or to <= diameter <= from
}

// The diameter on the straight line between two measurements, with halves rounded up.
fn diameter_between(earlier: Record, later: Record, census: Int) -> Diameter {
  require earlier.census < census < later.census
  claim is_on_line(result, census, earlier, later)
  claim is_between(result, earlier, later)

  // Census numbers can be any Int, so their differences need more bits.
  (since, until) = (i128(census) - earlier.census, i128(later.census) - census)
  weighted = diameter_of(earlier).units * until + diameter_of(later).units * since
  span = since + until
  Centimeters.units(Int((2 * weighted + span) / (2 * span)))
}

spec fn is_estimate(filled: Record, earlier: Record, later: Record) -> Bool {
  filled.is_filled
    and (filled.line, filled.tag) == (earlier.line, earlier.tag)
    and (filled.living_stems, filled.tree.position) == (earlier.living_stems, earlier.tree.position)
    and filled.tree.status is :alive(diameter)
    and is_on_line(diameter, filled.census, earlier, later)
    and is_between(diameter, earlier, later)
}

fn estimate(earlier: Record, later: Record, census: Int) -> Record {
  claim result.census == census and is_estimate(result, earlier, later)

  status: Status = :alive(diameter_between(earlier, later, census))
  Record { ..earlier, census, tree: Tree { ..earlier.tree, status }, is_filled: true }
}

spec fn is_rising(numbers: [Int]) -> Bool {
  every a in 0..numbers.size {
    every b in 0..a { numbers[b] < numbers[a] }
  }
}

fn census_numbers(records: [Record]) -> List<Int> {
  claim is_rising(result)
  claim every record in records { result.has(record.census) }
  claim every number in result {
    any record in records { record.census == number }
  }

  var numbers = records.map(record => record.census)
  numbers.sort()
  numbers.dedup()
  numbers
}

fn numbers_between(numbers: [Int], after: Int, before: Int) -> [Int] {
  proved require is_rising(numbers)
  claim is_rising(result)
  claim every number in result { after < number < before and numbers.has(number) }
  claim every number in numbers {
    if after < number < before { result.has(number) }
  }

  rest = numbers[numbers.partition_point(number => number <= after)..]
  rest[..rest.partition_point(number => number < before)]
}

spec fn has_row(records: [Record], tag: Text, census: Int) -> Bool {
  any record in records { record.tag == tag and record.census == census }
}

// Whether no tree is twice in one census.
pub spec fn are_distinct(records: [Record]) -> Bool {
  every a in 0..records.size {
    every b in 0..a {
      records[b].tag != records[a].tag or records[b].census != records[a].census
    }
  }
}

// Whether these are two records of one tree, in order, with none of its own in between.
spec fn are_consecutive(records: [Record], earlier: Record, later: Record) -> Bool {
  earlier.tag == later.tag and earlier.census < later.census and every other in records {
    if other.tag == earlier.tag {
      other.census <= earlier.census or other.census >= later.census
    }
  }
}

// Whether a tree has no row in this census, and these are its nearest records on each side.
spec fn is_absent(records: [Record], census: Int, earlier: Record, later: Record) -> Bool {
  are_consecutive(records, earlier, later) and earlier.census < census < later.census
}

spec fn are_alive_and_near(earlier: Record, later: Record) -> Bool {
  (from, to) = (earlier.tree.position, later.tree.position)
  earlier.tree.status != :dead
    and later.tree.status != :dead
    and (to.x - from.x) * (to.x - from.x) + (to.y - from.y) * (to.y - from.y) <= 5000 * 5000
}

spec fn is_found_dead(stems: [Stem], stem: Stem, census: Int) -> Bool {
  any row in stems {
    row.tag == stem.tag and row.label == stem.label and row.census == census and row.status == :dead
  }
}

spec fn is_alive_in(stem: Stem, record: Record) -> Bool {
  stem.tag == record.tag and stem.census == record.census and stem.status != :dead
}

// Whether the earlier record has living stems, and each has a row as dead in the later one.
spec fn loses_every_stem(stems: [Stem], earlier: Record, later: Record) -> Bool {
  (any stem in stems { is_alive_in(stem, earlier) }) and every stem in stems {
    if is_alive_in(stem, earlier) { is_found_dead(stems, stem, later.census) }
  }
}

// Whether a tree with no row in the earlier record's census is alive on its spot in this one.
spec fn has_newcomer(records: [Record], census: Int, earlier: Record) -> Bool {
  any other in records {
    other.census == census
      and other.tree.position == earlier.tree.position
      and other.tree.status != :dead
      and not has_row(records, other.tag, earlier.census)
  }
}

// Whether the tree of these two records is to be filled in at this census.
spec fn is_missed(
  records: [Record],
  stems: [Stem],
  census: Int,
  earlier: Record,
  later: Record,
) -> Bool {
  is_absent(records, census, earlier, later)
    and are_alive_and_near(earlier, later)
    and not loses_every_stem(stems, earlier, later)
    and not has_newcomer(records, census, earlier)
}

spec fn is_history(records: [Record]) -> Bool {
  every a in 0..records.size {
    every b in 0..a {
      records[b].tag == records[a].tag and records[b].census < records[a].census
    }
  }
}

// Whether `own` has all of this tree's records, and no others.
spec fn is_all_of(own: [Record], records: [Record], tag: Text) -> Bool {
  (every record in own { record.tag == tag and records.has(record) }) and every record in records {
    if record.tag == tag { own.has(record) }
  }
}

// Returns each tree's records, earliest first. The tags are in the order of their first records.
fn histories_of(records: [Record]) -> Map<Text, List<Record>> {
  proved require are_distinct(records)
  claim every record in records { result.has(record.tag) }
  claim every tag, history in result { is_history(history) and is_all_of(history, records, tag) }

  var histories = Map<Text, List<Record>>()
  for tag, own in take records.group_by(record => record.tag) {
    prove are_distinct(own) and is_all_of(own, records, tag)
    histories[tag] = own.sorted_by(record => record.census)
  }

  histories
}

// Two records of one tree, with none of its own in between.
data Absence { earlier: Record, later: Record }

spec fn is_absence_in(absence: Absence, records: [Record]) -> Bool {
  Absence { earlier, later } = absence
  records.has(earlier) and records.has(later) and are_consecutive(records, earlier, later)
}

// Whether any absence that starts at `earlier`, and skips one of these censuses, is listed.
spec fn lists_absences(
  absences: [Absence],
  records: [Record],
  numbers: [Int],
  earlier: Record,
) -> Bool {
  every later in records {
    every census in numbers {
      if is_absent(records, census, earlier, later) { absences.has(Absence { earlier, later }) }
    }
  }
}

// Whether each tree's absences are in order, and don't overlap.
spec fn are_apart(absences: [Absence]) -> Bool {
  every a in 0..absences.size {
    every b in 0..a {
      absences[b].earlier.tag != absences[a].earlier.tag
        or absences[b].later.census <= absences[a].earlier.census
    }
  }
}

// Returns those that skip a census. `history` is one tree's records, and `numbers` is the file's
// censuses. Both are earliest first.
fn absences_of(history: [Record], numbers: [Int]) -> List<Absence> {
  proved require is_history(history), is_rising(numbers)
  claim every absence in result { is_absence_in(absence, history) }
  claim every earlier in history { lists_absences(result, history, numbers, earlier) }
  claim are_apart(result)

  var absences = List<Absence>()
  for at, earlier in history {
    invariant every done in absences {
      history[..at].has(done.earlier) and is_absence_in(done, history)
    }

    later = history.get(at + 1) else continue
    if numbers_between(numbers, earlier.census, later.census).is_empty() { continue }
    absences.push(Absence { earlier, later })
  }

  absences
}

// Returns every tree's absences, in the order of the tags' first records.
fn absences_in(records: [Record], numbers: [Int]) -> List<Absence> {
  proved require are_distinct(records), is_rising(numbers)
  claim every absence in result { is_absence_in(absence, records) }
  claim every earlier in records { lists_absences(result, records, numbers, earlier) }
  claim are_apart(result)

  var absences = List<Absence>()
  histories = histories_of(records)
  for tag, history in histories {
    invariant every done in absences { not _rest.has(done.earlier.tag) }
    invariant every earlier in records {
      _rest.has(earlier.tag) or lists_absences(absences, records, numbers, earlier)
    }

    found = absences_of(history, numbers)
    prove every each in found { each.earlier.tag == tag and is_absence_in(each, records) }
    prove every earlier in history { lists_absences(found, records, numbers, earlier) }
    prove every earlier in records {
      if earlier.tag == tag or lists_absences(absences, records, numbers, earlier) {
        lists_absences(absences + found, records, numbers, earlier)
      }
    }

    absences.append(found)
  }

  absences
}

// The stems of each tag in each census.
type StemsByTree = Map<(Text, Int), List<Stem>>

spec fn has_stems_of(by_tree: StemsByTree, stems: [Stem], tag: Text) -> Bool {
  (every stem in stems {
    if stem.tag == tag {
      by_tree.get((tag, stem.census)) is some(own) and own.has(stem)
    }
  })
    and every key, own in by_tree {
      every stem in own { stems.has(stem) and key == (stem.tag, stem.census) }
    }
}

// Leaves out the trees that are never absent, which are nearly all of them.
fn stems_by_tree(absences: [Absence], stems: [Stem]) -> StemsByTree {
  claim every absence in absences { has_stems_of(result, stems, absence.earlier.tag) }

  tags = Set.of(absences.map(absence => absence.earlier.tag))
  stems.filter(stem => tags.has(stem.tag)).group_by(stem => (stem.tag, stem.census))
}

fn have_all_died(before: [Stem], after: [Stem]) -> Bool {
  claim result
    == ((any stem in before { stem.status != :dead }) and every stem in before {
      stem.status == :dead or any row in after { row.label == stem.label and row.status == :dead }
    })

  dead_labels = Set.of(after.filter(stem => not stem.is_alive()).map(stem => stem.label))
  before.any(stem => stem.is_alive())
    and before.all(stem => not stem.is_alive() or dead_labels.has(stem.label))
}

fn Absence.outlasts_every_stem(self, stems: StemsByTree) -> Bool {
  claim every rows: [Stem] {
    if @earlier.tag == @later.tag and has_stems_of(stems, rows, @earlier.tag) {
      result == loses_every_stem(rows, @earlier, @later)
    }
  }

  before = stems.get((@earlier.tag, @earlier.census)) else return false
  after = stems.get((@later.tag, @later.census)) else return false
  have_all_died(before, after)
}

// Whether both records could be of one living trunk. A tag may be reused somewhere else, and a tree
// may resprout after all its stems have died.
fn Absence.is_of_one_trunk(self, stems: StemsByTree) -> Bool {
  @earlier.tree.is_alive()
    and @later.tree.is_alive()
    and is_in_reach(@earlier.tree.position, @later.tree.position, max_shift)
    and not @outlasts_every_stem(stems)
}

// The living trees on the spots where absent ones would go.
data Occupants {
  by_spot: Map<(Int, Point), List<Record>>,  // by census and position
  rows: Set<(Text, Int)>,                    // the tag and census of all their records, on any spot
}

spec fn Occupants.knows(self, records: [Record], spot: Point) -> Bool {
  (every record in records {
    if record.tree.position == spot and record.tree.status != :dead {
      @by_spot.get((record.census, spot)) is some(here) and here.has(record)
    }
  })
    and (every key, here in @by_spot {
      every other in here {
        records.has(other)
          and other.tree.status != :dead
          and key == (other.census, other.tree.position)
          and every record in records {
            if record.tag == other.tag { @rows.has((record.tag, record.census)) }
          }
      }
    })
    and every row in @rows { has_row(records, row.0, row.1) }
}

fn occupants_of(absences: [Absence], records: [Record]) -> Occupants {
  claim every absence in absences { result.knows(records, absence.earlier.tree.position) }

  spots = Set.of(absences.map(absence => absence.earlier.tree.position))
  living = records.filter(record => record.tree.is_alive() and spots.has(record.tree.position))
  tags = Set.of(living.map(record => record.tag))
  own = records.filter(record => tags.has(record.tag))
  rows = Set.of(own.map(record => (record.tag, record.census)))
  prove every other in living { tags.has(other.tag) }
  prove every record in records {
    if tags.has(record.tag) { rows.has((record.tag, record.census)) }
  }

  by_spot = living.group_by(record => (record.census, record.tree.position))
  prove every key, here in by_spot {
    every other in here {
      living.has(other) and key == (other.census, other.tree.position)
    }
  }

  prove every absence in absences { spots.has(absence.earlier.tree.position) }
  prove every record in records {
    if spots.has(record.tree.position) and record.tree.status != :dead { living.has(record) }
  }

  prove every record in living {
    by_spot.get((record.census, record.tree.position)) is some(here) and here.has(record)
  }

  Occupants { by_spot, rows }
}

// A newcomer on a missing tree's very spot is most likely that tree, under a mistyped tag.
fn Occupants.include_newcomer(self, census: Int, earlier: Record) -> Bool {
  claim every records: [Record] {
    if @knows(records, earlier.tree.position) { result == has_newcomer(records, census, earlier) }
  }

  here = @by_spot.get((census, earlier.tree.position)) else return false
  here.any(other => not @rows.has((other.tag, earlier.census)))
}

// Returns the tree's record for each census of its absence, unless a newcomer is on its spot.
fn estimates_for(absence: Absence, numbers: [Int], occupants: Occupants) -> List<Record> {
  proved require is_rising(numbers)
  claim every filled in result {
    numbers.has(filled.census)
      and absence.earlier.census < filled.census < absence.later.census
      and is_estimate(filled, absence.earlier, absence.later)
      and not occupants.include_newcomer(filled.census, absence.earlier)
  }

  claim every census in numbers {
    if absence.earlier.census < census < absence.later.census
        and not occupants.include_newcomer(census, absence.earlier) {
      has_row(result, absence.earlier.tag, census)
    }
  }

  claim are_distinct(result)

  Absence { earlier, later } = absence
  var filled = List<Record>()
  skipped = numbers_between(numbers, earlier.census, later.census)
  for step, census in skipped {
    invariant every done in filled { skipped[..step].has(done.census) }

    if occupants.include_newcomer(census, earlier) { continue }
    filled.push(estimate(earlier, later, census))
  }

  filled
}

// Whether `filled` has this absent tree in each of these censuses that missed it.
spec fn covers(
  filled: [Record],
  records: [Record],
  stems: [Stem],
  numbers: [Int],
  absence: Absence,
) -> Bool {
  every census in numbers {
    if is_missed(records, stems, census, absence.earlier, absence.later) {
      has_row(filled, absence.earlier.tag, census)
    }
  }
}

// Returns a record for each tree in each census that missed it, in the order of the tags' first
// records. `stems` is the rows that they were combined from, or empty if each row is a whole tree.
pub fn estimates(records: [Record], stems: [Stem]) -> List<Record> {
  proved require are_distinct(records)
  claim every filled in result {
    any earlier in records {
      any later in records {
        is_missed(records, stems, filled.census, earlier, later)
          and is_estimate(filled, earlier, later)
      }
    }
  }

  claim every earlier in records {
    every later in records {
      every other in records {
        if is_missed(records, stems, other.census, earlier, later) {
          has_row(result, earlier.tag, other.census)
        }
      }
    }
  }

  // No census is made up, and none gets a tree twice, or one that has a row there.
  claim every filled in result {
    any record in records { record.census == filled.census }
  }

  claim are_distinct(result)
  claim every filled in result { not has_row(records, filled.tag, filled.census) }

  // A tree is never filled in while it's dead, so after a death it takes a row to bring it back.
  claim every filled in result {
    every death in records {
      if death.tag == filled.tag and death.census < filled.census and death.tree.status == :dead {
        any sprout in records {
          sprout.tag == death.tag
            and death.census < sprout.census < filled.census
            and sprout.tree.status != :dead
        }
      }
    }
  }

  // The rows that are nearest to a filled-in tree both find it alive, and within 5 m of each other.
  claim every filled in result {
    every earlier in records {
      every later in records {
        if earlier.tag == filled.tag and is_absent(records, filled.census, earlier, later) {
          are_alive_and_near(earlier, later)
        }
      }
    }
  }

  // A filled-in tree only shares its spot with a living one that its earlier census had too.
  claim every filled in result {
    every other in records {
      if other.census == filled.census
          and other.tree.position == filled.tree.position
          and other.tree.status != :dead {
        every earlier in records {
          every later in records {
            if earlier.tag == filled.tag and is_absent(records, filled.census, earlier, later) {
              has_row(records, other.tag, earlier.census)
            }
          }
        }
      }
    }
  }

  numbers = census_numbers(records)
  absences = absences_in(records, numbers)
  own_stems = stems_by_tree(absences, stems)
  occupants = occupants_of(absences, records)
  var filled = List<Record>()
  for at, absence in absences {
    invariant every done in filled {
      any past in absences[..at] {
        past.earlier.tag == done.tag and done.census < past.later.census
      }
    }

    invariant every past in absences[..at] { covers(filled, records, stems, numbers, past) }

    if not absence.is_of_one_trunk(own_stems) { continue }
    found = estimates_for(absence, numbers, occupants)
    prove covers(found, records, stems, numbers, absence)
    filled.append(found)
  }

  filled
}
