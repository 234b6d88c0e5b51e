// Finds where a tree has no row in a census, but has one on each side of it.
part proofs/absences

import ./records { Record, are_distinct }

pub spec fn is_rising(numbers: [Int]) -> Bool {
  every a in 0..numbers.size {
    every b in 0..a { numbers[b] < numbers[a] }
  }
}

pub fn census_numbers(records: [Record]) -> List<Int> {
  claim is_rising(result)
  claim every record in records { result.has(record.census) }
  claim every number in result {
    any record in records { record.census == number }
  }

  var numbers = records.map(record => record.census)
  numbers.sort()
  numbers.dedup()
  numbers
}

pub fn numbers_between(numbers: [Int], after: Int, before: Int) -> [Int] {
  proved require is_rising(numbers)
  claim is_rising(result)
  claim every number in result { after < number < before and numbers.has(number) }
  claim every number in numbers {
    if after < number < before { result.has(number) }
  }

  rest = numbers[numbers.partition_point(number => number <= after)..]
  rest[..rest.partition_point(number => number < before)]
}

// Whether these are two records of one tree, in order, with none of its own in between.
spec fn are_consecutive(records: [Record], earlier: Record, later: Record) -> Bool {
  earlier.tag == later.tag and earlier.census < later.census and every other in records {
    if other.tag == earlier.tag {
      other.census <= earlier.census or other.census >= later.census
    }
  }
}

// Whether a tree has no row in this census, and these are its nearest records on each side.
pub spec fn is_absent(records: [Record], census: Int, earlier: Record, later: Record) -> Bool {
  are_consecutive(records, earlier, later) and earlier.census < census < later.census
}

// Groups the records' indexes, since copies would take as much memory again. The tags are in the
// order of their first records.
fn places_by_tag(records: [Record]) -> Map<Text, List<Int>> {
  claim every record in records { result.has(record.tag) }
  claim every tag, places in result { are_places_of(places, records, tag) }

  List.filled_by(records.size, at => at).group_by(at => records[at].tag)
}

// Returns one tree's records, earliest first.
fn history_at(places: [Int], records: [Record]) -> List<Record> {
  proved require are_distinct(records)
  claim every tag: Text {
    if are_places_of(places, records, tag) {
      is_history(result) and is_all_of(result, records, tag)
    }
  }

  places.map(at => records[at]).sorted_by(record => record.census)
}

// Two records of one tree that skip at least one of the file's censuses, with none of its own in
// between.
pub data Absence { earlier: Record, later: Record }

spec fn is_absence_in(absence: Absence, records: [Record]) -> Bool {
  Absence { earlier, later } = absence
  records.has(earlier) and records.has(later) and are_consecutive(records, earlier, later)
}

// Whether any absence that starts at `earlier`, and skips one of these censuses, is listed.
spec fn lists_absences(
  absences: [Absence],
  records: [Record],
  numbers: [Int],
  earlier: Record,
) -> Bool {
  every later in records {
    every census in numbers {
      if is_absent(records, census, earlier, later) { absences.has(Absence { earlier, later }) }
    }
  }
}

// Whether each tree's absences are in order, and don't overlap.
spec fn are_apart(absences: [Absence]) -> Bool {
  every a in 0..absences.size {
    every b in 0..a {
      absences[b].earlier.tag != absences[a].earlier.tag
        or absences[b].later.census <= absences[a].earlier.census
    }
  }
}

// `history` is one tree's records, and `numbers` is the file's censuses. Both are earliest first.
fn absences_of(history: [Record], numbers: [Int]) -> List<Absence> {
  proved require is_history(history), is_rising(numbers)
  claim every absence in result { is_absence_in(absence, history) }
  claim every earlier in history { lists_absences(result, history, numbers, earlier) }
  claim are_apart(result)

  var absences = List<Absence>()
  for at, earlier in history {
    later = history.get(at + 1) else continue
    if numbers_between(numbers, earlier.census, later.census).is_empty() { continue }
    absences.push(Absence { earlier, later })
  }

  absences
}

// Returns every tree's absences, in the order of the tags' first records.
pub fn absences_in(records: [Record], numbers: [Int]) -> List<Absence> {
  proved require are_distinct(records), is_rising(numbers)
  claim every absence in result { is_absence_in(absence, records) }
  claim every earlier in records { lists_absences(result, records, numbers, earlier) }
  claim are_apart(result)

  var absences = List<Absence>()
  by_tag = places_by_tag(records)
  for tag, places in by_tag {
    invariant every done in absences { not _rest.has(done.earlier.tag) }
    invariant every earlier in records {
      _rest.has(earlier.tag) or lists_absences(absences, records, numbers, earlier)
    }

    history = history_at(places, records)
    found = absences_of(history, numbers)
    proof own_history_is_enough(found, history, records, numbers, tag)
    absences.append(found)
  }

  absences
}
