// Fills in the trees that a crew overlooked in one census, and found again in a later one.
part proofs/missed

import ./inventory { Record }
import ./trees { Centimeters, Diameter, Status, Tree }

fn diameter_of(record: Record) -> Diameter {
  :alive(diameter) = record.tree.status else panic("a tree is only filled in from living ones")
  diameter
}

// Whether `diameter` is the thousandth nearest to the line at this census, or the higher of two.
spec fn is_on_line(diameter: Diameter, census: Int, earlier: Record, later: Record) -> Bool {
  (:alive(from), :alive(to)) = (earlier.tree.status, later.tree.status) else return false
  span = later.census - earlier.census
  growth = (to.units - from.units) * (census - earlier.census)
  -span < 2 * ((diameter.units - from.units) * span - growth) <= span
}

spec fn is_between(diameter: Diameter, earlier: Record, later: Record) -> Bool {
  (:alive(from), :alive(to)) = (earlier.tree.status, later.tree.status) else return false
  from <= diameter <= to or to <= diameter <= from
}

// The diameter on the straight line between two measurements, with halves rounded up.
fn diameter_between(earlier: Record, later: Record, census: Int) -> Diameter {
  require earlier.census < census < later.census
  claim is_on_line(result, census, earlier, later)
  claim is_between(result, earlier, later)

  // Census numbers can be any Int, so their differences need more bits.
  (since, until) = (i128(census) - earlier.census, i128(later.census) - census)
  weighted = diameter_of(earlier).units * until + diameter_of(later).units * since
  span = since + until
  Centimeters.units(Int((2 * weighted + span) / (2 * span)))
}

spec fn is_estimate(filled: Record, earlier: Record, later: Record) -> Bool {
  filled.is_filled
    and (filled.line, filled.tag) == (earlier.line, earlier.tag)
    and (filled.living_stems, filled.tree.position) == (earlier.living_stems, earlier.tree.position)
    and filled.tree.status is :alive(diameter)
    and is_on_line(diameter, filled.census, earlier, later)
    and is_between(diameter, earlier, later)
}

fn estimate(earlier: Record, later: Record, census: Int) -> Record {
  claim result.census == census and is_estimate(result, earlier, later)

  status: Status = :alive(diameter_between(earlier, later, census))
  Record { ..earlier, census, tree: Tree { ..earlier.tree, status }, is_filled: true }
}

spec fn is_rising(numbers: [Int]) -> Bool {
  every a in 0..numbers.size {
    every b in 0..a { numbers[b] < numbers[a] }
  }
}

fn census_numbers(records: [Record]) -> List<Int> {
  claim is_rising(result)
  claim every record in records { result.has(record.census) }
  claim every number in result {
    any record in records { record.census == number }
  }

  var numbers = records.map(record => record.census)
  numbers.sort()
  numbers.dedup()
  numbers
}

fn numbers_between(numbers: [Int], after: Int, before: Int) -> [Int] {
  proved require is_rising(numbers)
  claim is_rising(result)
  claim every number in result { after < number < before and numbers.has(number) }
  claim every number in numbers {
    if after < number < before { result.has(number) }
  }

  rest = numbers[numbers.partition_point(number => number <= after)..]
  rest[..rest.partition_point(number => number < before)]
}

spec fn has_row(records: [Record], tag: Text, census: Int) -> Bool {
  any record in records { record.tag == tag and record.census == census }
}

// Whether no tree is twice in one census.
pub spec fn are_distinct(records: [Record]) -> Bool {
  every a in 0..records.size {
    every b in 0..a {
      records[b].tag != records[a].tag or records[b].census != records[a].census
    }
  }
}

// Whether a tree has no row in this census, and these are its nearest records on each side.
spec fn is_absent(records: [Record], census: Int, earlier: Record, later: Record) -> Bool {
  earlier.tag == later.tag and earlier.census < census < later.census and every other in records {
    if other.tag == earlier.tag {
      other.census <= earlier.census or other.census >= later.census
    }
  }
}

spec fn are_alive_and_near(earlier: Record, later: Record) -> Bool {
  (from, to) = (earlier.tree.position, later.tree.position)
  earlier.tree.status != :dead
    and later.tree.status != :dead
    and (to.x - from.x) * (to.x - from.x) + (to.y - from.y) * (to.y - from.y) <= 5000 * 5000
}

// Whether this census missed a tree, and these are the nearest records on each side in which it's
// alive. Any record between the two finds it dead, and only after this census.
spec fn is_missed(records: [Record], census: Int, earlier: Record, later: Record) -> Bool {
  earlier.tag == later.tag
    and earlier.census < census < later.census
    and earlier.tree.status != :dead
    and later.tree.status != :dead
    and every other in records {
      if other.tag == earlier.tag and earlier.census < other.census < later.census {
        other.census > census and other.tree.status == :dead
      }
    }
}

spec fn is_filled_from(filled: Record, records: [Record]) -> Bool {
  any earlier in records {
    any later in records {
      is_missed(records, filled.census, earlier, later) and is_estimate(filled, earlier, later)
    }
  }
}

// Whether `filled` has this tree in each of these censuses that missed it just after `earlier`.
spec fn covers(filled: [Record], records: [Record], numbers: [Int], earlier: Record) -> Bool {
  every later in records {
    every census in numbers {
      if is_missed(records, census, earlier, later) { has_row(filled, earlier.tag, census) }
    }
  }
}

spec fn is_history(records: [Record]) -> Bool {
  every a in 0..records.size {
    every b in 0..a {
      records[b].tag == records[a].tag and records[b].census < records[a].census
    }
  }
}

// Whether `own` has all of this tree's records, and no others.
spec fn is_all_of(own: [Record], records: [Record], tag: Text) -> Bool {
  (every record in own { record.tag == tag and records.has(record) }) and every record in records {
    if record.tag == tag { own.has(record) }
  }
}

// Returns each tree's records, earliest first. The tags are in the order of their first records.
fn histories_of(records: [Record]) -> Map<Text, List<Record>> {
  proved require are_distinct(records)
  claim every record in records { result.has(record.tag) }
  claim every tag, history in result { is_history(history) and is_all_of(history, records, tag) }

  var histories = Map<Text, List<Record>>()
  for tag, own in take records.group_by(record => record.tag) {
    prove are_distinct(own) and is_all_of(own, records, tag)
    histories[tag] = own.sorted_by(record => record.census)
  }

  histories
}

// `history` is one tree's records, and `numbers` is the file's censuses. Both are earliest first.
fn estimates_for(history: [Record], numbers: [Int]) -> List<Record> {
  proved require is_history(history), is_rising(numbers)
  claim every record in result {
    numbers.has(record.census) and is_filled_from(record, history)
  }

  claim every earlier in history { covers(result, history, numbers, earlier) }
  claim are_distinct(result)

  var filled = List<Record>()
  for at, earlier in history {
    invariant are_distinct(filled)
    invariant every done in filled {
      any next in history[..min(at + 1, history.size)] { done.census < next.census }
    }

    // A tree that was found dead stays dead until a row shows that it has resprouted.
    if not earlier.tree.is_alive() { continue }
    rest = history[at + 1..]
    later = rest.first_where(record => record.tree.is_alive()) else break
    gap = numbers_between(numbers, earlier.census, rest[0].census)
    for step, census in gap {
      invariant every done in filled {
        done.census < earlier.census or gap[..step].has(done.census)
      }

      filled.push(estimate(earlier, later, census))
    }
  }

  filled
}

// Returns a record for each tree in each census that missed it, in the order of the tags' first
// records.
pub fn estimates(records: [Record]) -> List<Record> {
  proved require are_distinct(records)
  claim every filled in result { is_filled_from(filled, records) }
  claim every earlier in records {
    covers(result, records, records.map(record => record.census), earlier)
  }

  // No census is made up, and none gets a tree twice, or one that has a row there.
  claim every filled in result {
    any record in records { record.census == filled.census }
  }

  claim are_distinct(result)
  claim every filled in result { not has_row(records, filled.tag, filled.census) }

  // A tree is never filled in while it's dead, so after a death it takes a row to bring it back.
  claim every filled in result {
    every death in records {
      if death.tag == filled.tag and death.census < filled.census and death.tree.status == :dead {
        any sprout in records {
          sprout.tag == death.tag
            and death.census < sprout.census < filled.census
            and sprout.tree.status != :dead
        }
      }
    }
  }

  // The rows that are nearest to a filled-in tree both find it alive, and within 5 m of each other.
  claim every filled in result {
    every earlier in records {
      every later in records {
        if earlier.tag == filled.tag and is_absent(records, filled.census, earlier, later) {
          are_alive_and_near(earlier, later)
        }
      }
    }
  }

  numbers = census_numbers(records)
  var filled = List<Record>()
  histories = histories_of(records)
  for tag, history in histories {
    invariant every done in filled { not _rest.has(done.tag) }
    invariant every earlier in records {
      _rest.has(earlier.tag) or covers(filled, records, numbers, earlier)
    }

    found = estimates_for(history, numbers)
    prove every each in found { each.tag == tag and is_filled_from(each, records) } by {
      is_filled_from_all(each, history, records, tag)
    }

    prove every earlier in history { covers(found, records, numbers, earlier) } by {
      covers_all(found, history, records, numbers, earlier)
    }

    prove every earlier in records {
      if earlier.tag == tag or covers(filled, records, numbers, earlier) {
        covers(filled + found, records, numbers, earlier)
      }
    } by {
      still_covers(filled, found, records, numbers, earlier)
    }

    filled.append(found)
  }

  filled
}
