// Reads a forest's inventory: a CSV file with one row for each tree, or stem, in each census.
import ./missed
import ./records {
  Census, Record, are_censuses_of, are_distinct, into_censuses, stay_dead, trees_stay_dead,
}
import ./rows { BadRecord, read_stems }
import ./stems { BadTree, Stem, is_flawed, is_tree_of, tree_of }

// Two rows for one stem would count it twice.
fn refuse_repeats(stems: [Stem]) {
  claim succeeds == has_no_repeats(stems)

  var seen = Map<(Text, Text?, Int), Int>()
  for at, stem in stems {
    invariant every key, index in seen {
      0 <= index < at and key == (stems[index].tag, stems[index].label, stems[index].census)
    }

    if seen.get((stem.tag, stem.label, stem.census)) is some(earlier) {
      fail BadRecord { line: stem.line, problem: :repeated_tag(stems[earlier].line) }
    }

    seen[(stem.tag, stem.label, stem.census)] = at
  }
}

// A stem that comes back to life would compete after its death.
fn refuse_revivals(stems: [Stem]) {
  claim succeeds == has_no_revivals(stems)

  var first_deaths = Map<(Text, Text?), Int>()
  for at, stem in stems {
    invariant every key, index in first_deaths {
      0 <= index < at
        and key == (stems[index].tag, stems[index].label)
        and not stems[index].is_alive()
    }

    invariant every done in stems[..at] {
      if not done.is_alive() {
        first_deaths.get((done.tag, done.label)) is some(first)
          and stems[first].census <= done.census
      }
    }

    if stem.is_alive() { continue }
    if first_deaths.get((stem.tag, stem.label)) is some(death)
        and stems[death].census <= stem.census {
      continue
    }

    first_deaths[(stem.tag, stem.label)] = at
  }

  for stem in stems {
    death = first_deaths.get((stem.tag, stem.label)) else continue
    if stem.is_alive() and stems[death].census < stem.census {
      fail BadRecord { line: stem.line, problem: :already_dead(stems[death].line) }
    }
  }
}

spec fn has_no_repeats(stems: [Stem]) -> Bool {
  every a in 0..stems.size {
    every b in 0..a {
      stems[a].tag != stems[b].tag
        or stems[a].label != stems[b].label
        or stems[a].census != stems[b].census
    }
  }
}

spec fn has_no_revivals(stems: [Stem]) -> Bool {
  every earlier in stems {
    every later in stems {
      if earlier.tag == later.tag
          and earlier.label == later.label
          and earlier.census < later.census
          and earlier.status == :dead {
        later.status == :dead
      }
    }
  }
}

spec fn stems_of(stems: [Stem], tag: Text, census: Int) -> [Stem] {
  stems.filter(stem => (stem.tag, stem.census) == (tag, census))
}

spec fn is_record_of(record: Record, own: [Stem]) -> Bool {
  own.first() is some(first)
    and (record.line, record.tag, record.census) == (first.line, first.tag, first.census)
    and is_tree_of(record.tree, own)
    and record.living_stems == own.count(stem => stem.status != :dead)
    and not record.is_filled
}

// Each tag in each census is one tree, which is made of all its stems and no others.
spec fn are_trees_of(records: [Record], stems: [Stem]) -> Bool {
  (every record in records {
    is_record_of(record, stems_of(stems, record.tag, record.census))
  })
    and (every stem in stems {
      any record in records { record.tag == stem.tag and record.census == stem.census }
    })
    and are_in_order(records, stems)
}

spec fn first_row(stems: [Stem], record: Record) -> Int {
  stems.find_where(stem => stem.tag == record.tag and stem.census == record.census) else stems.size
}

// Whether the trees are in the order of their first rows, so that none is there twice.
spec fn are_in_order(records: [Record], stems: [Stem]) -> Bool {
  every a in 0..records.size {
    every b in 0..a { first_row(stems, records[b]) < first_row(stems, records[a]) }
  }
}

proof fn is_alone(stems: [Stem], at: Int) {
  require are_whole_trees(stems), 0 <= at < stems.size
  claim stems_of(stems, stems[at].tag, stems[at].census) == [stems[at]]
}

// Whether this is a tree of just that one row.
spec fn is_copy_of(record: Record, stem: Stem) -> Bool {
  (record.line, record.tag, record.census) == (stem.line, stem.tag, stem.census)
    and stem.position == record.tree.position
    and stem.status == record.tree.status
    and not record.is_filled
}

spec fn are_copies_of(records: [Record], stems: [Stem]) -> Bool {
  records.size == stems.size and every at, stem in stems { is_copy_of(records[at], stem) }
}

// Whether each row has a position, and is the only one with its tag in its census.
spec fn are_whole_trees(stems: [Stem]) -> Bool {
  (every stem in stems { stem.position is not none }) and every a in 0..stems.size {
    every b in 0..a {
      stems[b].tag != stems[a].tag or stems[b].census != stems[a].census
    }
  }
}

fn record_of(stems: [Stem]) -> Record {
  require stems.size > 0
  claim if succeeds { is_record_of(result, stems) }
  claim if fails BadTree { line, .. } { is_flawed(stems, line) }
  claim if stems.size == 1 and stems[0].position is not none {
    succeeds and is_copy_of(result, stems[0])
  }

  Stem { line, tag, census, .. } = stems[0]
  Record {
    line,
    tag,
    census,
    tree: tree_of(stems),
    living_stems: stems.count(stem => stem.is_alive()),
  }
}

fn combine(stems: [Stem]) -> List<Record> {
  claim if succeeds { are_trees_of(result, stems) }
  claim if fails BadTree { line, .. } {
    any stem in stems { is_flawed(stems_of(stems, stem.tag, stem.census), line) }
  }

  // Rows that could be read without their labels give the same trees, in the same order.
  claim if are_whole_trees(stems) { succeeds and are_copies_of(result, stems) }

  var waiting = stems.group_by(stem => (stem.tag, stem.census)), records = List<Record>()
  for at, stem in stems {
    invariant every key, own in waiting { own == stems_of(stems, key.0, key.1) and own.size > 0 }
    invariant every record in records {
      is_record_of(record, stems_of(stems, record.tag, record.census))
    }

    invariant every record in records { first_row(stems, record) < at }
    invariant every done in stems[..at] { not waiting.has((done.tag, done.census)) }
    invariant every other in stems {
      waiting.has((other.tag, other.census))
        or any record in records { record.tag == other.tag and record.census == other.census }
    }

    invariant are_in_order(records, stems)
    invariant if are_whole_trees(stems) { are_copies_of(records, stems[..at]) }

    // A tree takes the place of its first row.
    own = waiting.swap_remove((stem.tag, stem.census)) else continue
    proof if are_whole_trees(stems) { is_alone(stems, at) }
    records.push(record_of(own))
  }

  records
}

fn into_records(stems: [Stem], has_labels: Bool) -> List<Record> {
  proved require has_labels
    or every stem in stems { stem.label is none and stem.position is not none }
  claim if succeeds { has_no_repeats(stems) and has_no_revivals(stems) }
  claim if succeeds { are_distinct(result) }
  claim if succeeds and has_labels { are_trees_of(result, stems) }
  claim if succeeds and not has_labels { are_copies_of(result, stems) and trees_stay_dead(result) }
  claim if fails BadRecord { .. } { not (has_no_repeats(stems) and has_no_revivals(stems)) }
  claim if fails BadTree { line, .. } {
    has_labels and any stem in stems { is_flawed(stems_of(stems, stem.tag, stem.census), line) }
  }

  refuse_repeats(stems)
  refuse_revivals(stems)

  // With no labels, each row is a whole tree, and grouping them would only cost time and memory.
  if has_labels { combine(stems) } else { stems.map(stem => record_of([stem])) }
}

fn with_missed(take records: List<Record>, stems: [Stem]) -> List<Record> {
  proved require are_distinct(records)
  claim result == records + missed.estimates(records, stems)
  claim if trees_stay_dead(records) { trees_stay_dead(result) }

  filled = missed.estimates(records, stems)
  records + filled
}

fn read_records(text: Str, stem_column: Text?, fills_missed: Bool) -> List<Record> {
  var stems = read_stems(text, stem_column)
  records = into_records(stems, stem_column is not none)

  // Rows with no labels say no more than their records, and filling in needs their memory.
  if stem_column is none { stems = [] }
  if fills_missed { with_missed(records, stems) } else { records }
}

// Returns the censuses from earliest to latest. With no `stem_column`, each row is a whole tree.
// With `fills_missed`, the trees that a census missed come after its own.
pub fn read(text: Str, stem_column: Text? = none, fills_missed: Bool = false) -> List<Census> {
  claim if read_stems(text, stem_column) returns stems {
    if succeeds or stem_column is none {
      succeeds == (has_no_repeats(stems) and has_no_revivals(stems))
    }
  }

  claim if read_stems(text, stem_column) returns stems {
    if into_records(stems, stem_column is not none) returns records {
      succeeds
        and if fills_missed {
          labeled = if stem_column is none { stems[..0] } else { stems }
          are_censuses_of(result, records + missed.estimates(records, labeled))
        } else {
          are_censuses_of(result, records)
        }
    }
  }

  // Without stems, a tree that one census found dead is never alive in a later one.
  claim if succeeds and stem_column is none {
    every later in 0..result.size {
      every earlier in 0..later { stay_dead(result[earlier], result[later]) }
    }
  }

  into_censuses(read_records(text, stem_column, fills_missed))
}
