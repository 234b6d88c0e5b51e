// Reads a forest's inventory: a CSV file with one row for each tree, or stem, in each census.
import ./contradictions { has_no_repeats, has_no_revivals, refuse_repeats, refuse_revivals }
import ./missed
import ./records {
  Census, Record, are_censuses_of, are_distinct, into_censuses, stay_dead, trees_stay_dead,
}
import ./rows { BadRecord, read_stems }
import ./stems {
  BadTree, Stem, are_copies_of, are_trees_of, combine, is_flawed, record_of, stems_of,
}

fn into_records(stems: [Stem], has_labels: Bool) -> List<Record> {
  proved require has_labels
    or every stem in stems { stem.label is none and stem.position is not none }
  claim if succeeds { has_no_repeats(stems) and has_no_revivals(stems) }
  claim if succeeds { are_distinct(result) }
  claim if succeeds and has_labels { are_trees_of(result, stems) }
  claim if succeeds and not has_labels { are_copies_of(result, stems) and trees_stay_dead(result) }
  claim if fails BadRecord { .. } { not (has_no_repeats(stems) and has_no_revivals(stems)) }
  claim if fails BadTree { line, .. } {
    has_labels and any stem in stems { is_flawed(stems_of(stems, stem.tag, stem.census), line) }
  }

  refuse_repeats(stems)
  refuse_revivals(stems)

  // With no labels, each row is a whole tree, and grouping them would only cost time and memory.
  if has_labels { combine(stems) } else { stems.map(stem => record_of([stem])) }
}

fn with_missed(take records: List<Record>, stems: [Stem]) -> List<Record> {
  proved require are_distinct(records)
  claim result == records + missed.estimates(records, stems)
  claim if trees_stay_dead(records) { trees_stay_dead(result) }

  filled = missed.estimates(records, stems)
  records + filled
}

fn read_records(text: Str, stem_column: Text?, fills_missed: Bool) -> List<Record> {
  var stems = read_stems(text, stem_column)
  records = into_records(stems, stem_column is not none)

  // Rows with no labels say no more than their records, and filling in needs their memory.
  if stem_column is none { stems = [] }
  if fills_missed { with_missed(records, stems) } else { records }
}

// Returns the censuses from earliest to latest. With no `stem_column`, each row is a whole tree.
// With `fills_missed`, the trees that a census missed come after its own.
pub fn read(text: Str, stem_column: Text? = none, fills_missed: Bool = false) -> List<Census> {
  claim if read_stems(text, stem_column) returns stems {
    if succeeds or stem_column is none {
      succeeds == (has_no_repeats(stems) and has_no_revivals(stems))
    }
  }

  claim if read_stems(text, stem_column) returns stems {
    if into_records(stems, stem_column is not none) returns records {
      succeeds
        and if fills_missed {
          labeled = if stem_column is none { stems[..0] } else { stems }
          are_censuses_of(result, records + missed.estimates(records, labeled))
        } else {
          are_censuses_of(result, records)
        }
    }
  }

  // Without stems, a tree that one census found dead is never alive in a later one.
  claim if succeeds and stem_column is none {
    every later in 0..result.size {
      every earlier in 0..later { stay_dead(result[earlier], result[later]) }
    }
  }

  into_censuses(read_records(text, stem_column, fills_missed))
}
