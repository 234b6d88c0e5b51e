// Reads a forest's inventory: a CSV file with one row for each tree, or stem, in each census.
import ./contradictions { has_no_repeats, has_no_revivals, refuse_repeats, refuse_revivals }
import ./file_options { FileOptions }
import ./missed { trees_to_fill_in }
import ./records {
  Census, Record, are_censuses_of, are_distinct, into_censuses, stay_dead, trees_stay_dead,
}
import ./rows { BadRecord, read_stems }
import ./stems {
  BadTree, Stem, are_copies_of, are_trees_of, combine, is_flawed, record_of, stems_of,
}
import ./trunks { no_trunk_is_replaced }

fn into_records(stems: [Stem], options: FileOptions) -> List<Record> {
  proved require options.stem_column is not none
    or every stem in stems { stem.label == "" and stem.position is not none }
  claim if succeeds { has_no_repeats(stems) and has_no_revivals(stems) }
  claim if succeeds { are_distinct(result) }
  claim if succeeds and options.stem_column is not none { are_trees_of(result, stems) }
  claim if succeeds and options.stem_column is none {
    are_copies_of(result, stems) and trees_stay_dead(result)
  }

  claim if fails BadRecord { .. } { not (has_no_repeats(stems) and has_no_revivals(stems)) }
  claim if fails BadTree { line, .. } {
    options.stem_column is not none
      and any stem in stems { is_flawed(stems_of(stems, stem.tag, stem.census), line) }
  }

  // A whole tree is its own only stem, so the rule about stems keeps none from being filled in.
  claim if succeeds and options.stem_column is none { no_trunk_is_replaced(result, stems) }

  refuse_repeats(stems)
  refuse_revivals(stems)

  // With no labels, each row is a whole tree, and grouping them would only cost time and memory.
  if options.stem_column is none { stems.map(stem => record_of([stem])) } else { combine(stems) }
}

fn with_missed(take records: List<Record>, take stems: List<Stem>) -> List<Record> {
  proved require are_distinct(records)
  claim result == records + trees_to_fill_in(records, stems)
  claim if trees_stay_dead(records) { trees_stay_dead(result) }

  filled = trees_to_fill_in(records, stems)
  records + filled
}

fn read_records(text: Str, options: FileOptions) -> List<Record> {
  stems = read_stems(text, options)
  records = into_records(stems, options)
  if options.fill_missed { with_missed(records, stems) } else { records }
}

// Returns the censuses from earliest to latest.
pub fn read(text: Str, options: FileOptions = FileOptions {}) -> List<Census> {
  claim if read_stems(text, options) returns stems {
    if succeeds or options.stem_column is none {
      succeeds == (has_no_repeats(stems) and has_no_revivals(stems))
    }
  }

  claim if read_stems(text, options) returns stems {
    if into_records(stems, options) returns records {
      succeeds
        and if options.fill_missed {
          are_censuses_of(result, records + trees_to_fill_in(records, stems))
        } else {
          are_censuses_of(result, records)
        }
    }
  }

  // Without stems, a tree that one census found dead is never alive in a later one.
  claim if succeeds and options.stem_column is none {
    every later in 0..result.size {
      every earlier in 0..later { stay_dead(result[earlier], result[later]) }
    }
  }

  into_censuses(read_records(text, options))
}
