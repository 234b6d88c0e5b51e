// What filling in has done so far, as it goes through the absences.
part of missed

// Whether `filled` has this absent tree in each of these censuses that missed it.
spec fn covers(
  filled: [Record],
  records: [Record],
  stems: [Stem],
  numbers: [Int],
  absence: Absence,
) -> Bool {
  every census in numbers {
    if is_missed(records, stems, census, absence.earlier, absence.later) {
      has_row(filled, absence.earlier.tag, census)
    }
  }
}

// Whether `filled` is of a tree that has one of these absences, and comes before its end.
spec fn comes_from(filled: Record, absences: [Absence]) -> Bool {
  any absence in absences {
    absence.earlier.tag == filled.tag and filled.census < absence.later.census
  }
}
