// Why going through each tree's own history finds all the absences in a file.
part of absences

spec fn is_history(records: [Record]) -> Bool {
  every a in 0..records.size {
    every b in 0..a {
      records[b].tag == records[a].tag and records[b].census < records[a].census
    }
  }
}

// Whether `own` has all of this tree's records, and no others.
spec fn is_all_of(own: [Record], records: [Record], tag: Text) -> Bool {
  (every record in own { record.tag == tag and records.has(record) }) and every record in records {
    if record.tag == tag { own.has(record) }
  }
}

// Whether `places` is the indexes of just this tree's records, in order.
spec fn are_places_of(places: [Int], records: [Record], tag: Text) -> Bool {
  is_rising(places)
    and (every at in places { 0 <= at < records.size and records[at].tag == tag })
    and every at, record in records {
      if record.tag == tag { places.has(at) }
    }
}

// A tree's absences among its own records are its absences among everyone's.
proof fn own_history_is_enough(
  found: [Absence],
  history: [Record],
  records: [Record],
  numbers: [Int],
  tag: Text,
) {
  require is_all_of(history, records, tag)
  require every absence in found { is_absence_in(absence, history) }
  require every earlier in history { lists_absences(found, history, numbers, earlier) }
  claim every absence in found {
    absence.earlier.tag == tag and is_absence_in(absence, records)
  }

  claim every earlier in records {
    if earlier.tag == tag { lists_absences(found, records, numbers, earlier) }
  }
}
