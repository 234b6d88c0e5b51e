// Lemmas that carry facts about one tree's records over to the whole file's.
part of missed

proof fn is_filled_from_all(filled: Record, own: [Record], records: [Record], tag: Text) {
  require is_all_of(own, records, tag), is_filled_from(filled, own)
  claim filled.tag == tag and is_filled_from(filled, records)
}

proof fn covers_all(
  filled: [Record],
  own: [Record],
  records: [Record],
  numbers: [Int],
  earlier: Record,
) {
  require is_all_of(own, records, earlier.tag), covers(filled, own, numbers, earlier)
  claim covers(filled, records, numbers, earlier)
}

proof fn still_covers(
  filled: [Record],
  found: [Record],
  records: [Record],
  numbers: [Int],
  earlier: Record,
) {
  claim if covers(filled, records, numbers, earlier) or covers(found, records, numbers, earlier) {
    covers(filled + found, records, numbers, earlier)
  }
}
