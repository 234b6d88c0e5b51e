// Why the few records that Occupants keeps say as much about its spots as the whole file does.
part of newcomers

proof fn every_spot_is_known(
  occupants: Occupants,
  absences: [Absence],
  records: [Record],
  spots: Set<Point>,
  living: [Record],
  tags: Set<Text>,
) {
  // `living` has the living trees on the absent ones' spots.
  require every absence in absences { spots.has(absence.earlier.tree.position) }
  require every other in living { records.has(other) and other.tree.status != :dead }
  require every record in records {
    if spots.has(record.tree.position) and record.tree.status != :dead { living.has(record) }
  }

  // `by_spot` has just those, each under its own census and position.
  require every record in living {
    occupants.by_spot.get((record.census, record.tree.position)) is some(here) and here.has(record)
  }

  require every key, here in occupants.by_spot {
    every other in here {
      living.has(other) and key == (other.census, other.tree.position)
    }
  }

  // `rows` has all of their rows, and none that the file lacks.
  require every other in living { tags.has(other.tag) }
  require every record in records {
    if tags.has(record.tag) { occupants.rows.has((record.tag, record.census)) }
  }

  require every row in occupants.rows { has_row(records, row.0, row.1) }
  claim every absence in absences { occupants.knows(records, absence.earlier.tree.position) }
}
