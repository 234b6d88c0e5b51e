// Guesses whether an absent tree is in a census after all, under another tag.
part proofs/newcomers

import ./absences { Absence }
import ./records { Record, has_row }
import ./trees { Point }

// Whether a tree with no row in the earlier record's census is alive on its spot in this one.
pub spec fn has_newcomer(records: [Record], census: Int, earlier: Record) -> Bool {
  any other in records {
    other.census == census
      and other.tree.position == earlier.tree.position
      and other.tree.status != :dead
      and not has_row(records, other.tag, earlier.census)
  }
}

// The living trees on the spots where absent ones would go.
pub type Occupants {
  by_spot: Map<(Int, Point), List<Record>>,  // by census and position
  rows: Set<(Text, Int)>,                    // the tag and census of all their records, on any spot
}

spec fn Occupants.knows(self, records: [Record], spot: Point) -> Bool {
  (every record in records {
    if record.tree.position == spot and record.tree.status != :dead {
      @by_spot.get((record.census, spot)) is some(here) and here.has(record)
    }
  })
    and (every key, here in @by_spot {
      every other in here {
        records.has(other)
          and other.tree.status != :dead
          and key == (other.census, other.tree.position)
          and every record in records {
            if record.tag == other.tag { @rows.has((record.tag, record.census)) }
          }
      }
    })
    and every row in @rows { has_row(records, row.0, row.1) }
}

pub fn occupants_of(absences: [Absence], records: [Record]) -> Occupants {
  claim every absence in absences { result.knows(records, absence.earlier.tree.position) }

  spots = Set.of(absences.map(absence => absence.earlier.tree.position))
  living = records.filter(record => record.tree.is_alive() and spots.has(record.tree.position))
  tags = Set.of(living.map(record => record.tag))
  own = records.filter(record => tags.has(record.tag))
  rows = Set.of(own.map(record => (record.tag, record.census)))
  by_spot = living.group_by(record => (record.census, record.tree.position))
  occupants = Occupants { by_spot, rows }
  proof every_spot_is_known(occupants, absences, records, spots, living, tags)
  occupants
}

// Whether a newcomer is alive in this census on the earlier record's very spot. It's most likely
// the same tree, under a mistyped tag.
pub fn Occupants.has_newcomer(self, census: Int, earlier: Record) -> Bool {
  claim every records: [Record] {
    if @knows(records, earlier.tree.position) { result == has_newcomer(records, census, earlier) }
  }

  here = @by_spot.get((census, earlier.tree.position)) else return false
  here.any(other => not @rows.has((other.tag, earlier.census)))
}
