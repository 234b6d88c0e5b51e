// Guesses whether the records on each side of an absence are of the same trunk.
part proofs/trunks

import ./absences { Absence }
import ./records { Record }
import ./stems { Stem }
import ./trees { is_in_reach }

// How far apart a missed tree's two positions may be, in millimeters.
const max_shift = 5000

pub spec fn are_alive_and_near(earlier: Record, later: Record) -> Bool {
  (from, to) = (earlier.tree.position, later.tree.position)
  earlier.tree.status != :dead
    and later.tree.status != :dead
    and (to.x - from.x) * (to.x - from.x) + (to.y - from.y) * (to.y - from.y) <= 5000 * 5000
}

spec fn is_found_dead(stems: [Stem], stem: Stem, census: Int) -> Bool {
  any row in stems {
    row.tag == stem.tag and row.label == stem.label and row.census == census and row.status == :dead
  }
}

spec fn is_alive_in(stem: Stem, record: Record) -> Bool {
  stem.tag == record.tag and stem.census == record.census and stem.status != :dead
}

// Whether the earlier record has living stems, and each has a row as dead in the later one.
pub spec fn loses_every_stem(stems: [Stem], earlier: Record, later: Record) -> Bool {
  (any stem in stems { is_alive_in(stem, earlier) }) and every stem in stems {
    if is_alive_in(stem, earlier) { is_found_dead(stems, stem, later.census) }
  }
}

// Whether no tree that's alive in a census has lost every stem that it had in another.
pub spec fn no_trunk_is_replaced(records: [Record], stems: [Stem]) -> Bool {
  every earlier in records {
    every later in records {
      if earlier.tag == later.tag and later.tree.status != :dead {
        not loses_every_stem(stems, earlier, later)
      }
    }
  }
}

// The stems of each tag in each census.
pub type StemsByTree = Map<(Text, Int), List<Stem>>

// Whether this tree is alive, but has a dead stem in the same census.
spec fn outlives_a_stem(stems: [Stem], record: Record) -> Bool {
  record.tree.status != :dead and any row in stems {
    row.tag == record.tag and row.census == record.census and row.status == :dead
  }
}

// Whether `by_tree` has only real stems, and all of this tree's if it outlives one of them.
spec fn has_stems_of(by_tree: StemsByTree, stems: [Stem], later: Record) -> Bool {
  (every stem in stems {
    if stem.tag == later.tag and outlives_a_stem(stems, later) {
      by_tree.get((stem.tag, stem.census)) is some(own) and own.has(stem)
    }
  })
    and every key, own in by_tree {
      every stem in own { stems.has(stem) and key == (stem.tag, stem.census) }
    }
}

// Keeps the stems of the few trees that are found again alive but with a dead stem, since no other
// can have been replaced by a shoot. It takes the list, so that the rest are freed here.
pub fn stems_by_tree(absences: [Absence], take stems: List<Stem>) -> StemsByTree {
  claim every absence in absences { has_stems_of(result, stems, absence.later) }

  survivors = absences.filter(absence => absence.later.tree.is_alive())
  found_again = Set.of(survivors.map(absence => (absence.later.tag, absence.later.census)))
  dead = stems.filter(stem => not stem.is_alive() and found_again.has((stem.tag, stem.census)))
  tags = Set.of(dead.map(stem => stem.tag))
  kept = stems.filter(stem => tags.has(stem.tag))
  by_tree = kept.group_by(stem => (stem.tag, stem.census))
  proof no_survivor_is_left_out(by_tree, absences, stems, found_again, tags, kept)
  by_tree
}

fn have_all_died(before: [Stem], after: [Stem]) -> Bool {
  claim result
    == ((any stem in before { stem.status != :dead }) and every stem in before {
      stem.status == :dead or any row in after { row.label == stem.label and row.status == :dead }
    })

  dead_labels = Set.of(after.filter(stem => not stem.is_alive()).map(stem => stem.label))
  before.any(stem => stem.is_alive())
    and before.all(stem => not stem.is_alive() or dead_labels.has(stem.label))
}

fn is_replaced(earlier: Record, later: Record, stems: StemsByTree) -> Bool {
  claim every rows: [Stem] {
    if earlier.tag == later.tag
        and later.tree.status != :dead
        and has_stems_of(stems, rows, later) {
      result == loses_every_stem(rows, earlier, later)
    }
  }

  before = stems.get((earlier.tag, earlier.census)) else return false
  after = stems.get((later.tag, later.census)) else return false
  have_all_died(before, after)
}

// Whether both records could be of one living trunk. A tag may be reused somewhere else, and a tree
// may resprout after all its stems have died.
pub fn are_one_trunk(earlier: Record, later: Record, stems: StemsByTree) -> Bool {
  earlier.tree.is_alive()
    and later.tree.is_alive()
    and is_in_reach(earlier.tree.position, later.tree.position, max_shift)
    and not is_replaced(earlier, later, stems)
}
