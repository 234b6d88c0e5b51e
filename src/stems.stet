// Combines the stems that share a tag in one census into one tree.
part proofs/stems

import ./records { Record }
import ./trees { Centimeters, Diameter, Point, Status, Tree, is_in_reach }

// How far a living stem may be from where its tree stands, in millimeters.
const max_spread = 5000

// One row of an inventory. A row that's a whole tree is that tree's only stem, with a blank label.
pub data Stem { line: Int, tag: Text, label: Text, census: Int, position: Point?, status: Status }

pub fn Stem.is_alive(self) -> Bool {
  claim result == (@status != :dead)

  @status is :alive(_)
}

// In thousandths of a centimeter. A dead stem counts for nothing.
fn Stem.thickness(self) -> Int {
  if @status is :alive(diameter) { diameter.units } else { 0 }
}

// The sum of the living stems' squared diameters.
spec fn squares_of(stems: [Stem]) -> Int {
  stems.sum(stem => if stem.status is :alive(dbh) { dbh.units * dbh.units } else { 0 })
}

// Whether `root` is less than a half from the square root of `square`.
spec fn is_nearest_root(root: Int, square: Int) -> Bool {
  (2 * root - 1) * (2 * root - 1) < 4 * square < (2 * root + 1) * (2 * root + 1)
}

// Whether the diameter would round to more than 10,000 cm.
spec fn is_too_thick(stems: [Stem]) -> Bool { 4 * squares_of(stems) > 20_000_001 * 20_000_001 }

spec fn is_status_of(status: Status, stems: [Stem]) -> Bool {
  match status {
    :alive(diameter) => is_nearest_root(diameter.units, squares_of(stems))
    :dead => every stem in stems { stem.status == :dead }
  }
}

// A living tree has its living stems' basal area. Returns none if that makes it too thick.
fn status_of(stems: [Stem]) -> Status? {
  claim (result is none) == is_too_thick(stems)
  claim if result is some(status) { is_status_of(status, stems) }

  // Whole numbers add up to the same in any order, which floats wouldn't.
  var squares = 0
  for stem in stems {
    squares = try squares.checked_add(stem.thickness() * stem.thickness())
  }

  if squares == 0 { return :dead }
  root = squares.isqrt()
  nearest = if squares - root * root > root { root + 1 } else { root }
  :alive(try Diameter.of(Centimeters.units(nearest)))
}

// Whether a tree would sooner stand at `stem`, which is at `here`, than at `other`, at `there`.
spec fn is_preferred(stem: Stem, here: Point, other: Stem, there: Point) -> Bool {
  comes_first = here.x < there.x or (here.x == there.x and here.y <= there.y)
  match (stem.status, other.status) {
    (:alive(own), :alive(others)) => own > others or (own == others and comes_first)
    (:alive(_), :dead) => true
    (:dead, :alive(_)) => false
    (:dead, :dead) => comes_first
  }
}

spec fn stands_at(here: Point, stems: [Stem]) -> Bool {
  any stem in stems {
    stem.position == here and every other in stems {
      if other.position is some(there) { is_preferred(stem, here, other, there) }
    }
  }
}

// A stem that has a position, and so could give its tree one.
data Site { line: Int, thickness: Int, position: Point }

// Returns none if no stem has a position.
fn site_of(stems: [Stem]) -> Site? {
  claim (result is none) == every stem in stems { stem.position is none }
  claim if result is some(site) { stands_at(site.position, stems) }

  sites = stems.filter_map(stem => Site {
    line: stem.line,
    thickness: stem.thickness(),
    position: try stem.position,
  })

  sites.min_by(site => (-site.thickness, site.position.x, site.position.y))
}

// Whether this stem is alive, and more than 5 m from `here`.
spec fn Stem.strays_from(self, here: Point) -> Bool {
  there = @position else return false
  (dx, dy) = (there.x - here.x, there.y - here.y)
  @status != :dead and dx * dx + dy * dy > 5000 * 5000
}

pub data BadTree { line: Int, flaw: Flaw }
pub type Flaw = too_thick | no_position | stray_stem(site_line: Int)

pub fn BadTree.message(self) -> Text {
  reason = match @flaw {
    :too_thick => "this tree's living stems combine to a dbh above 10000"
    :no_position => "none of this tree's stems has a position in this census"
    :stray_stem(line) =>
      "this living stem is more than 5 m from where its tree stands, on line {line}"
  }

  "line {@line}: {reason}"
}

spec fn is_tree_of(tree: Tree, stems: [Stem]) -> Bool {
  is_status_of(tree.status, stems)
    and stands_at(tree.position, stems)
    and every stem in stems { not stem.strays_from(tree.position) }
}

// Whether these stems can't be one tree, and `line` is the one to blame.
pub spec fn is_flawed(stems: [Stem], line: Int) -> Bool {
  is_unplaced = every stem in stems { stem.position is none }
  (stems.first() is some(first) and first.line == line and (is_too_thick(stems) or is_unplaced))
    or any here: Point {
      stands_at(here, stems) and any stem in stems { stem.line == line and stem.strays_from(here) }
    }
}

// The stems are in the order of the file.
fn tree_of(stems: [Stem]) -> Tree {
  require stems.size > 0
  claim if succeeds { is_tree_of(result, stems) }
  claim if fails BadTree { line, .. } { is_flawed(stems, line) }

  // A tree of one stem is that stem, just as it was measured.
  claim if stems.size == 1 and stems[0].position is some(position) {
    succeeds and result == Tree { position, status: stems[0].status }
  }

  status = status_of(stems) else fail BadTree { line: stems[0].line, flaw: :too_thick }
  site = site_of(stems) else fail BadTree { line: stems[0].line, flaw: :no_position }
  for stem in stems {
    position = stem.position else continue
    if stem.is_alive() and not is_in_reach(site.position, position, max_spread) {
      fail BadTree { line: stem.line, flaw: :stray_stem(site.line) }
    }
  }

  Tree { position: site.position, status }
}

// The order of the rows never changes a tree's diameter or position.
pub proof fn order_is_ignored(stems: [Stem], shuffled: [Stem], tree: Tree, other: Tree) {
  require is_permutation(stems, shuffled), is_tree_of(tree, stems), is_tree_of(other, shuffled)
  claim tree == other
}

spec fn is_record_of(record: Record, own: [Stem]) -> Bool {
  own.first() is some(first)
    and (record.line, record.tag, record.census) == (first.line, first.tag, first.census)
    and is_tree_of(record.tree, own)
    and record.living_stems == own.count(stem => stem.status != :dead)
    and not record.is_filled
}

// Whether this is a tree of just that one row.
spec fn is_copy_of(record: Record, stem: Stem) -> Bool {
  (record.line, record.tag, record.census) == (stem.line, stem.tag, stem.census)
    and stem.position == record.tree.position
    and stem.status == record.tree.status
    and not record.is_filled
}

pub fn record_of(stems: [Stem]) -> Record {
  require stems.size > 0
  claim if succeeds { is_record_of(result, stems) }
  claim if fails BadTree { line, .. } { is_flawed(stems, line) }
  claim if stems.size == 1 and stems[0].position is not none {
    succeeds and is_copy_of(result, stems[0])
  }

  Stem { line, tag, census, .. } = stems[0]
  Record {
    line,
    tag,
    census,
    tree: tree_of(stems),
    living_stems: stems.count(stem => stem.is_alive()),
  }
}

pub spec fn stems_of(stems: [Stem], tag: Text, census: Int) -> [Stem] {
  stems.filter(stem => (stem.tag, stem.census) == (tag, census))
}

spec fn first_row(stems: [Stem], record: Record) -> Int {
  stems.find_where(stem => stem.tag == record.tag and stem.census == record.census) else stems.size
}

// Whether the trees are in the order of their first rows, so that none is there twice.
spec fn are_in_order(records: [Record], stems: [Stem]) -> Bool {
  every a in 0..records.size {
    every b in 0..a { first_row(stems, records[b]) < first_row(stems, records[a]) }
  }
}

// Each tag in each census is one tree, which is made of all its stems and no others.
pub spec fn are_trees_of(records: [Record], stems: [Stem]) -> Bool {
  (every record in records {
    is_record_of(record, stems_of(stems, record.tag, record.census))
  })
    and (every stem in stems {
      any record in records { record.tag == stem.tag and record.census == stem.census }
    })
    and are_in_order(records, stems)
}

pub spec fn are_copies_of(records: [Record], stems: [Stem]) -> Bool {
  records.size == stems.size and every at, stem in stems { is_copy_of(records[at], stem) }
}

// Whether each row has a position, and is the only one with its tag in its census.
spec fn are_whole_trees(stems: [Stem]) -> Bool {
  (every stem in stems { stem.position is not none }) and every a in 0..stems.size {
    every b in 0..a {
      stems[b].tag != stems[a].tag or stems[b].census != stems[a].census
    }
  }
}

// Returns one record for each tag in each census, in the order of their first rows.
pub fn combine(stems: [Stem]) -> List<Record> {
  claim if succeeds { are_trees_of(result, stems) }
  claim if fails BadTree { line, .. } {
    any stem in stems { is_flawed(stems_of(stems, stem.tag, stem.census), line) }
  }

  // Rows that could be read without their labels give the same trees, in the same order.
  claim if are_whole_trees(stems) { succeeds and are_copies_of(result, stems) }

  var waiting = stems.group_by(stem => (stem.tag, stem.census)), records = List<Record>()
  for at, stem in stems {
    invariant every key, own in waiting { own == stems_of(stems, key.0, key.1) and own.size > 0 }
    invariant every record in records {
      is_record_of(record, stems_of(stems, record.tag, record.census))
    }

    invariant every record in records { first_row(stems, record) < at }
    invariant every done in stems[..at] { not waiting.has((done.tag, done.census)) }
    invariant every other in stems {
      waiting.has((other.tag, other.census))
        or any record in records { record.tag == other.tag and record.census == other.census }
    }

    invariant are_in_order(records, stems)
    invariant if are_whole_trees(stems) { are_copies_of(records, stems[..at]) }

    // A tree takes the place of its first row.
    own = waiting.swap_remove((stem.tag, stem.census)) else continue
    proof if are_whole_trees(stems) { is_alone(stems, at) }
    records.push(record_of(own))
  }

  records
}
