// Combines the stems that share a tag in one census into one tree.
import ./trees { Centimeters, Diameter, Point, Status }

// One row of an inventory. If the file has a row for each tree, its stems have no labels.
pub data Stem { line: Int, tag: Text, label: Text?, census: Int, position: Point?, status: Status }

pub fn Stem.is_alive(self) -> Bool {
  claim result == (@status != :dead)

  @status is :alive(_)
}

// In thousandths of a centimeter. A dead stem counts for nothing.
fn Stem.thickness(self) -> Int {
  if @status is :alive(diameter) { diameter.units } else { 0 }
}

// The sum of the living stems' squared diameters.
spec fn squares_of(stems: [Stem]) -> Int {
  stems.sum(stem => if stem.status is :alive(dbh) { dbh.units * dbh.units } else { 0 })
}

// Whether `root` is less than a half from the square root of `square`.
spec fn is_nearest_root(root: Int, square: Int) -> Bool {
  (2 * root - 1) * (2 * root - 1) < 4 * square < (2 * root + 1) * (2 * root + 1)
}

// Whether the diameter would round to more than 10,000 cm.
spec fn is_too_thick(stems: [Stem]) -> Bool { 4 * squares_of(stems) > 20_000_001 * 20_000_001 }

spec fn is_status_of(status: Status, stems: [Stem]) -> Bool {
  match status {
    :alive(diameter) => is_nearest_root(diameter.units, squares_of(stems))
    :dead => every stem in stems { stem.status == :dead }
  }
}

// A living tree has its living stems' basal area. Returns none if that makes it too thick.
fn status_of(stems: [Stem]) -> Status? {
  claim (result is none) == is_too_thick(stems)
  claim if result is some(status) { is_status_of(status, stems) }

  // Whole numbers add up to the same in any order, which floats wouldn't.
  var squares = 0
  for stem in stems {
    squares = try squares.checked_add(stem.thickness() * stem.thickness())
  }

  if squares == 0 { return :dead }
  root = squares.isqrt()
  nearest = if squares - root * root > root { root + 1 } else { root }
  :alive(try Diameter.of(Centimeters.units(nearest)))
}
