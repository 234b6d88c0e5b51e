// Trees and files for the other tests.
import random
import ./file_options { FileOptions }
import ./records { Census, Record }
import ./trees { Centimeters, Coordinate, Diameter, Point, Tree }

pub const header = "tag,census,x,y,dbh,status\n"
pub const stem_header = "tag,stem,census,x,y,dbh,status\n"
pub const by_stem = FileOptions { stem_column: "stem" }

pub fn living(x: Coordinate, y: Coordinate, diameter: Diameter = 10) -> Tree {
  Tree { position: Point { x, y }, status: :alive(diameter) }
}

pub fn dead(x: Coordinate, y: Coordinate) -> Tree {
  Tree { position: Point { x, y }, status: :dead }
}

// A tree on a small lattice, so that generated trees often share a spot, lie on a cell's border, or
// are exactly the radius apart.
pub data Planting { column: Step, row: Step, diameter: Diameter, fate: Fate }
pub type Step = Int where -6 <= it <= 6
pub type Fate = thriving | struggling | dead

pub fn Planting.tree(self, spacing: Int) -> Tree {
  x = @column * spacing
  y = @row * spacing
  if @fate is :dead { dead(x, y) } else { living(x, y, @diameter) }
}

// Trees scattered evenly over a square of `side` millimeters. A tenth of them are dead.
pub fn scattered(count: Int, side: Int, seed: u64) -> List<Tree> {
  var rng = random.new(seed)
  List.filled_by(count, _ => {
    x = rng.below(side + 1)
    y = rng.below(side + 1)
    if rng.below(10) == 0 { dead(x, y) } else { living(x, y, Centimeters(10 + rng.below(30))) }
  })
}

pub fn one_stem(line: Int, tag: Str, census: Int, tree: Tree) -> Record {
  Record { line, tag, census, tree, living_stems: Int(tree.is_alive()) }
}

// One tree's record in a census that found it alive.
pub fn measured(census: Int, diameter: Diameter) -> Record {
  one_stem(2, "a", census, living(0, 0, diameter))
}

// Tags each tree by its index, as if the trees were on the lines after a header.
pub fn census_of(forest: [Tree]) -> Census {
  records = List.filled_by(forest.size, at => one_stem(at + 2, "{at}", 1, forest[at]))
  Census { number: 1, records }
}

// A row of a file of stems. The measurements are text, so each test chooses how they're written.
pub data StemRow {
  tag: Text,
  label: Text,
  census: Int,
  x: Text,
  y: Text,
  dbh: Text,
  is_alive: Bool,
}

pub fn stem_file(rows: [StemRow]) -> Text {
  var text: Text = stem_header
  for row in rows {
    status = if row.is_alive { "alive" } else { "dead" }
    text.add("{row.tag},{row.label},{row.census},{row.x},{row.y},{row.dbh},{status}\n")
  }

  text
}
