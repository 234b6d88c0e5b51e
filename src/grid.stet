// Finds each tree's neighbors without looking at every pair.
import ./trees { Point, Radius, Tree }

data Cell { column: Int, row: Int }

// A cell is as wide as the radius, so a tree's neighbors are in its own cell or the eight around
// it.
fn cell_of(point: Point, radius: Radius) -> Cell {
  Cell { column: point.x.floor_div(radius), row: point.y.floor_div(radius) }
}

// One census's trees. Only cells with a living tree are stored, so empty ground costs nothing.
pub type Grid {
  pub readonly trees: List<Tree>,
  pub readonly radius: Radius,
  cells: Map<Cell, List<Int>>,
}

pub fn Grid.new(take trees: List<Tree>, radius: Radius) -> Grid {
  var cells = Map<Cell, List<Int>>()
  for index, tree in trees {
    if tree.is_alive() {
      cells.get_or_insert(cell_of(tree.position, radius), []).push(index)
    }
  }

  Grid { trees, radius, cells }
}

fn is_in_reach(from: Point, to: Point, radius: Radius) -> Bool {
  dx = to.x - from.x
  dy = to.y - from.y
  dx.abs() <= radius and dy.abs() <= radius and dx * dx + dy * dy <= radius * radius
}

// Returns the indexes of a tree's neighbors in rising order. The old module adds them in that
// order, and a sum of floats in any other could differ in its last digit.
pub fn Grid.neighbors(self, focal: Int) -> List<Int> {
  require 0 <= focal < @trees.size

  var found = List<Int>()
  if not @trees[focal].is_alive() { return found }

  center = @trees[focal].position
  home = cell_of(center, @radius)
  for column in home.column - 1..home.column + 2 {
    for row in home.row - 1..home.row + 2 {
      members = @cells.get(Cell { column, row }) else continue
      for other in members {
        if other != focal and is_in_reach(center, @trees[other].position, @radius) {
          found.push(other)
        }
      }
    }
  }

  found.sort()
  found
}
