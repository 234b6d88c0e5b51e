// Finds each tree's neighbors without looking at every pair.
part proofs/grid

import ./trees { Coordinate, Point, Radius, Tree, is_in_reach }

// The old module's rule for whether `other` is a neighbor of `focal`.
pub spec fn competes(trees: [Tree], radius: Int, focal: Int, other: Int) -> Bool {
  if not (0 <= focal < trees.size and 0 <= other < trees.size) { return false }
  dx = trees[other].position.x - trees[focal].position.x
  dy = trees[other].position.y - trees[focal].position.y
  other != focal
    and trees[focal].is_alive()
    and trees[other].is_alive()
    and dx * dx + dy * dy <= radius * radius
}

// The old module's loop over all pairs: the neighbors of `focal`, in the order that it adds them.
pub spec fn old_neighbors(trees: [Tree], radius: Int, focal: Int) -> [Int] {
  claim every other in result { competes(trees, radius, focal, other) }
  claim every other in 0..trees.size {
    if competes(trees, radius, focal, other) { result.has(other) }
  }

  claim every a in 0..result.size {
    every b in 0..a { result[b] < result[a] }
  }

  range_list(0, trees.size).filter(other => competes(trees, radius, focal, other))
}

data Cell { column: Int, row: Int }

// A cell is as wide as the radius, so a tree's neighbors are in its own cell or the eight around
// it.
fn cell_of(point: Point, radius: Radius) -> Cell {
  Cell { column: point.x.floor_div(radius), row: point.y.floor_div(radius) }
}

// One census's trees. Only cells with a living tree are stored, so empty ground costs nothing.
pub type Grid {
  pub readonly trees: List<Tree>,
  pub readonly radius: Radius,
  cells: Map<Cell, List<Int>>,
}
  claim is_filed(@cells, @trees, @radius, @trees.size)

pub fn Grid.new(take trees: List<Tree>, radius: Radius) -> Grid {
  claim result.trees == old trees and result.radius == radius

  var cells = Map<Cell, List<Int>>()
  for index, tree in trees {
    invariant is_filed(cells, trees, radius, index)

    if tree.is_alive() {
      cells.get_or_insert(cell_of(tree.position, radius), []).push(index)
    }
  }

  Grid { trees, radius, cells }
}

// Returns the indexes of a tree's neighbors in rising order. The old module adds them in that
// order, and a sum of floats in any other could differ in its last digit.
pub fn Grid.neighbors(self, focal: Int) -> List<Int> {
  require 0 <= focal < @trees.size
  claim result == old_neighbors(@trees, @radius, focal)
  claim every other in result { competes(@trees, @radius, focal, other) }
  claim every other in 0..@trees.size {
    if competes(@trees, @radius, focal, other) { result.has(other) }
  }

  claim every at in 1..result.size { result[at - 1] < result[at] }

  // Whatever the rule says, no tree competes with itself or with a dead one.
  claim not result.has(focal)
  claim every other in result { 0 <= other < @trees.size and @trees[other].status != :dead }

  var found = List<Int>()
  if not @trees[focal].is_alive() { return found }

  center = @trees[focal].position
  home = cell_of(center, @radius)
  prove every other in 0..@trees.size {
    if competes(@trees, @radius, focal, other) {
      are_adjacent(home, cell_of(@trees[other].position, @radius))
    }
  } by {
    reach_is_one_cell(center, @trees[other].position, @radius)
  }

  for column in home.column - 1..home.column + 2 {
    for row in home.row - 1..home.row + 2 {
      invariant @has_found(found, focal, column, row)

      found.append(@neighbors_in(Cell { column, row }, focal))
    }
  }

  found.sort()
  proof same_as_old_loop(found, @trees, @radius, focal)
  found
}

fn Grid.neighbors_in(self, cell: Cell, focal: Int) -> List<Int> {
  require 0 <= focal < @trees.size and @trees[focal].is_alive()
  claim every other in result {
    competes(@trees, @radius, focal, other) and cell_of(@trees[other].position, @radius) == cell
  }

  claim every other in 0..@trees.size {
    if competes(@trees, @radius, focal, other)
        and cell_of(@trees[other].position, @radius) == cell {
      result.has(other)
    }
  }

  claim has_no_repeats(result)

  center = @trees[focal].position
  members = @cells.get(cell) else return []

  members.filter(other => other != focal and is_in_reach(center, @trees[other].position, @radius))
}
