// Why the nine cells around a tree hold all of its neighbors.
part of grid

// Each living tree among the first `count` is in its own cell, once, and the cells hold nothing
// else.
spec fn is_filed(cells: Map<Cell, List<Int>>, trees: [Tree], radius: Radius, count: Int) -> Bool {
  0 <= count <= trees.size
    and (every cell, members in cells {
      every index in members {
        0 <= index < count
          and trees[index].is_alive()
          and cell_of(trees[index].position, radius) == cell
      }
    })
    and (every _, members in cells {
      every a in 0..members.size {
        every b in 0..a { members[b] < members[a] }
      }
    })
    and (every index in 0..count {
      if trees[index].is_alive() {
        cells.get(cell_of(trees[index].position, radius)) is some(members) and members.has(index)
      }
    })
}

spec fn has_no_repeats(indexes: [Int]) -> Bool {
  every a in 0..indexes.size {
    every b in 0..a { indexes[b] != indexes[a] }
  }
}

spec fn are_adjacent(a: Cell, b: Cell) -> Bool {
  -1 <= a.column - b.column <= 1 and -1 <= a.row - b.row <= 1
}

proof fn reach_is_one_cell(from: Point, to: Point, radius: Radius) {
  require (to.x - from.x) * (to.x - from.x) + (to.y - from.y) * (to.y - from.y) <= radius * radius
  claim are_adjacent(cell_of(from, radius), cell_of(to, radius))

  reach_is_one_step(from.x, to.x, radius)
  reach_is_one_step(from.y, to.y, radius)
}

proof fn reach_is_one_step(from: Coordinate, to: Coordinate, radius: Radius) {
  require (to - from) * (to - from) <= radius * radius
  claim -1 <= from.floor_div(radius) - to.floor_div(radius) <= 1

  prove -radius <= to - from <= radius
}

// Whether the search reaches the cell of `other` before the one at `column` and `row`.
spec fn Grid.is_passed(self, other: Int, column: Int, row: Int) -> Bool {
  if not (0 <= other < @trees.size) { return false }
  cell = cell_of(@trees[other].position, @radius)
  cell.column < column or (cell.column == column and cell.row < row)
}

// `found` has each neighbor that the search has passed, once, and nothing else.
spec fn Grid.has_found(self, found: [Int], focal: Int, column: Int, row: Int) -> Bool {
  (every other in found {
    competes(@trees, @radius, focal, other) and @is_passed(other, column, row)
  })
    and (every other in 0..@trees.size {
      if competes(@trees, @radius, focal, other) and @is_passed(other, column, row) {
        found.has(other)
      }
    })
    and has_no_repeats(found)
}

proof fn same_as_old_loop(found: [Int], trees: [Tree], radius: Int, focal: Int) {
  require every other in found { competes(trees, radius, focal, other) }
  require every other in 0..trees.size {
    if competes(trees, radius, focal, other) { found.has(other) }
  }

  require every a in 0..found.size {
    every b in 0..a { found[b] < found[a] }
  }

  claim found == old_neighbors(trees, radius, focal)

  same_members_sorted(found, old_neighbors(trees, radius, focal), (a, b) => a < b)
}
