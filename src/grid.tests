import ./old_module { OldModule }
import ./samples { Planting, dead, living, scattered }

fn expect_old_neighbors(forest: [Tree], radius: Radius) {
  grid = Grid(forest, radius)
  for index, found in OldModule.score_all(forest, radius) {
    expect grid.neighbors(index) == found.neighbors
  }
}

test "a tree at exactly the radius is a neighbor, and one a millimeter further isn't" {
  grid = Grid([living(0, 0), living(-3000, 4000), living(5001, 0), living(0, -5000)], 5000)
  expect grid.neighbors(0) == [1, 3]
}

test "two trees on one spot compete with each other, and not with themselves" {
  grid = Grid([living(7, 7), living(7, 7)], 5000)
  expect grid.neighbors(0) == [1] and grid.neighbors(1) == [0]
}

test "a dead tree has no neighbors, and is nobody's" {
  grid = Grid([living(0, 0), dead(1, 0)], 5000)
  expect grid.neighbors(0).is_empty() and grid.neighbors(1).is_empty()
}

test "the grid agrees with the old module on a lattice" (plantings: List<Planting>) {
  forest = plantings.map(planting => planting.tree(1000))
  for radius in [1, 999, 1000, 1414, 1415, 4999, 5000, 20_000] {
    expect_old_neighbors(forest, radius)
  }
}

test "the grid agrees with the old module anywhere on the map" (
  forest: List<Tree>,
  radius: Radius,
) {
  expect_old_neighbors(forest, radius)
}

test "the grid agrees with the old module on a hectare of forest" {
  expect_old_neighbors(scattered(2000, 100_000, 1), each(1500, 6000))
}
