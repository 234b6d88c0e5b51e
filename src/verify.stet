// Runs the old loop over a census, so that researchers can see the grid agree on their own data.
import ./grid { Grid }
import ./inventory { Census }
import ./old_module { OldModule }
import ./scoring { Competition }

// Returns the indexes of the trees whose neighbors or uncorrected score aren't exactly the old
// ones.
pub fn find_differences(grid: Grid) -> List<Int> {
  var differing = List<Int>()
  for index, expected in OldModule.score_all(grid.trees, grid.radius) {
    found = Competition.of(grid, index)
    if found.neighbors != expected.neighbors or found.total() != expected.score {
      differing.push(index)
    }
  }

  differing
}

pub fn describe(census: Census, differing: [Int]) -> Text {
  trees = census.records.size.with_noun("tree", "trees")
  if differing.is_empty() {
    return "Census {census.number}: the same neighbors and scores for {trees}\n"
  }

  lines = differing.map(index => "{census.records[index].line}").join(", ")
  "Census {census.number}: {differing.size} of {trees} differ, on lines {lines}\n"
}
