// Runs the old loop over a census, so that researchers can see the grid agree on their own data.
import ./grid { Grid }
import ./old_module { OldModule, OldResult }
import ./records { Census }
import ./scoring { Competition }

// Returns the indexes of the trees whose neighbors or uncorrected score aren't exactly the old
// ones.
pub fn find_differences(grid: Grid) -> List<Int> {
  claim before OldModule.score_all(trees, radius) { trees == grid.trees and radius == grid.radius }
  claim any OldModule.score_all(_, _) returned answers {
    every index in 0..grid.trees.size { is_judged(answers, index, result.has(index)) }
  }

  var differing = List<Int>()
  old_results = OldModule.score_all(grid.trees, grid.radius)
  for index, expected in old_results {
    invariant every listed in differing { listed < index }

    found = Competition.of(grid, index)
    if found.neighbors != expected.neighbors or found.total() != expected.score {
      differing.push(index)
    }
  }

  differing
}

// Whether this tree was scored by the grid, and is listed exactly if that differs from the old
// loop.
spec fn is_judged(answers: [OldResult], index: Int, is_listed: Bool) -> Bool {
  any Competition.of(_, focal) returned found {
    focal == index
      and answers.get(index) is some(answer)
      and is_listed != (found.neighbors == answer.neighbors and found.total() == answer.score)
  }
}

pub fn describe(census: Census, differing: [Int]) -> Text {
  trees = census.records.size.with_noun("tree", "trees")
  if differing.is_empty() {
    return "Census {census.number}: the same neighbors and scores for {trees}\n"
  }

  lines = differing.map(index => "{census.records[index].line}").join(", ")
  "Census {census.number}: {differing.size} of {trees} differ, on lines {lines}\n"
}
