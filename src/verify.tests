import ./old_module { OldResult }
import ./samples { dead, living }

test "other neighbors, or the least change in a score, are a difference" {
  grid = Grid([living(0, 0), living(2000, 0), dead(0, 1)], 6000)
  expect find_differences(grid).is_empty()

  OldModule.score_all.answer_next([
    OldResult { score: 0.5, neighbors: [1, 2] },
    OldResult { score: 0.5 + F64.epsilon(), neighbors: [0] },
    OldResult { score: 0.0, neighbors: [] },
  ])
  expect find_differences(grid) == [0, 1]
}
