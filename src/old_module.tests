// These tests call the real C code. Their answers were worked out by hand.
import ./samples { dead, living }

test "a pair's score is the ratio of the diameters over the distance" {
  neighbors = [living(3000, 4000, 50), living(-2000, 0, 10)]
  expect OldModule.pair_scores(living(0, 0, 20), neighbors) == [0.5, 0.25]
  expect OldModule.pair_scores(living(0, 0), []).is_empty()
}

test "trees closer than 0.1 m count as 0.1 m apart" {
  neighbors = [living(0, 0), living(99, 0), living(125, 0)]
  expect OldModule.pair_scores(living(0, 0), neighbors) == [10.0, 10.0, 8.0]
}

test "the old loop adds up the other living trees within the radius" {
  forest = [living(0, 0, 20), living(3000, 4000, 50), dead(1000, 0), living(-5001, 0)]
  expect OldModule.score_all(forest, 5000) == [
    OldResult { score: 0.5, neighbors: [1] },
    OldResult { score: 0.08, neighbors: [0] },
    OldResult { score: 0.0, neighbors: [] },
    OldResult { score: 0.0, neighbors: [] },
  ]
  expect OldModule.score_all([], 5000).is_empty()
}

test "trees at opposite ends of the map aren't neighbors" {
  far = 100_000_000_000
  results = OldModule.score_all([living(-far, -far), living(far, far)], 1_000_000_000)
  expect results.all(found => found.neighbors.is_empty())
}
