import ./correction { Score }

// Returns each score's rank. The highest is 1, and ties share a rank, as in 1, 2, 2, 4.
pub fn rank(scores: [Score]) -> List<Int> {
  claim result.size == scores.size
  claim every at in 0..scores.size { result[at] == 1 + scores.count(other => other > scores[at]) }

  // A more crowded tree is always ahead of a less crowded one.
  claim every a in 0..scores.size {
    every b in 0..scores.size { (scores[a] > scores[b]) == (result[a] < result[b]) }
  }

  rising = scores.sorted()
  scores.map(score => 1 + count_above(rising, score))
}

fn count_above(rising: [Score], score: Score) -> Int {
  proved require every a in 0..rising.size {
    every b in 0..a { rising[b] <= rising[a] }
  }

  claim result == rising.count(other => other > score)

  rising.size - rising.partition_point(other => other <= score)
}

expect rank([2.5, 7, 2.5, 0, 2.500001]) == [3, 1, 3, 5, 2]
expect rank([0, 0]) == [1, 1]
expect rank([]).is_empty()
