// Shows which places in the old ranking the correction would change, as a table for people.
import unicode
import ./records { Census }
import ./scoring { Ranking }

// Returns the standings whose rank changes, by their old rank. With `top`, it returns only those
// that are in the first `top` places before or after.
fn find_moves(ranking: Ranking, top: Int?) -> List<Int> {
  require ranking.old_ranks.size == ranking.new_ranks.size
  claim every at in result {
    0 <= at < ranking.old_ranks.size and is_listed(ranking, top, at)
  }

  claim every at in 0..ranking.old_ranks.size {
    if is_listed(ranking, top, at) { result.has(at) }
  }

  // No tree is listed twice, and they're in the order of their old ranks.
  claim every a in 0..result.size {
    every b in 0..a {
      result[b] != result[a] and ranking.old_ranks[result[b]] <= ranking.old_ranks[result[a]]
    }
  }

  var moves = List<Int>()
  for at, old_rank in ranking.old_ranks {
    invariant every found in moves { found < at }
    invariant every a in 0..moves.size {
      every b in 0..a { moves[b] != moves[a] }
    }

    new_rank = ranking.new_ranks[at]
    if top is some(limit) and min(old_rank, new_rank) > limit { continue }
    if old_rank != new_rank { moves.push(at) }
  }

  moves.sort_by(at => (ranking.old_ranks[at], ranking.new_ranks[at]))
  moves
}

spec fn is_listed(ranking: Ranking, top: Int?, at: Int) -> Bool {
  (some(before), some(after)) =
    (ranking.old_ranks.get(at), ranking.new_ranks.get(at)) else return false
  before != after and if top is some(limit) { before <= limit or after <= limit } else { true }
}

pub fn describe(census: Census, ranking: Ranking, top: Int?) -> Text {
  moves = find_moves(ranking, top)
  living = ranking.standings.size.with_noun("living tree", "living trees")
  near_edge = ranking.standings.count(standing => standing.scores.share < 1).with_commas()
  moved = moves.size.with_noun("rank moves", "ranks move")
  scope = if top is some(limit) { " in the top {limit}" } else { "" }
  summary = "Census {census.number}: {living}, {near_edge} near unmapped ground, {moved}{scope}\n"
  if moves.is_empty() { return summary }

  var rows: List<List<Text>> = [["tag", "old rank", "new rank", "change", "old score", "new score"]]
  for at in moves {
    standing = ranking.standings[at]
    rise = ranking.rise(at)
    rows.push([
      census.records[standing.index].tag,
      "{ranking.old_ranks[at]}",
      "{ranking.new_ranks[at]}",
      if rise > 0 { "+{rise}" } else { "{rise}" },
      "{standing.scores.before}",
      "{standing.scores.after}",
    ])
  }

  summary + unicode.format_table(rows, [:left, :right, :right, :right, :right, :right])
}

test "a tree that enters or leaves the top is listed, and one that stays put isn't" {
  ranking = Ranking { standings: [], old_ranks: [5, 1, 2, 3, 4], new_ranks: [2, 1, 3, 4, 5] }
  expect find_moves(ranking, none) == [2, 3, 4, 0]
  expect find_moves(ranking, 2) == [2, 0]
  expect find_moves(ranking, 1).is_empty()
}
