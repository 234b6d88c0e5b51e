// Scores and ranks one census: the grid finds the neighbors, the old module scores each pair, and
// the correction makes up for unmapped ground.
import ./correction { Millionths, Score, Share, corrected, is_quotient, mapped_share }
import ./grid { Grid, old_neighbors }
import ./ground { Ground }
import ./old_module { OldModule, PairScore }
import ./ranks { rank }
import ./records { Census, Record }
import ./trees { Point, Radius, Tree }

// With no ground, the edge correction is off.
pub data Method { radius: Radius, ground: Ground? }

pub data Unscorable { line: Int, reason: Reason }

pub table Reason | message: Str {
  off_the_map    | "this living tree isn't on mapped ground"
  barely_mapped  | "too little of this tree's neighborhood is mapped to correct its score"
  too_large      | "this tree's score is too large to hold"
}

// A tree's neighbors, as indexes into its census, and how much each one crowds it.
pub data Competition { neighbors: List<Int>, pair_scores: List<PairScore> }

// Whether `tree` and `others` are the tree at `focal` and just its neighbors, in order.
spec fn is_about(tree: Tree, others: [Tree], trees: [Tree], radius: Int, focal: Int) -> Bool {
  neighbors = old_neighbors(trees, radius, focal)
  trees.get(focal) == tree
    and others.size == neighbors.size
    and every at, other in neighbors { trees.get(other) == others[at] }
}

pub fn Competition.of(grid: Grid, focal: Int) -> Competition {
  require 0 <= focal < grid.trees.size
  claim result.neighbors == grid.neighbors(focal)
  claim result.pair_scores.size == result.neighbors.size
  claim result.neighbors.size == 0
    or any OldModule.pair_scores(tree, others) returned answer {
      is_about(tree, others, grid.trees, grid.radius, focal)
        and identical(answer, result.pair_scores)
    }

  // The old module is asked about this tree and just those neighbors, and never about a dead tree.
  claim before OldModule.pair_scores(tree, others) {
    tree == grid.trees[focal]
      and others == grid.neighbors(focal).map(other => grid.trees[other])
      and tree.status != :dead
      and every other in others { other.status != :dead }
  }

  neighbors = grid.neighbors(focal)
  if neighbors.is_empty() { return Competition { neighbors, pair_scores: [] } }

  rivals = neighbors.map(other => grid.trees[other])
  Competition { neighbors, pair_scores: OldModule.pair_scores(grid.trees[focal], rivals) }
}

spec fn sum_in_order(scores: [PairScore]) -> F64 {
  last = scores.last() else return 0.0
  sum_in_order(scores[..scores.size - 1]) + last
}

// Adds from first to last, as the old loop does.
pub fn Competition.total(self) -> F64 {
  claim identical(result, sum_in_order(@pair_scores))

  var total = 0.0
  for pair_score in @pair_scores { total += pair_score }
  total
}

pub fn grid_of(census: Census, radius: Radius) -> Grid {
  claim result.trees == census.records.map(record => record.tree) and result.radius == radius

  Grid(census.records.map(record => record.tree), radius)
}

// A part of a score or all of it, before and after the correction.
pub data Scores { before: Score, share: Share, after: Score }

spec fn Scores.is_divided_by(self, share: Share?) -> Bool {
  share == @share and is_quotient(@after, @before, @share)
}

spec fn Method.needs_no_correction(self, position: Point) -> Bool {
  if @ground is some(ground) { ground.is_all_mapped(position, @radius) } else { true }
}

// Returns none for a tree that can't be corrected.
spec fn Method.share_at(self, position: Point) -> Share? {
  ground = @ground else return Share(1)
  if ground.holds(position) { mapped_share(ground, position, @radius) } else { none }
}

pub fn Method.share_for(self, record: Record) -> Share {
  claim succeeds == (@share_at(record.tree.position) is not none)
  claim if succeeds { @share_at(record.tree.position) == result }
  claim if fails Unscorable { line, .. } { line == record.line }

  ground = @ground else return 1
  if not ground.holds(record.tree.position) {
    fail Unscorable { line: record.line, reason: :off_the_map }
  }

  mapped_share(ground, record.tree.position, @radius)
    else fail Unscorable { line: record.line, reason: :barely_mapped }
}

// Whether the corrected score would be at most 9 million million.
spec fn fits(crowding: F64, share: Share) -> Bool {
  rounded(crowding) is some(score) and score.units <= 9_000_000_000_000 * share.units
}

// Returns none if either score is too large.
pub fn Scores.of(crowding: F64, share: Share) -> Scores? {
  claim if result is some(scores) {
    rounded(crowding) == scores.before and scores.is_divided_by(share)
  }

  claim if fits(crowding, share) { result is not none }

  before = Score(try Millionths.from_float(crowding, :half_even))
  Scores { before, share, after: try corrected(before, share) }
}

// A living tree's result. `index` is its place among the census's records.
pub data Standing { index: Int, neighbor_count: Int, scores: Scores }

fn standing_of(census: Census, grid: Grid, method: Method, index: Int) -> Standing {
  require 0 <= index < census.records.size and index < grid.trees.size
  proved require grid.trees[index] == census.records[index].tree and grid.radius == method.radius
  claim if succeeds { result.index == index and result.is_fair(census, method) }
  claim if succeeds { result.has_old_score(grid.trees, grid.radius) }
  claim if succeeds { result.has_new_score(census, method) }
  claim if fails Unscorable { line, .. } {
    line == census.records[index].line and is_unscorable(grid.trees, method, index)
  }

  record = census.records[index]
  share = method.share_for(record)
  competition = Competition.of(grid, index)
  scores = Scores.of(competition.total(), share)
    else fail Unscorable { line: record.line, reason: :too_large }
  Standing { index, neighbor_count: competition.neighbors.size, scores }
}

spec fn rounded(crowding: F64) -> Millionths? { Millionths.from_float(crowding, :half_even) }

// The old score is the sum of what the old module gave for this tree and just its neighbors.
spec fn Standing.has_old_score(self, trees: [Tree], radius: Int) -> Bool {
  @neighbor_count == old_neighbors(trees, radius, @index).size
    and if @neighbor_count == 0 {
      rounded(0.0) == @scores.before
    } else {
      any OldModule.pair_scores(tree, others) returned answer {
        is_about(tree, others, trees, radius, @index)
          and rounded(sum_in_order(answer)) == @scores.before
      }
    }
}

// The new score is the old one over the mapped share at this tree's own position.
spec fn Standing.has_new_score(self, census: Census, method: Method) -> Bool {
  census.records.get(@index) is some(record)
    and @scores.is_divided_by(method.share_at(record.tree.position))
}

// The correction never lowers a score, and leaves it alone where there's nothing to correct.
spec fn Standing.is_fair(self, census: Census, method: Method) -> Bool {
  0 <= @index < census.records.size
    and @scores.after >= @scores.before
    and if method.needs_no_correction(census.records[@index].tree.position) {
      @scores.after == @scores.before
    } else {
      true
    }
}

// Whether the tree at `index` has no mapped share, or the old module gave it too large a score.
spec fn is_unscorable(trees: [Tree], method: Method, index: Int) -> Bool {
  trees.get(index) is some(focal)
    and if method.share_at(focal.position) is some(share) {
      if old_neighbors(trees, method.radius, index).size == 0 {
        not fits(0.0, share)
      } else {
        any OldModule.pair_scores(tree, others) returned answer {
          is_about(tree, others, trees, method.radius, index)
            and not fits(sum_in_order(answer), share)
        }
      }
    } else {
      true
    }
}

// The three lists line up, and have an item for each living tree. They're in the order of the
// census's records, so any filled-in trees come last.
pub data Ranking { standings: List<Standing>, old_ranks: List<Int>, new_ranks: List<Int> }

pub fn Ranking.of(census: Census, method: Method) -> Ranking {
  claim if succeeds {
    every standing in result.standings {
      standing.has_old_score(census.records.map(record => record.tree), method.radius)
    }
  }

  claim if succeeds {
    every standing in result.standings { standing.has_new_score(census, method) }
  }

  claim if succeeds {
    every standing in result.standings { standing.is_fair(census, method) }
  }

  claim if succeeds {
    result.standings.map(standing => standing.index)
      == range_list(0, census.records.size).filter(index => census.records[index].tree.is_alive())
  }

  claim if succeeds {
    result.old_ranks == rank(result.standings.map(standing => standing.scores.before))
      and result.new_ranks == rank(result.standings.map(standing => standing.scores.after))
  }

  // A census is only refused for a living tree that can't be scored, whose line is given.
  claim if fails Unscorable { line, .. } {
    any index, record in census.records {
      record.line == line
        and record.tree.is_alive()
        and is_unscorable(census.records.map(each => each.tree), method, index)
    }
  }

  grid = grid_of(census, method.radius)
  var standings = List<Standing>()
  for index, record in census.records {
    if record.tree.is_alive() { standings.push(standing_of(census, grid, method, index)) }
  }

  old_ranks = rank(standings.map(standing => standing.scores.before))
  new_ranks = rank(standings.map(standing => standing.scores.after))
  Ranking { standings, old_ranks, new_ranks }
}

// How many places the correction moves a standing toward rank 1.
pub fn Ranking.rise(self, at: Int) -> Int { @old_ranks[at] - @new_ranks[at] }

// What one neighbor adds to a tree's scores.
pub data Contribution { neighbor: Int, scores: Scores }

spec fn Contribution.is_among(self, neighbors: [Int], pair_scores: [PairScore]) -> Bool {
  any at, neighbor in neighbors {
    neighbor == @neighbor
      and pair_scores.get(at) is some(score)
      and rounded(score) == @scores.before
  }
}

// Returns the largest first. These aren't kept in a Standing, since a large plot has many millions.
pub fn contributions(grid: Grid, standing: Standing) -> List<Contribution> {
  require 0 <= standing.index < grid.trees.size
  claim is_permutation(
    result.map(part => part.neighbor),
    old_neighbors(grid.trees, grid.radius, standing.index),
  )

  // Each old contribution is what the old module gave for that very neighbor.
  claim result.size == 0
    or any OldModule.pair_scores(tree, others) returned answer {
      is_about(tree, others, grid.trees, grid.radius, standing.index) and every part in result {
        part.is_among(old_neighbors(grid.trees, grid.radius, standing.index), answer)
      }
    }

  claim every part in result { part.scores.is_divided_by(standing.scores.share) }
  claim every a in 0..result.size {
    every b in 0..a { result[b].scores.before >= result[a].scores.before }
  }

  // No tree is listed as its own neighbor, and no dead one as anybody's.
  claim every part in result {
    part.neighbor != standing.index
      and grid.trees.get(part.neighbor) is some(other)
      and other.status != :dead
  }

  competition = Competition.of(grid, standing.index)
  var parts = List<Contribution>()
  for at, neighbor in competition.neighbors {
    invariant parts.map(part => part.neighbor) == competition.neighbors[..at]
    invariant every part in parts {
      part.is_among(competition.neighbors, competition.pair_scores)
    }

    invariant every part in parts { part.scores.is_divided_by(standing.scores.share) }

    scores = Scores.of(competition.pair_scores[at], standing.scores.share)
      else panic("a part is no larger than the whole score, which fit")
    parts.push(Contribution { neighbor, scores })
  }

  parts.sort_by(part => -part.scores.before.units)
  parts
}
