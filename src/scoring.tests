import ./ground { Rectangle }
import ./inventory
import ./samples { Planting, StemRow, by_stem, census_of, dead, living, scattered, stem_file }
import ./trees { Meters, Tree }

fn square_plot(low: Int, high: Int) -> Method {
  plot = Rectangle { west: low, south: low, east: high, north: high }
  Method { radius: 6000, ground: Ground(plot, []) }
}

fn expect_old_scores(forest: [Tree], radius: Radius) {
  grid = Grid(forest, radius)
  for index, found in OldModule.score_all(forest, radius) {
    competition = Competition.of(grid, index)
    expect competition.neighbors == found.neighbors
    expect competition.total().bits() == found.score.bits()
  }
}

test "uncorrected scores are the old module's, to the last bit" (plantings: List<Planting>) {
  expect_old_scores(plantings.map(planting => planting.tree(70)), 350)
}

test "so are those of a hectare of forest" { expect_old_scores(scattered(2000, 100_000, 2), 6000) }

test "the correction moves an edge tree ahead of an inner one" {
  forest = [
    living(0, 50_000),
    dead(1000, 50_000),
    living(4000, 50_000),
    living(50_000, 50_000),
    living(53_000, 50_000),
  ]
  ranking = Ranking.of(census_of(forest), square_plot(0, 100_000))
  expect ranking.standings[0] == Standing {
    index: 0,
    neighbor_count: 1,
    scores: Scores { before: 0.25, share: 0.5, after: 0.5 },
  }

  expect ranking.old_ranks == [3, 3, 1, 1]
  expect ranking.new_ranks == [1, 4, 2, 2]
}

test "only a living tree has to be on the map, and only if the correction is on" {
  census = census_of([dead(-5, 0), living(-1, 0)])
  expect Ranking.of(census, square_plot(0, 100)) fails Unscorable { line: 3, reason: :off_the_map }
  expect Ranking.of(census, Method { radius: 6000, ground: none }).old_ranks == [1]
}

test "a score that can't be corrected is refused" {
  census = census_of([living(0, 0, 0.001), living(0, 0, 10_000)])
  expect Ranking.of(census, Method {
    ..square_plot(0, 1),
    radius: 1_000_000_000,
  }) fails Unscorable { line: 2, reason: :barely_mapped }

  expect Ranking.of(census, Method { ..square_plot(0, 1), radius: 100_000 }) fails Unscorable {
    line: 2,
    reason: :too_large,
  }
}

test "trees that are placed alike in a plantation tie" {
  forest = List.filled_by(121, at => living(at % 11 * 1700, at / 11 * 1700))
  ranking = Ranking.of(census_of(forest), square_plot(0, 17_000))
  for at in 0..121 {
    (mirrored, turned) = (120 - at, at % 11 * 11 + at / 11)
    for ranks in [ranking.old_ranks, ranking.new_ranks] {
      expect ranks[at] == ranks[mirrored] and ranks[at] == ranks[turned]
    }
  }
}

// The sums of some edge trees' scores: as a larger map gives them, and before and after correcting.
data EdgeTotals { truth: F64 = 0.0, before: F64 = 0.0, after: F64 = 0.0 }

// Cuts a plot from a larger forest, whose map shows how crowded the plot's edge trees really are.
fn EdgeTotals.add_plot(edit self, forest: [Tree], low: Int, high: Int, radius: Radius = 6000) {
  var places = List<Int>()
  for place, tree in forest {
    if low <= tree.position.x <= high and low <= tree.position.y <= high { places.push(place) }
  }

  true_scores = OldModule.score_all(forest, radius)
  census = census_of(places.map(place => forest[place]))
  for standing in Ranking.of(census, Method { ..square_plot(low, high), radius }).standings {
    if standing.scores.share == 1 { continue }
    @truth += true_scores[places[standing.index]].score
    @before += F64(standing.scores.before)
    @after += F64(standing.scores.after)
  }
}

test "among randomly scattered trees, the correction is right on average" {
  var totals = EdgeTotals {}
  for seed in 0..20 {
    totals.add_plot(scattered(1000, 52_000, u64(seed)), 6000, 46_000)
  }

  expect totals.before / totals.truth < 0.85
  expect 0.99 < totals.after / totals.truth < 1.01
}

// The next three tests keep the README's figures true, for forests where the correction is biased.
fn EdgeTotals.percent_errors(self) -> (F64, F64) {
  ((100.0 * (@before / @truth - 1.0)).round(), (100.0 * (@after / @truth - 1.0)).round())
}

// The others in a tree's clump are all mapped, but their large part of its score is scaled up too.
test "where separate trees stand three to a spot, the correction overshoots" {
  var totals = EdgeTotals {}
  for seed in 0..20 {
    forest = scattered(150, 72_000, u64(seed)).flat_map(tree => List.filled(3, tree))
    totals.add_plot(forest, 6000, 66_000)
  }

  expect totals.percent_errors() == (-3.0, 22.0)
}

test "in a plantation, the correction's error depends on where the border falls" {
  forest = List.filled_by(676, at => living(at % 26 * 3000, at / 26 * 3000))
  var between_rows = EdgeTotals {}, along_rows = EdgeTotals {}
  between_rows.add_plot(forest, 7500, 67_500)
  along_rows.add_plot(forest, 6000, 66_000)
  expect between_rows.percent_errors() == (-21.0, -7.0)
  expect along_rows.percent_errors() == (-21.0, 23.0)
}

// Trees within 0.1 m add less than 1 / distance, so the ground there gets too much of the weight.
test "at a radius of half a meter, the correction falls short even among scattered trees" {
  var totals = EdgeTotals {}
  for seed in 0..60 {
    totals.add_plot(scattered(1000, 4000, u64(seed)), 500, 3500, 500)
  }

  expect totals.percent_errors() == (-20.0, -3.0)
}

// Reads each tree as three stems under one tag.
fn coppiced(forest: [Tree]) -> List<Tree> {
  var rows = List<StemRow>()
  for tag, tree in forest {
    (x, y) = ("{Meters.units(tree.position.x)}", "{Meters.units(tree.position.y)}")
    dbh: Text = if tree.status is :alive(diameter) { "{diameter}" } else { "NA" }
    is_alive = tree.is_alive()
    for label in 1..=3 {
      rows.push(StemRow { tag: "{tag}", label: "{label}", census: 1, x, y, dbh, is_alive })
    }
  }

  inventory.read(stem_file(rows), by_stem)[0].records.map(record => record.tree)
}

// A plot has only a few dozen edge trees, so it takes hundreds of plots to settle within 1%.
test "on coppice, the correction is right on average once the stems are combined" {
  set_time_limit(120s)
  var totals = EdgeTotals {}
  for seed in 0..400 {
    totals.add_plot(coppiced(scattered(150, 72_000, u64(seed))), 6000, 66_000)
  }

  expect totals.percent_errors() == (-17.0, 0.0)
}

// The true sum is 0.9296875, and the order of the adding decides which way it's rounded.
test "the order of the rows can split a tie, as it does in the old module" {
  forest = [
    living(0, 0, 25.6),
    living(2000, 0, 11.5),
    living(0, 2000, 15.2),
    living(-2000, 0, 20.9),
    living(20_000, 0, 25.6),
    living(18_000, 0, 20.9),
    living(20_000, 2000, 15.2),
    living(22_000, 0, 11.5),
  ]
  old_results = OldModule.score_all(forest, 2000)
  expect old_results[0].score > old_results[4].score

  ranking = Ranking.of(census_of(forest), Method { radius: 2000, ground: none })
  expect ranking.standings[0].scores.before == 0.929688
  expect ranking.standings[4].scores.before == 0.929687
  expect ranking.old_ranks[0] + 1 == ranking.old_ranks[4]
}

test "the contributions add up to the scores, apart from rounding" (plantings: List<Planting>) {
  census = census_of(plantings.map(planting => planting.tree(1000)))
  grid = grid_of(census, 6000)
  for standing in Ranking.of(census, square_plot(-6000, 6000)).standings {
    parts = contributions(grid, standing)
    expect parts.map(part => part.neighbor).sorted() == grid.neighbors(standing.index)

    // Each figure is within half a millionth, which a corner's share of 1/4 makes 2, plus a half.
    (before, after) =
      (parts.sum(part => part.scores.before.units), parts.sum(part => part.scores.after.units))
    expect 2 * (before - standing.scores.before.units).abs() <= parts.size + 1
    expect 2 * (after - standing.scores.after.units).abs() <= 5 * (parts.size + 1)
  }
}

// The claims on Ranking.of speak of rounding 0.0, which the prover can't work out.
test "a tree with no neighbors scores 0, however little is mapped" {
  share: Share = each(0.000001, 0.5, 1)
  expect Scores.of(0.0, share) == Scores { before: 0, share, after: 0 }
}
