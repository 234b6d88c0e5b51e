import ./file_options { FileOptions }
import ./inventory
import ./samples { StemRow, dead, measured, one_stem, stem_file }
import ./trees { Diameter }

// Fills in a file whose rows are these whole trees.
fn fill_in_among(records: [Record]) -> List<Record> {
  stems = records.map(record => {
    Record { line, tag, census, tree, .. } = record
    Stem { line, tag, label: "", census, position: tree.position, status: tree.status }
  })

  trees_to_fill_in(records, stems)
}

fn found_dead(census: Int) -> Record { one_stem(2, "a", census, dead(0, 0)) }

// The census and diameter of each estimate for one tree, in a file with the censuses 1 to 7.
fn filled_in(history: [Record]) -> List<(Int, Diameter)> {
  stumps = List.filled_by(7, at => one_stem(9, "stump", 7 - at, dead(0, 0)))
  fill_in_among(history + stumps).map(record => {
    :alive(diameter) = record.tree.status else panic("a filled-in tree is alive")
    (record.census, diameter)
  })
}

test "each absence is filled in from the nearest census on each side, whatever the rows' order" {
  expect filled_in([measured(7, 50), measured(1, 1), measured(5, 40), measured(2, 10)])
    == [(3, 20), (4, 30), (6, 45)]
}

test "a tree isn't filled in before it's first alive, or after it's last alive" {
  expect filled_in([]).is_empty()
  expect filled_in([measured(3, 10), measured(4, 10)]).is_empty()
  expect filled_in([measured(2, 10), found_dead(5)]).is_empty()
  expect filled_in([found_dead(2), measured(5, 10)]).is_empty()
}

test "only the file's own censuses are filled in" {
  expect fill_in_among([measured(1, 10), measured(9, 10)]).is_empty()
  expect fill_in_among([]).is_empty()
}

test "a tree that resprouts isn't filled in on either side of its death, but is once it's back" {
  expect filled_in([measured(1, 50), found_dead(3), measured(5, 10), measured(7, 12)]) == [(6, 11)]
}

// Middle is exactly 5 m from corner, and beyond is a millimeter further.
table Spot | x: Int | y: Int {
  corner   | 0      | 0
  middle   | 3000   | 4000
  beyond   | 3000   | 4001
}

// What a census found of one tree's two stems, which are labeled by their index.
data Visit { spot: Spot, stems: [Finding; 2] }
type Finding = no_row | alive | dead

// Three trees in five censuses. They're tagged and numbered by their index.
type Survey = [[Visit?; 5]; 3]

fn Visit.has_row(self) -> Bool { @stems.any(stem => stem != :no_row) }

// Leaves out any row that would bring a dead stem back, and without labels, the second stem's.
fn acceptable(take survey: Survey, has_stems: Bool) -> Survey {
  for edit visits in survey {
    var has_died = [false, false]
    for edit drawn in visits {
      edit visit = drawn else continue
      for label, edit stem in visit.stems {
        if (stem is :alive and has_died[label]) or (label > 0 and not has_stems) { stem = :no_row }
        if stem is :dead { has_died[label] = true }
      }

      if not visit.has_row() { drawn = none }
    }
  }

  survey
}

// A stump makes sure that the file has every census.
fn rows_of(survey: Survey) -> List<StemRow> {
  var rows = List<StemRow>()
  for census in reverse 0..5 {
    rows.push(StemRow {
      tag: "stump",
      label: "0",
      census,
      x: "9",
      y: "9",
      dbh: "",
      is_alive: false,
    })

    for tag, visits in survey {
      Visit { spot, stems } = visits[census] else continue
      (x, y) = ("{spot.x}e-3", "{spot.y}e-3")
      for label, stem in stems {
        if stem is :no_row { continue }
        is_alive = stem is :alive
        rows.push(StemRow { tag: "{tag}", label: "{label}", census, x, y, dbh: "10", is_alive })
      }
    }
  }

  rows
}

// README.md's rules, one at a time.
fn should_fill(survey: Survey, tag: Int, census: Int) -> Bool {
  visits = survey[tag]
  if visits[census] is not none { return false }
  start = visits[..census].find_last_where(visit => visit is not none) else return false
  earlier = visits[start] else return false
  later = visits[census..].filter_map(visit => visit).first() else return false
  if not earlier.stems.has(:alive) or not later.stems.has(:alive) { return false }

  (dx, dy) = (later.spot.x - earlier.spot.x, later.spot.y - earlier.spot.y)
  if dx * dx + dy * dy > 25_000_000 { return false }

  if [0, 1].all(label => earlier.stems[label] != :alive or later.stems[label] == :dead) {
    return false
  }

  newcomers = survey.filter(other => other[start] is none).filter_map(other => other[census])
  not newcomers.any(visit => visit.spot == earlier.spot and visit.stems.has(:alive))
}

fn expect_rules_are_followed(drawn: Survey, has_stems: Bool) {
  survey = acceptable(drawn, has_stems)
  stem_column: Text? = if has_stems { "stem" } else { none }
  options = FileOptions { stem_column, fill_missed: true }
  for census in inventory.read(stem_file(rows_of(survey)), options) {
    filled = census.records.filter(record => record.is_filled).map(record => record.tag)
    expected = [0, 1, 2].filter(tag => should_fill(survey, tag, census.number))
    expect filled.sorted() == expected.map(tag => "{tag}")
  }
}

test "just the trees that the rules allow are filled in" (survey: Survey, has_stems: Bool) {
  expect_rules_are_followed(survey, has_stems)
}

// The stems of another tree, and those of a later census, have the same labels.
test "only the tree's own stems, in the nearest two censuses, say whether it's one trunk" {
  earlier = Visit { spot: :corner, stems: [each(Finding.all), each(Finding.all)] }
  later = Visit { spot: :corner, stems: [each(Finding.all), each(Finding.all)] }
  other = Visit { spot: :beyond, stems: each([:alive, :dead], [:dead, :alive], [:dead, :dead]) }
  survey: Survey = [[earlier, none, later, none, other], [other; 5], [none; 5]]
  expect_rules_are_followed(survey, has_stems: true)
}

// The missed tree is absent from two censuses, and is found again somewhere else.
test "only a living newcomer on its very spot keeps a tree out, and only of that census" {
  standing = Visit { spot: :middle, stems: [:alive, :no_row] }
  fallen = Visit { spot: :middle, stems: [:no_row, :dead] }
  beside = Visit { ..standing, spot: :beyond }
  findings: List<Visit?> = [none, standing, fallen, beside]
  other: [Visit?; 5] = [
    each(none, standing),
    each(findings),
    each(findings),
    each(findings),
    beside,
  ]
  survey: Survey = [[standing, standing, none, none, beside], other, [none; 5]]
  expect_rules_are_followed(survey, has_stems: true)
}
