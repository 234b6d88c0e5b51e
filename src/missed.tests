import ./samples { dead, living, one_stem }

fn measured(census: Int, diameter: Diameter) -> Record {
  one_stem(2, "a", census, living(0, 0, diameter))
}

test "the diameter goes by census number, whether the tree grew or shrank" {
  expect diameter_between(measured(2010, 10), measured(2020, 15), 2012) == 11
  expect diameter_between(measured(-5, 15), measured(5, 10), -3) == 14
}

test "the diameter is rounded to the nearest thousandth, with halves up" {
  rising = [1, 2, 3].map(census => diameter_between(measured(0, 10), measured(4, 10.001), census))
  expect rising == [10, 10.001, 10.001]

  falling = [1, 2, 3].map(census => diameter_between(measured(0, 10.001), measured(4, 10), census))
  expect falling == [10.001, 10.001, 10]
}

// The census 0 is just past halfway, and -1 just short of it.
test "censuses may be any distance apart" {
  (earlier, later) = (measured(Int.min_value(), 0.001), measured(Int.max_value(), 10_000))
  expect diameter_between(earlier, later, Int.min_value() + 1) == 0.001
  expect diameter_between(earlier, later, -1) == 5000
  expect diameter_between(earlier, later, 0) == 5000.001
  expect diameter_between(earlier, later, Int.max_value() - 1) == 10_000
}

test "a filled-in tree has the earlier one's line, position and stems" {
  earlier = Record { line: 7, tag: "a", census: 1, tree: living(1, 2, 10), living_stems: 3 }
  expect estimate(earlier, measured(3, 20), 2) == Record {
    line: 7,
    tag: "a",
    census: 2,
    tree: living(1, 2, 15),
    living_stems: 3,
    is_filled: true,
  }
}

fn found_dead(census: Int) -> Record { one_stem(2, "a", census, dead(0, 0)) }

// The census and diameter of each estimate for one tree, in a file with the censuses 1 to 7.
fn filled_in(history: [Record]) -> List<(Int, Diameter)> {
  stumps = List.filled_by(7, at => one_stem(9, "stump", 7 - at, dead(0, 0)))
  estimates(history + stumps).map(record => (record.census, diameter_of(record)))
}

test "each gap is filled in from the nearest census on each side, whatever the order of the rows" {
  expect filled_in([measured(7, 50), measured(1, 1), measured(5, 40), measured(2, 10)])
    == [(3, 20), (4, 30), (6, 45)]
}

test "a tree isn't filled in before it's first alive, or after it's last alive" {
  expect filled_in([]).is_empty()
  expect filled_in([measured(3, 10), measured(4, 10)]).is_empty()
  expect filled_in([measured(2, 10), found_dead(5)]).is_empty()
  expect filled_in([found_dead(2), measured(5, 10)]).is_empty()
}

test "only the file's own censuses are filled in" {
  expect estimates([measured(1, 10), measured(9, 10)]).is_empty()
  expect estimates([]).is_empty()
}

test "a tree that resprouts is filled in until it's found dead, and again once it's back" {
  expect filled_in([measured(1, 50), found_dead(3), measured(5, 10), measured(7, 12)])
    == [(2, 40), (6, 11)]
}
