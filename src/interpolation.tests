import ./samples { living, measured }

test "the diameter goes by census number, whether the tree grew or shrank" {
  expect diameter_between(measured(2010, 10), measured(2020, 15), 2012) == 11
  expect diameter_between(measured(-5, 15), measured(5, 10), -3) == 14
}

test "the diameter is rounded to the nearest thousandth, with halves up" {
  rising = [1, 2, 3].map(census => diameter_between(measured(0, 10), measured(4, 10.001), census))
  expect rising == [10, 10.001, 10.001]

  falling = [1, 2, 3].map(census => diameter_between(measured(0, 10.001), measured(4, 10), census))
  expect falling == [10.001, 10.001, 10]
}

// The census 0 is just past halfway, and -1 just short of it.
test "censuses may be any distance apart" {
  (earlier, later) = (measured(Int.min_value(), 0.001), measured(Int.max_value(), 10_000))
  expect diameter_between(earlier, later, Int.min_value() + 1) == 0.001
  expect diameter_between(earlier, later, -1) == 5000
  expect diameter_between(earlier, later, 0) == 5000.001
  expect diameter_between(earlier, later, Int.max_value() - 1) == 10_000
}

test "a filled-in tree has the earlier one's line, position and stems" {
  earlier = Record { line: 7, tag: "a", census: 1, tree: living(1, 2, 10), living_stems: 3 }
  expect record_between(earlier, measured(3, 20), 2) == Record {
    line: 7,
    tag: "a",
    census: 2,
    tree: living(1, 2, 15),
    living_stems: 3,
    is_filled: true,
  }
}
