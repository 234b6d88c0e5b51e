import random
import ./samples { Planting, dead, living }

fn stem(status: Status, position: Point? = none, line: Int = 2) -> Stem {
  Stem { line, tag: "a", label: "{line}", census: 1, position, status }
}

fn status_for(diameters: [Diameter]) -> Status? {
  status_of(diameters.map(diameter => stem(:alive(diameter))))
}

test "a tree has the basal area of its living stems" {
  expect status_of([stem(:alive(12)), stem(:dead), stem(:alive(16))]) == :alive(20)
  expect status_of([stem(:dead), stem(:dead)]) == :dead
}

test "one stem keeps its diameter" (diameter: Diameter) {
  expect status_for([diameter]) == :alive(diameter)
}

// The root of 6 is 2.449, and that of 7 is 2.646.
test "the diameter is rounded to the nearest thousandth" {
  expect status_for([10, 10]) == :alive(14.142)
  expect status_for([10, 20]) == :alive(22.361)
  expect status_for([0.002, 0.001, 0.001]) == :alive(0.002)
  expect status_for([0.002, 0.001, 0.001, 0.001]) == :alive(0.003)
}

// With stems of 3 and 1 cm, the root is just below 10,000.0005.
test "a tree is too thick once its diameter rounds to more than 10,000 cm" {
  expect status_for([10_000, 3, 1]) == :alive(10_000)
  expect status_for([10_000, 3, 1, 0.001]) is none
}

test "so is one whose squares wouldn't fit in 64 bits" {
  expect status_of(List.filled(100_000, stem(:alive(10_000)))) is none
}

fn at(x: Int, y: Int) -> Point { Point { x, y } }

test "a tree stands at the thickest of its living stems that have a position" {
  stems = [
    stem(:dead, at(-9, 0)),
    stem(:alive(3), at(0, 0)),
    stem(:alive(12)),
    stem(:alive(4), at(7, 8)),
  ]
  expect tree_of(stems) == living(7, 8, 13)
}

test "ties, and dead stems, go by the smallest x, then y" {
  places = [at(0, -9), at(-3, 5), at(-3, 4), at(-2, 0)]
  expect tree_of(places.map(place => stem(:alive(10), place))) == living(-3, 4, 20)

  stumps = places.map(place => stem(:dead, place))
  expect tree_of(stumps) == dead(-3, 4)
  expect tree_of(stumps + [stem(:alive(5))]) == living(-3, 4, 5)
}

test "a tree with no position, living or dead, is refused at its first row" {
  status: Status = each(:dead, :alive(5))
  expect tree_of([stem(:dead, line: 4), stem(status, line: 9)]) fails BadTree {
    line: 4,
    flaw: :no_position,
  }
}

test "a living stem may be 5 m from its tree, and a dead one any distance" {
  thickest = stem(:alive(4), at(0, 0), 7)
  expect tree_of([stem(:alive(3), at(3000, -4000)), thickest]) == living(0, 0, 5)

  far = each(at(3000, -4001), at(-5001, 0), at(100_000_000_000, -100_000_000_000))
  expect tree_of([stem(:dead, far), thickest]) == living(0, 0, 4)
  expect tree_of([stem(:dead), stem(:alive(3), far, 5), thickest]) fails BadTree {
    line: 5,
    flaw: :stray_stem(7),
  }
}

// Returns none if the stems are refused.
fn outcome_of(stems: [Stem]) -> Tree? {
  tree_of(stems) catch _ { none }
}

test "the order of the stems changes neither their tree nor whether it's refused" (
  first: Planting,
  rest: List<(Planting, Bool)>,
  seed: u64,
) {
  var stems = ([(first, true)] + rest).map(((planting, is_mapped)) => {
    tree = planting.tree(400)

    // Many stems get one diameter, so that they tie.
    status: Status = if planting.fate is :struggling { :alive(7.001) } else { tree.status }
    stem(status, if is_mapped { tree.position } else { none })
  })

  expected = outcome_of(stems)
  var rng = random.new(seed)
  rng.shuffle(edit stems)
  expect outcome_of(stems) == expected
}
