fn stem(status: Status, position: Point? = none, line: Int = 2) -> Stem {
  Stem { line, tag: "a", label: "{line}", census: 1, position, status }
}

fn status_for(diameters: [Diameter]) -> Status? {
  status_of(diameters.map(diameter => stem(:alive(diameter))))
}

test "a tree has the basal area of its living stems" {
  expect status_of([stem(:alive(12)), stem(:dead), stem(:alive(16))]) == :alive(20)
  expect status_of([stem(:dead), stem(:dead)]) == :dead
}

test "one stem keeps its diameter" (diameter: Diameter) {
  expect status_for([diameter]) == :alive(diameter)
}

// The root of 6 is 2.449, and that of 7 is 2.646.
test "the diameter is rounded to the nearest thousandth" {
  expect status_for([10, 10]) == :alive(14.142)
  expect status_for([10, 20]) == :alive(22.361)
  expect status_for([0.002, 0.001, 0.001]) == :alive(0.002)
  expect status_for([0.002, 0.001, 0.001, 0.001]) == :alive(0.003)
}

// With stems of 3 and 1 cm, the root is just below 10,000.0005.
test "a tree is too thick once its diameter rounds to more than 10,000 cm" {
  expect status_for([10_000, 3, 1]) == :alive(10_000)
  expect status_for([10_000, 3, 1, 0.001]) is none
}

test "so is one whose squares wouldn't fit in 64 bits" {
  expect status_of(List.filled(100_000, stem(:alive(10_000)))) is none
}
