// Trees for the other tests.
import ./trees { Coordinate, Diameter, Point, Tree }

pub fn living(x: Coordinate, y: Coordinate, diameter: Diameter = 10) -> Tree {
  Tree { position: Point { x, y }, status: :alive(diameter) }
}

pub fn dead(x: Coordinate, y: Coordinate) -> Tree {
  Tree { position: Point { x, y }, status: :dead }
}
