// The grid that molecules are drawn on. Atoms sit on its points, and a bond joins two points that
// touch, straight or diagonally. The diagonals are what make rings of an odd size possible.

// The grid has an edge only so that the numbers in a file can't overflow. No drawing will reach it.
pub type Coordinate = Int where -1_000_000_000 <= it <= 1_000_000_000

// y grows downward, as a terminal's rows do.
pub data Point { x: Coordinate, y: Coordinate }

pub const origin = Point { x: 0, y: 0 }

type Offset = Int where -1 <= it <= 1

pub table Direction | dx: Offset | dy: Offset {
  right             | 1          | 0
  down_right        | 1          | 1
  down              | 0          | 1
  down_left         | -1         | 1
  left              | -1         | 0
  up_left           | -1         | -1
  up                | 0          | -1
  up_right          | 1          | -1
}

// Returns none at the edge of the grid.
pub fn Point.step(self, direction: Direction) -> Point? {
  Point { x: try Coordinate.of(@x + direction.dx), y: try Coordinate.of(@y + direction.dy) }
}

// A place for a bond. Its ends are in reading order, so there's only one way to write each.
pub data Link { from: Point, to: Point } where is_next_to(from, to)

fn is_next_to(from: Point, to: Point) -> Bool {
  if to.y == from.y { to.x == from.x + 1 } else { to.y == from.y + 1 and -1 <= to.x - from.x <= 1 }
}

// Returns none unless the points touch.
pub fn Link.between(a: Point, b: Point) -> Link? {
  if is_next_to(a, b) { return Link { from: a, to: b } }
  if is_next_to(b, a) { return Link { from: b, to: a } }
  none
}

pub fn Link.touches(self, point: Point) -> Bool { @from == point or @to == point }

// Returns the other diagonal of the same square, or none if this link isn't a diagonal.
pub fn Link.crossing(self) -> Link? {
  if @from.x == @to.x or @from.y == @to.y { return none }
  Link { from: Point { x: @to.x, y: @from.y }, to: Point { x: @from.x, y: @to.y } }
}

test "a link is the same from either end" {
  next = origin.step(each(Direction.all)) else panic("the origin isn't at the edge")
  expect Link.between(origin, next) is not none
  expect Link.between(origin, next) == Link.between(next, origin)
}

expect Link.between(origin, origin) is none
expect Link.between(origin, Point { x: 2, y: 0 }) is none
expect Point { x: 1_000_000_000, y: 0 }.step(:right) is none
