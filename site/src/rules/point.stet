// A place on the plane. Unless something says otherwise, it's measured in cells from the top left.
import ./shape { Shape }

pub data Point { x: F64, y: F64 }

pub fn center_of(shape: Shape, cell: Int) -> Point {
  Point { x: F64(shape.column(cell)) + 0.5, y: F64(shape.row(cell)) + 0.5 }
}

pub fn Point.cell_in(self, shape: Shape) -> Int? {
  shape.cell_at(try @x.floor().to_int(), try @y.floor().to_int())
}

// A place that's off the grid gets a cell on its edge.
pub fn Point.nearest_cell_in(self, shape: Shape) -> Int {
  @y.floor().to_int_clamped(0, shape.height - 1) * shape.width
    + @x.floor().to_int_clamped(0, shape.width - 1)
}

pub fn Point.plus(self, other: Point) -> Point { Point { x: @x + other.x, y: @y + other.y } }

pub fn Point.minus(self, other: Point) -> Point { Point { x: @x - other.x, y: @y - other.y } }

pub fn Point.times(self, factor: F64) -> Point { Point { x: @x * factor, y: @y * factor } }

pub fn Point.dot(self, other: Point) -> F64 { @x * other.x + @y * other.y }

pub fn Point.cross(self, other: Point) -> F64 { @x * other.y - @y * other.x }

pub fn Point.distance_to(self, other: Point) -> F64 { (@x - other.x).hypot(@y - other.y) }

pub fn Point.distance_to_segment(self, start: Point, end: Point) -> F64 {
  offset = end.minus(start)
  if offset.dot(offset) == 0.0 { return @distance_to(start) }
  share = (@minus(start).dot(offset) / offset.dot(offset)).clamp(0.0, 1.0)
  @distance_to(start.plus(offset.times(share)))
}

pub fn Point.halfway_to(self, other: Point) -> Point { @plus(other).times(0.5) }

// Axes that are turned clockwise from the grid's, so that they run along a home's walls.
pub data Frame { along: Point, across: Point }

pub fn Frame.new(degrees: F64) -> Frame {
  (cos, sin) = (degrees.to_radians().cos(), degrees.to_radians().sin())
  Frame { along: Point { x: cos, y: sin }, across: Point { x: -sin, y: cos } }
}

pub fn Frame.from_grid(self, point: Point) -> Point {
  Point { x: point.dot(@along), y: point.dot(@across) }
}

pub fn Frame.to_grid(self, point: Point) -> Point {
  @along.times(point.x).plus(@across.times(point.y))
}

test "a positive angle turns clockwise on the screen, and the two conversions undo each other" {
  frame = Frame(30.0)
  turned = frame.to_grid(Point { x: 2.0, y: 0.0 })
  expect turned.y.is_near(1.0, 0.000_001)
  expect frame.from_grid(turned).distance_to(Point { x: 2.0, y: 0.0 }) < 0.000_001
}
