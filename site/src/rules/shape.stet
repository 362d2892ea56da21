// The cells of a grid are numbered row by row from the top left. A Shape knows where each one is.

pub const max_side = 400

pub type Side = Int where 1 <= it <= max_side

pub data Shape { width: Side, height: Side }

// A move to one of the eight cells round a cell. They're listed clockwise, and y grows downward.
pub table Step | dx: Int | dy: Int {
  east         | 1       | 0
  south_east   | 1       | 1
  south        | 0       | 1
  south_west   | -1      | 1
  west         | -1      | 0
  north_west   | -1      | -1
  north        | 0       | -1
  north_east   | 1       | -1
}

pub const side_steps: List<Step> = [:east, :south, :west, :north]

pub fn Step.is_diagonal(self) -> Bool { @dx != 0 and @dy != 0 }

pub fn Step.opposite(self) -> Step {
  claim result.dx == -@dx and result.dy == -@dy

  Step.all[(Int(self) + 4) % 8]
}

pub fn Shape.size(self) -> Int { @width * @height }

pub fn Shape.column(self, cell: Int) -> Int { cell % @width }

pub fn Shape.row(self, cell: Int) -> Int { cell / @width }

pub fn Shape.is_on_edge(self, cell: Int) -> Bool {
  (x, y) = (@column(cell), @row(cell))
  x == 0 or y == 0 or x == @width - 1 or y == @height - 1
}

// Returns none for a place that's off the grid.
pub fn Shape.cell_at(self, x: Int, y: Int) -> Int? {
  claim if result is some(cell) {
    0 <= cell < @size() and @column(cell) == x and @row(cell) == y
  }

  claim (result is none) == (x < 0 or x >= @width or y < 0 or y >= @height)

  if 0 <= x < @width and 0 <= y < @height { y * @width + x } else { none }
}

pub fn Shape.neighbor(self, cell: Int, step: Step) -> Int? {
  require 0 <= cell < @size()
  claim never panics

  @cell_at(@column(cell) + step.dx, @row(cell) + step.dy)
}

pub proof fn steps_back(shape: Shape, cell: Int, step: Step) {
  require 0 <= cell < shape.size()
  claim if shape.neighbor(cell, step) is some(next) {
    shape.neighbor(next, step.opposite()) == cell
  }
}

test "a row's last cell isn't beside the next row's first" {
  shape = Shape { width: 3, height: 2 }
  expect shape.neighbor(2, :east) is none and shape.neighbor(3, :west) is none
  expect shape.neighbor(2, :south) == 5 and shape.neighbor(3, :north_east) == 1
}
