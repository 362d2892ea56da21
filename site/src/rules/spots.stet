// Spots are the places where the robot's center can be. They're half a cell apart, since the middle
// of a gap that's an even number of cells wide lies between two of them.
import ./point { Point }
import ./shape { Shape, Step }

// A place in half cells from the top left. The cell at (x, y) goes from 2x to 2x + 2, and likewise
// down.
pub data Spot { x: Int, y: Int }

pub fn corner_of(column: Int, row: Int) -> Spot { Spot { x: 2 * column, y: 2 * row } }

pub fn middle_of(column: Int, row: Int) -> Spot { Spot { x: 2 * column + 1, y: 2 * row + 1 } }

pub fn Spot.neighbor(self, step: Step) -> Spot { Spot { x: @x + step.dx, y: @y + step.dy } }

// A spot that's between cells counts as in the one to its right, or below it.
pub fn Spot.column(self) -> Int { @x.floor_div(2) }

pub fn Spot.row(self) -> Int { @y.floor_div(2) }

pub fn Spot.point(self) -> Point { Point { x: F64(@x) / 2.0, y: F64(@y) / 2.0 } }

// How many spots a grid has across and down, counting those on its edges. They're numbered row by
// row, as its cells are.
pub type SpotShape { pub readonly width: Int, pub readonly height: Int }

pub fn SpotShape.new(cells: Shape) -> SpotShape {
  SpotShape { width: 2 * cells.width + 1, height: 2 * cells.height + 1 }
}

pub fn SpotShape.size(self) -> Int { @width * @height }

pub fn SpotShape.has(self, spot: Spot) -> Bool { 0 <= spot.x < @width and 0 <= spot.y < @height }

// The spot has to be on the grid.
pub fn SpotShape.number_of(self, spot: Spot) -> Int { spot.y * @width + spot.x }

pub fn SpotShape.spot_at(self, number: Int) -> Spot {
  Spot { x: number % @width, y: number / @width }
}

// The numbers of the spots to the east, south, west and north. The spot mustn't be on the grid's
// edge, where one of these would be off the grid or in another row.
pub fn SpotShape.numbers_round(self, number: Int) -> [Int; 4] {
  [number + 1, number + @width, number - 1, number - @width]
}

test "a grid's spots take in its edges, and a cell's middle is in that cell" {
  spots = SpotShape(Shape { width: 3, height: 2 })
  last = middle_of(2, 1).neighbor(:south_east)
  expect last == corner_of(3, 2) and spots.number_of(last) == spots.size() - 1
  expect spots.has(last) and not spots.has(last.neighbor(each(Step.east, Step.south)))
  expect (middle_of(2, 1).column(), middle_of(2, 1).row()) == (2, 1)
}

test "a step between spots' numbers is the same as one between the spots" {
  (spots, spot) = (SpotShape(Shape { width: 3, height: 2 }), Spot { x: each(1..6), y: each(1..4) })
  expect spots.numbers_round(spots.number_of(spot)).map(number => spots.spot_at(number))
    == [Step.east, Step.south, Step.west, Step.north].map(step => spot.neighbor(step))
}
