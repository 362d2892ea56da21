// What the robot knows about each square of a home.
import ./shape { Shape, side_steps }

// A locked cell is a wall that an engineer has vouched for.
pub type Cell = free | blocked | unexplored | locked

pub type CellCm = Int where 2 <= it <= 50, "A cell must be from 2 to 50 cm wide."

pub const usual_cell_cm = 5

pub data Grid { shape: Shape, cell_cm: CellCm, cells: List<Cell> } where cells.size == shape.size()

pub fn Cell.is_obstacle(self) -> Bool { self is :blocked | :locked }

// Whatever lies beyond the edge is unexplored.
pub fn Grid.at(self, x: Int, y: Int) -> Cell {
  if @shape.cell_at(x, y) is some(cell) { @cells[cell] } else { :unexplored }
}

// How many of a cell's four sides face the floor.
pub fn Grid.free_sides(self, cell: Int) -> Int {
  (x, y) = (@shape.column(cell), @shape.row(cell))
  side_steps.count(step => @at(x + step.dx, y + step.dy) is :free)
}

// Whether the cell is an obstacle that the robot could have seen from the floor.
pub fn Grid.is_wall_face(self, cell: Int) -> Bool {
  @cells[cell].is_obstacle() and @free_sides(cell) > 0
}

pub fn Grid.square_meters(self, cell_count: Int) -> F64 {
  F64(cell_count * @cell_cm * @cell_cm) / 10_000.0
}

pub fn Grid.describe(self) -> Text {
  (width, height) = (F64(@shape.width * @cell_cm) / 100.0, F64(@shape.height * @cell_cm) / 100.0)
  "{@shape.width} × {@shape.height} cells of {@cell_cm} cm, which is {width} × {height} m."
}
