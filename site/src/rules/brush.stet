// Painting on the scan.
import ./grid { Cell, Grid }
import ./point { Point, center_of }
import ./shape { Shape }

pub type BrushCells = Int where 1 <= it <= 25

// A stroke that's being painted. It touches the grid only once it's finished.
pub type Stroke {
  pub readonly paint: Cell,
  pub readonly cells: Set<Int>,
  shape: Shape,
  width: BrushCells,
  first: Point,
  last: Point,
}

pub fn Stroke.new(shape: Shape, paint: Cell, width: BrushCells, start: Point) -> Stroke {
  at = snapped(start, width)
  var stroke = Stroke { paint, cells: Set(), shape, width, first: at, last: at }
  stroke.go_on_to(start)
  stroke
}

// An odd brush is centered on a cell and an even one on a corner, so each covers just its width.
pub fn snapped(point: Point, width: Int) -> Point {
  if width % 2 == 0 { return Point { x: point.x.round(), y: point.y.round() } }
  Point { x: point.x.floor() + 0.5, y: point.y.floor() + 0.5 }
}

pub fn Stroke.go_on_to(edit self, point: Point) {
  end = snapped(point, @width)
  radius = F64(@width) / 2.0
  for y in lines_near(@last.y, end.y, radius, @shape.height) {
    for x in lines_near(@last.x, end.x, radius, @shape.width) {
      cell = y * @shape.width + x
      if center_of(@shape, cell).distance_to_segment(@last, end) <= radius { @cells.add(cell) }
    }
  }

  @last = end
}

// Replaces the stroke with a straight line from where it began.
pub fn Stroke.rule_to(edit self, point: Point) {
  (@cells, @last) = (Set(), @first)
  @go_on_to(point)
}

// The rows or the columns of the grid that are within the radius of `from` to `to`.
fn lines_near(from: F64, to: F64, radius: F64, size: Int) -> List<Int> {
  low = (min(from, to) - radius).floor().to_int_clamped(0, size)
  high = (max(from, to) + radius).ceil().to_int_clamped(0, size)
  List.filled_by(high - low, n => low + n)
}

pub fn Stroke.apply(self, edit grid: Grid) {
  claim grid.shape == old grid.shape and grid.cell_cm == old grid.cell_cm
  claim every at, cell in old grid.cells {
    grid.cells[at] == if grid.shape == @shape and @cells.has(at) { @paint } else { cell }
  }

  if grid.shape != @shape { return }
  for cell in @cells { grid.cells[cell] = @paint }
}
