// The boxes in which an engineer marks furniture. They're square to the walls.
import ./correction { Correction, State }
import ./grid { Grid }
import ./islands { bounds, corners_of }
import ./point { Frame, Point, center_of }

pub fn corners(box: Correction, grid: Grid, frame: Frame) -> List<Point> {
  corners_of(bounds(grid, frame, [box.from, box.to]), frame)
}

// The blocked and unexplored cells whose centers are in the box.
pub fn cells(box: Correction, grid: Grid, frame: Frame) -> List<Int> {
  (low, high) = bounds(grid, frame, [box.from, box.to])
  var found = List<Int>()
  for at, cell in grid.cells {
    if cell is :free | :locked { continue }
    point = frame.from_grid(center_of(grid.shape, at))
    if low.x < point.x < high.x and low.y < point.y < high.y { found.push(at) }
  }

  found
}

pub fn state(box: Correction, grid: Grid, frame: Frame) -> State {
  if cells(box, grid, frame).is_empty() { :not_applied(:nothing_to_mark) } else { :applied }
}

// Whether any box marks each cell.
pub fn marks(corrections: [Correction], grid: Grid, frame: Frame) -> List<Bool> {
  var is_marked = List.filled(grid.cells.size, false)
  for correction in corrections {
    if correction.kind is not :furniture { continue }
    for cell in cells(correction, grid, frame) { is_marked[cell] = true }
  }

  is_marked
}
