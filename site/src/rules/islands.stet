// Stage 4, Furniture, which tells furniture from walls. An island is a connected lump of everything
// that isn't floor, so a sofa's unseen inside is part of the sofa.
import ./grid { Grid }
import ./point { Frame, Point, center_of }
import ./regions

// Why an island was taken for a wall, or what it was taken for instead.
pub table Kind | is_wall: Bool {
  outer        | true
  locked       | true
  too_long     | true
  partition    | true
  furniture    | false
  blind_spot   | false
}

// It's measured along the walls' direction, and `corners` are those of the box round it.
pub data Island { kind: Kind, length_cm: Int, depth_cm: Int, corners: List<Point> }

// A cell's label is its island's place in `all`. A cell that `is_marked` by hand is furniture,
// whatever its island was taken for.
pub data Islands { all: List<Island>, labels: List<Int?>, is_marked: List<Bool> }

// Something this long and this thin is a piece of wall that has come adrift.
const least_partition_length_cm = 100
const most_partition_thickness_cm = 20

pub fn find(grid: Grid, frame: Frame, furniture_cm: Int, take is_marked: List<Bool>) -> Islands {
  require is_marked.size == grid.cells.size

  lumps = regions.of_cells(grid.shape, :by_corners_too, at => grid.cells[at] is not :free)
  all = lumps.members().map(cells => judge(grid, frame, cells, furniture_cm))
  Islands { all, labels: lumps.labels, is_marked }
}

fn judge(grid: Grid, frame: Frame, cells: [Int], furniture_cm: Int) -> Island {
  (low, high) = bounds(grid, frame, cells)
  size = high.minus(low).times(F64(grid.cell_cm))
  length_cm = max(size.x, size.y).round().to_int_clamped()
  depth_cm = min(size.x, size.y).round().to_int_clamped()
  is_unseen = cells.all(at => grid.cells[at] is :unexplored)
  kind: Kind = if cells.any(at => grid.shape.is_on_edge(at)) {
    :outer
  } else if cells.any(at => grid.cells[at] is :locked) {
    :locked
  } else if not is_unseen and length_cm >= least_partition_length_cm and is_thin(grid, cells) {
    :partition
  } else if length_cm > furniture_cm {
    :too_long
  } else if is_unseen {
    :blind_spot
  } else {
    :furniture
  }

  Island { kind, length_cm, depth_cm, corners: corners_of((low, high), frame) }
}

// An island that's blamed on its length is no wall once furniture may be that long.
pub proof fn length_is_all_that_is_wrong(
  grid: Grid,
  frame: Frame,
  cells: [Int],
  set_cm: Int,
  offered_cm: Int,
) {
  claim if judge(grid, frame, cells, set_cm) returns island
      and judge(grid, frame, cells, offered_cm) returns later {
    if island.kind is :too_long and island.length_cm <= offered_cm { not later.kind.is_wall }
  }
}

// A strip's thickness is about twice its area over its perimeter, even if it turns a corner.
fn is_thin(grid: Grid, cells: [Int]) -> Bool {
  perimeter = cells.sum(cell => grid.free_sides(cell))
  2 * cells.size * grid.cell_cm <= most_partition_thickness_cm * perimeter
}

// The least and the greatest corner of the box round the cells, along the frame's axes.
pub fn bounds(grid: Grid, frame: Frame, cells: [Int]) -> (Point, Point) {
  var low = Point { x: F64.infinity(), y: F64.infinity() }, high = low.times(-1.0)
  for cell in cells {
    at = frame.from_grid(center_of(grid.shape, cell))
    low = Point { x: min(low.x, at.x - 0.5), y: min(low.y, at.y - 0.5) }
    high = Point { x: max(high.x, at.x + 0.5), y: max(high.y, at.y + 0.5) }
  }

  (low, high)
}

pub fn corners_of(box: (Point, Point), frame: Frame) -> List<Point> {
  (low, high) = box
  corners = [low, Point { x: high.x, y: low.y }, high, Point { x: low.x, y: high.y }]
  corners.map(corner => frame.to_grid(corner))
}

pub fn Island.middle(self) -> Point { @corners[0].halfway_to(@corners[2]) }

pub fn Islands.at(self, cell: Int) -> read Island? { @all[try @labels[cell]] }

pub fn Islands.is_wall(self, cell: Int) -> Bool {
  not @is_marked[cell] and (@at(cell)?.kind.is_wall else false)
}

pub fn Islands.is_furniture(self, cell: Int) -> Bool {
  @is_marked[cell] or @at(cell)?.kind is some(:furniture)
}
