// Follows the edge of each room along the sides of its cells.
import ./grid { Grid }
import ./point { Point }
import ./shape { side_steps }

// What lies on the other side of a room's edge.
pub type Beyond = wall | unexplored | room(Int)

// One side of one cell. The room is on the right of whoever walks from `start` to `end`. An edge
// `is_held` if straightening has to keep close to it.
pub data Edge { start: Point, end: Point, beyond: Beyond, is_held: Bool = false }

pub fn Edge.middle(self) -> Point { @start.halfway_to(@end) }

pub fn Edge.heading(self) -> Point { @end.minus(@start) }

// The center of the cell that's on its other side.
pub fn Edge.middle_beyond(self) -> Point {
  @middle().plus(Point { x: @heading().y, y: -@heading().x }.times(0.5))
}

// A closed loop. It runs clockwise round a room, and the other way round a hole in one.
pub data Ring { room: Int, edges: List<Edge> }

// Each side of a cell starts at this corner of it. They're in the order of `side_steps`.
const cell_corners: List<(F64, F64)> = [(1.0, 0.0), (1.0, 1.0), (0.0, 1.0), (0.0, 0.0)]

pub fn rings(grid: Grid, labels: [Int?]) -> List<Ring> {
  var found = List<Ring>(), is_traced = List.filled(4 * labels.size, false)
  for cell, label in labels {
    room = label else continue
    for side in 0..4 {
      if is_traced[4 * cell + side] or next_in_room(grid, labels, cell, side) is not none {
        continue
      }

      found.push(Ring { room, edges: follow(grid, labels, cell, side, edit is_traced) })
    }
  }

  found
}

fn next_in_room(grid: Grid, labels: [Int?], cell: Int, side: Int) -> Int? {
  next = try grid.shape.neighbor(cell, side_steps[side])
  if labels[next] == labels[cell] { next } else { none }
}

fn follow(
  grid: Grid,
  labels: [Int?],
  first_cell: Int,
  first_side: Int,
  edit is_traced: List<Bool>,
) -> List<Edge> {
  var edges = List<Edge>(), cell = first_cell, side = first_side
  while not is_traced[4 * cell + side] {
    is_traced[4 * cell + side] = true
    edges.push(edge_of(grid, labels, cell, side))

    // Turn right at an outside corner, turn left at an inside one, and otherwise go straight on.
    onward = (side + 1) % 4
    ahead = next_in_room(grid, labels, cell, onward) else {
      side = onward
      continue
    }

    if next_in_room(grid, labels, ahead, side) is some(round_corner) {
      (cell, side) = (round_corner, (side + 3) % 4)
    } else {
      cell = ahead
    }
  }

  edges
}

fn edge_of(grid: Grid, labels: [Int?], cell: Int, side: Int) -> Edge {
  origin = Point { x: F64(grid.shape.column(cell)), y: F64(grid.shape.row(cell)) }
  (start, end) = (cell_corners[side], cell_corners[(side + 1) % 4])
  beyond: Beyond = match grid.shape.neighbor(cell, side_steps[side]) {
    some(next) if labels[next] is some(room) => :room(room)
    some(next) if grid.cells[next].is_obstacle() => :wall
    else => :unexplored
  }

  Edge {
    start: origin.plus(Point { x: start.0, y: start.1 }),
    end: origin.plus(Point { x: end.0, y: end.1 }),
    beyond,
  }
}

// It's negative for a loop that runs counterclockwise.
pub fn area_inside(corners: [Point]) -> F64 {
  var twice = 0.0
  for index, corner in corners { twice += corner.cross(corners[(index + 1) % corners.size]) }

  twice / 2.0
}
