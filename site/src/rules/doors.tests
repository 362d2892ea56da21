import ./floor { Floor }
import ./grid { Cell, Grid }
import ./helpers { grid_of, two_rooms, with_box }

// The left room has the gap in the wall, and all that's left of it.
fn openings_in(grid: Grid, robot_cm: RobotCm) -> List<Opening> {
  zones = List.filled_by(grid.cells.size, at => if grid.shape.column(at) <= 21 { 0 } else { 1 })
  find(Rooms(Floor(grid, 44), zones), robot_cm)
}

fn outcomes(grid: Grid, robot_cm: RobotCm) -> List<(Int, Text)> {
  openings_in(grid, robot_cm).map(opening => {
    word: Text = match opening.access {
      :door(_) => "door"
      :too_narrow => "too narrow"
      :obstructed => "obstructed"
    }

    (opening.width_cm, word)
  })
}

test "a robot gets through a gap of its own width, and not one that's a centimeter less" {
  cells = each(2..=8)
  grid = grid_of(two_rooms(cells))
  expect outcomes(grid, 10 * cells) == [(10 * cells, "door")]
  expect outcomes(grid, 10 * cells + 1) == [(10 * cells, "too narrow")]
}

test "two gaps in one wall are judged separately" {
  grid = with_box(grid_of(two_rooms(6)), (21, 22), (13, 15), :free)
  expect outcomes(grid, 35) == [(60, "door"), (20, "too narrow")]
}

test "something that stands just behind a wide doorway narrows it or shuts it" {
  cell = each(Cell.blocked, Cell.unexplored)
  behind = with_box(grid_of(two_rooms(8)), (25, 27), (3, 17), cell)
  expect outcomes(behind, 30) == [(30, "door")]
  expect outcomes(behind, 35).map(it => it.1) == ["obstructed"]
}

test "the check refuses a route that jumps, scrapes a wall or stops short" {
  grid = grid_of(two_rooms(4))
  zones = List.filled_by(grid.cells.size, at => if grid.shape.column(at) <= 21 { 0 } else { 1 })
  rooms = Rooms(Floor(grid, 44), zones)
  route = List.filled_by(9, n => Spot { x: 40 + n, y: 16 })
  expect can_drive(rooms, 40, route, 0, 1)
  expect not can_drive(rooms, 40, [route[0], route[8]], 0, 1)
  expect not can_drive(rooms, 40, route.map(spot => Spot { ..spot, y: 17 }), 0, 1)
  expect not can_drive(rooms, 40, route[..8], 0, 1)
}
