// Proves that cleanup never walls off floor that the robot can drive to. The other claims judge
// what's reachable on the cleaned grid, so they wouldn't notice. These judge it on the scan.
import ./cleanup { has_obstacles_at, is_open_floor }
import ./grid { Grid }
import ./home { Home }
import ./plan { convert }
import ./robot { are_adjacent, covers, covers_what_is_near, touches_cell }
import ./rooms { Rooms }
import ./settings { CrackCm, RobotCm, Settings }
import ./shape { Step, max_side }
import ./spots { Spot }

// The robot covers nothing but cells that were scanned as free.
spec fn stands_on(scan: Grid, robot_cm: Int, spot: Spot) -> Bool {
  every x: Int {
    every y: Int {
      not covers(robot_cm, scan.cell_cm, spot, x, y) or scan.at(x, y) is :free
    }
  }
}

// The robot starts with its center over the dock's cell, and stays on free cells of the scan.
spec fn drives_from_dock(home: Home, robot_cm: Int, route: [Spot]) -> Bool {
  dock = home.dock else return false
  route.size > 0
    and 0 <= dock < home.grid.cells.size
    and touches_cell(route[0], home.grid.shape.column(dock), home.grid.shape.row(dock))
    and (every spot in route { stands_on(home.grid, robot_cm, spot) })
    and every i in 1..route.size { are_adjacent(route[i - 1], route[i]) }
}

// Every cell that the spot is in, or on the edge of, is in a room.
spec fn is_in_rooms(rooms: Rooms, spot: Spot) -> Bool {
  every x: Int {
    every y: Int { not touches_cell(spot, x, y) or rooms.at(x, y) is not none }
  }
}

// Wherever a robot of any width can drive from the dock, the floor under its center is in a room.
pub proof fn every_drive_ends_in_a_room(
  home: Home,
  settings: Settings,
  robot_cm: RobotCm,
  route: [Spot],
) {
  require drives_from_dock(home, robot_cm, route)
  claim if convert(home, settings) returns plan { is_in_rooms(plan.rooms, route[route.size - 1]) }

  if convert(home, settings) returns plan {
    drive_stays_in_rooms(home, plan.rooms, settings.crack_cm, robot_cm, route)
  }
}

// What `convert` claims, as far as it matters here.
spec fn are_rooms_of(rooms: Rooms, home: Home, crack_cm: Int) -> Bool {
  cleaned = rooms.floor.grid
  cleaned.shape == home.grid.shape
    and cleanup.keeps_open_floor(home.grid, cleaned, crack_cm, home.dock)
    and if home.dock is some(dock) and cleaned.cells.get(dock) == :free { rooms.floor.dock == dock }
}

proof fn drive_stays_in_rooms(
  home: Home,
  rooms: Rooms,
  crack_cm: CrackCm,
  robot_cm: RobotCm,
  route: [Spot],
) {
  require are_rooms_of(rooms, home, crack_cm) and drives_from_dock(home, robot_cm, route)
  claim is_in_rooms(rooms, route[route.size - 1])

  spec last = route[route.size - 1]
  if route.size == 1 {
    spec dock = home.dock else 0
    spec (x, y) = (home.grid.shape.column(dock), home.grid.shape.row(dock))
    robot_is_over_open_floor(home.grid, crack_cm, robot_cm, last, x, y)
    rooms_surround(home, rooms, crack_cm, robot_cm, last, x, y)
    return
  }

  drive_stays_in_rooms(home, rooms, crack_cm, robot_cm, route[..route.size - 1])

  // Both spots touch this cell.
  spec before = route[route.size - 2]
  spec (x, y) = (min(before.x, last.x).floor_div(2), min(before.y, last.y).floor_div(2))
  rooms_surround(home, rooms, crack_cm, robot_cm, last, x, y)
}

// If one cell under the robot's center is in a room, so are the others, by way of their sides.
proof fn rooms_surround(
  home: Home,
  rooms: Rooms,
  crack_cm: CrackCm,
  robot_cm: RobotCm,
  spot: Spot,
  x: Int,
  y: Int,
) {
  require are_rooms_of(rooms, home, crack_cm) and stands_on(home.grid, robot_cm, spot)
  require touches_cell(spot, x, y) and rooms.at(x, y) is not none
  claim is_in_rooms(rooms, spot)

  prove every other in x - 1..=x + 1 {
    if touches_cell(spot, other, y) { rooms.at(other, y) is not none }
  } by {
    robot_is_over_open_floor(home.grid, crack_cm, robot_cm, spot, other, y)
    rooms_spread(home, rooms, crack_cm, x, y, other, y)
  }

  prove every column in x - 1..=x + 1 {
    every row in y - 1..=y + 1 {
      if touches_cell(spot, column, row) { rooms.at(column, row) is not none }
    }
  } by {
    robot_is_over_open_floor(home.grid, crack_cm, robot_cm, spot, column, row)
    rooms_spread(home, rooms, crack_cm, column, y, column, row)
  }
}

// Open floor that's beside a room is in a room.
proof fn rooms_spread(
  home: Home,
  rooms: Rooms,
  crack_cm: CrackCm,
  x: Int,
  y: Int,
  next_x: Int,
  next_y: Int,
) {
  require are_rooms_of(rooms, home, crack_cm) and rooms.at(x, y) is not none
  require (x - next_x).abs() + (y - next_y).abs() <= 1
  require home.grid.shape.cell_at(next_x, next_y) is some(next)
    and is_open_floor(home.grid, crack_cm, next)
  claim rooms.at(next_x, next_y) is not none

  spec cell = home.grid.shape.cell_at(x, y) else 0
  spec next = home.grid.shape.cell_at(next_x, next_y) else 0
  spec step: Step = if next_x < x {
    :east
  } else if next_x > x {
    :west
  } else if next_y < y {
    :south
  } else {
    :north
  }

  prove next == cell or home.grid.shape.neighbor(next, step) == cell
}

// A crack is narrower than any robot, which would cover one of the obstacles at its ends.
proof fn robot_is_over_open_floor(
  scan: Grid,
  crack_cm: CrackCm,
  robot_cm: RobotCm,
  spot: Spot,
  x: Int,
  y: Int,
) {
  require stands_on(scan, robot_cm, spot) and touches_cell(spot, x, y)
  claim scan.shape.cell_at(x, y) is some(cell) and is_open_floor(scan, crack_cm, cell)

  spec cell = scan.shape.cell_at(x, y) else 0
  prove every back in 1..=max_side {
    every on in 1..=max_side {
      if (back + on - 1) * scan.cell_cm <= crack_cm { not has_obstacles_at(scan, cell, back, on) }
    }
  } by {
    covers_what_is_near(robot_cm, scan.cell_cm, spot, x - back, y, back + on - 1)
    covers_what_is_near(robot_cm, scan.cell_cm, spot, x + on, y, back + on - 1)
    covers_what_is_near(robot_cm, scan.cell_cm, spot, x, y - back, back + on - 1)
    covers_what_is_near(robot_cm, scan.cell_cm, spot, x, y + on, back + on - 1)
  }
}
