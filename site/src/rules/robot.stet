// What it means for the robot to fit, and to drive into a room. The robot is a disc, and only free
// cells are safe for it. All of this serves for the disc of half its width too.
import ./grid { CellCm }
import ./ground { Ground }
import ./settings { RobotCm }
import ./shape { side_steps }
import ./spots { Spot }

// The width of a robot, or of half of one.
pub type DiscCm = Int where 10 <= it <= 100

// It's rounded up to a whole centimeter.
pub fn half_of(robot_cm: RobotCm) -> DiscCm {
  claim robot_cm <= 2 * result <= robot_cm + 1

  robot_cm.ceil_div(2)
}

// How far `at` is outside a cell, along one axis, in half cells.
spec fn distance_outside(at: Int, cell: Int) -> Int {
  max(0, max(2 * cell - at, at - 2 * cell - 2))
}

// The spot is in the cell at (x, y), or on its edge.
pub spec fn touches_cell(spot: Spot, x: Int, y: Int) -> Bool {
  2 * x <= spot.x <= 2 * x + 2 and 2 * y <= spot.y <= 2 * y + 2
}

// The robot covers some of the cell at (x, y). Just touching it doesn't count. A distance in half
// cells, times the size of a cell, is twice that distance in cm, so it's compared with the
// diameter.
pub spec fn covers(robot_cm: Int, cell_cm: Int, spot: Spot, x: Int, y: Int) -> Bool {
  opaque

  claim if result and robot_cm >= 0 {
    distance_outside(spot.x, x) * cell_cm < robot_cm
      and distance_outside(spot.y, y) * cell_cm < robot_cm
  }

  (dx, dy) = (distance_outside(spot.x, x) * cell_cm, distance_outside(spot.y, y) * cell_cm)
  dx * dx + dy * dy < robot_cm * robot_cm
}

// A robot that's wider than some cells covers whatever is within that many half cells of its
// center.
pub proof fn covers_what_is_near(
  robot_cm: RobotCm,
  cell_cm: CellCm,
  spot: Spot,
  x: Int,
  y: Int,
  cells: Int,
) {
  claim if cells * cell_cm < robot_cm
      and distance_outside(spot.x, x) + distance_outside(spot.y, y) <= cells {
    covers(robot_cm, cell_cm, spot, x, y)
  }

  spec (dx, dy) = (distance_outside(spot.x, x) * cell_cm, distance_outside(spot.y, y) * cell_cm)
  if cells * cell_cm < robot_cm
      and distance_outside(spot.x, x) + distance_outside(spot.y, y) <= cells {
    prove dx >= 0 and dy >= 0 and dx + dy < robot_cm
    prove dx * dx + dy * dy < robot_cm * robot_cm
  }
}

// If the robot covers this cell, then it's a room's floor, and the wanted room's if there is one.
spec fn is_clear(ground: Ground, robot_cm: Int, spot: Spot, wanted: Int?, x: Int, y: Int) -> Bool {
  not covers(robot_cm, ground.cell_cm(), spot, x, y)
    or (ground.room_at(x, y) is some(room) and (wanted is none or wanted == room))
}

// This covers the cells beyond the grid's edge too.
pub spec fn stands_in(ground: Ground, robot_cm: Int, spot: Spot, wanted: Int?) -> Bool {
  every x: Int {
    every y: Int { is_clear(ground, robot_cm, spot, wanted, x, y) }
  }
}

// Between two spots that are half a cell apart, across or down, the robot covers nothing that it
// doesn't cover at one of them.
pub spec fn are_adjacent(a: Spot, b: Spot) -> Bool { (a.x - b.x).abs() + (a.y - b.y).abs() <= 1 }

// The spot is in one of the room's cells, or on the edge of one.
pub spec fn is_over(ground: Ground, spot: Spot, room: Int) -> Bool {
  any x: Int {
    any y: Int { touches_cell(spot, x, y) and ground.room_at(x, y) == room }
  }
}

// The robot is wholly inside the room, and so is a circle round it of the room's entry width.
pub spec fn has_entered(ground: Ground, robot_cm: Int, spot: Spot, room: Int) -> Bool {
  stands_in(ground, max(robot_cm, ground.entry_cm(room)), spot, room)
}

// The robot starts at `place` and ends having entered the room. All the way it's on nothing but
// floor, and its center is over that room, so it can't go round by another doorway.
pub spec fn leads_into(ground: Ground, robot_cm: Int, way: [Spot], place: Spot, room: Int) -> Bool {
  way.size > 0
    and way[0] == place
    and has_entered(ground, robot_cm, way[way.size - 1], room)
    and (every spot in way {
      stands_in(ground, robot_cm, spot, none) and is_over(ground, spot, room)
    })
    and every i in 1..way.size { are_adjacent(way[i - 1], way[i]) }
}

// No way at all leads from the place into the room.
pub spec fn is_shut_out(ground: Ground, robot_cm: Int, place: Spot, room: Int) -> Bool {
  opaque

  every way: [Spot] { not leads_into(ground, robot_cm, way, place, room) }
}

// A wider disc covers all that a narrower one does, so it can go nowhere new.
pub proof fn shuts_out_wider(
  ground: Ground,
  narrow_cm: DiscCm,
  wide_cm: DiscCm,
  place: Spot,
  room: Int,
) {
  claim if narrow_cm <= wide_cm and is_shut_out(ground, narrow_cm, place, room) {
    is_shut_out(ground, wide_cm, place, room)
  }

  holds_narrower(ground, narrow_cm, wide_cm)
  holds_narrower(ground, max(narrow_cm, ground.entry_cm(room)), max(wide_cm, ground.entry_cm(room)))
}

proof fn holds_narrower(ground: Ground, narrow_cm: DiscCm, wide_cm: DiscCm) {
  claim every spot: Spot {
    every wanted: Int? {
      if narrow_cm <= wide_cm and stands_in(ground, wide_cm, spot, wanted) {
        stands_in(ground, narrow_cm, spot, wanted)
      }
    }
  }
}

// The search is proved to find only such ways, so the page never asks this. The tests do, to try
// `leads_into` on ways that are known to be good or bad.
pub fn can_drive(ground: Ground, robot_cm: DiscCm, way: [Spot], place: Spot, room: Int) -> Bool {
  claim result == leads_into(ground, robot_cm, way, place, room)

  if way.first() != place { return false }
  for i in 1..way.size {
    if (way[i - 1].x - way[i].x).abs() + (way[i - 1].y - way[i].y).abs() > 1 { return false }
  }

  is_in(ground, robot_cm, way[way.size - 1], room)
    and way.all(spot => can_stand(ground, robot_cm, spot, none) and touches(ground, spot, room))
}

pub fn is_in(ground: Ground, robot_cm: DiscCm, spot: Spot, room: Int) -> Bool {
  claim result == has_entered(ground, robot_cm, spot, room)

  // A search asks this at every spot, and four cells on the circle's rim rule out most of them.
  (circle_cm, cell_cm) = (max(robot_cm, ground.entry_cm(room)), ground.cell_cm())
  reach = (circle_cm - 1) / cell_cm
  for step in side_steps {
    (x, y) = ((spot.x + step.dx * reach).floor_div(2), (spot.y + step.dy * reach).floor_div(2))
    if is_covered(circle_cm, cell_cm, spot, x, y) and ground.room_at(x, y) != room { return false }
  }

  can_stand(ground, circle_cm, spot, room)
}

pub fn touches(ground: Ground, spot: Spot, room: Int) -> Bool {
  claim result == is_over(ground, spot, room)

  (left, right) = ((spot.x - 1).floor_div(2), spot.x.floor_div(2))
  (top, bottom) = ((spot.y - 1).floor_div(2), spot.y.floor_div(2))
  ground.room_at(left, top) == room
    or ground.room_at(right, top) == room
    or ground.room_at(left, bottom) == room
    or ground.room_at(right, bottom) == room
}

// Whether the robot is wholly inside the wanted room, or on any rooms' floor if none is wanted.
pub fn can_stand(ground: Ground, robot_cm: DiscCm, spot: Spot, wanted: Int?) -> Bool {
  claim result == stands_in(ground, robot_cm, spot, wanted)

  cell_cm = ground.cell_cm()
  (left, right) = lines_near(robot_cm, cell_cm, spot.x)
  (top, bottom) = lines_near(robot_cm, cell_cm, spot.y)
  for y in top..bottom {
    invariant every row in top..y {
      every x in left..right { is_clear(ground, robot_cm, spot, wanted, x, row) }
    }

    for x in left..right {
      if not is_covered(robot_cm, cell_cm, spot, x, y) { continue }
      room = ground.room_at(x, y) else return false
      if wanted is some(only) and room != only { return false }
    }
  }

  true
}

// The columns, or the rows, that a robot whose center is at `at` might cover.
fn lines_near(robot_cm: DiscCm, cell_cm: CellCm, at: Int) -> (Int, Int) {
  claim every cell: Int {
    if distance_outside(at, cell) * cell_cm < robot_cm { result.0 <= cell < result.1 }
  }

  reach = robot_cm / cell_cm

  ((at - reach).floor_div(2) - 1, (at + reach).floor_div(2) + 1)
}

fn is_covered(robot_cm: DiscCm, cell_cm: CellCm, spot: Spot, x: Int, y: Int) -> Bool {
  claim result == covers(robot_cm, cell_cm, spot, x, y)

  dx = (spot.x - spot.x.clamp(2 * x, 2 * x + 2)).abs() * cell_cm
  dy = (spot.y - spot.y.clamp(2 * y, 2 * y + 2)).abs() * cell_cm
  dx * dx + dy * dy < robot_cm * robot_cm
}
