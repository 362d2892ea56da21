import ./floor { Floor }
import ./grid { Cell }
import ./helpers { home_of, two_rooms, with_block }
import ./home { Home }
import ./robot { can_drive, can_stand }
import ./rooms { Rooms }
import ./shape { Step }
import ./space { measure_space }

// The left room has the gap in the wall, and all that's left of it.
fn left_and_right(home: Home) -> Rooms {
  grid = home.grid
  zones = List.filled_by(grid.cells.size, at => if grid.shape.column(at) <= 21 { 0 } else { 1 })
  Rooms(Floor(grid, 44), zones)
}

fn gaps_in(home: Home, robot_cm: RobotCm) -> List<Gap> {
  rooms = left_and_right(home)
  space = measure_space(rooms)
  find(Grounds(rooms, home.grid, space), Set(), robot_cm)
}

fn straight(x: Int, y: Int, step: Step, length: Int) -> List<Spot> {
  List.filled_by(length + 1, n => Spot { x: x + n * step.dx, y: y + n * step.dy })
}

fn outcomes(home: Home, robot_cm: RobotCm) -> List<(Int, Text)> {
  gaps_in(home, robot_cm).map(gap => {
    word: Text = match gap.access {
      :door(_) => "door"
      :too_narrow => "too narrow"
      :obstructed => "obstructed"
      :swept => "swept"
    }

    (gap.width_cm, word)
  })
}

test "a robot gets through a gap of its own width, and not one that's a centimeter less" {
  cells = each(2..=8)
  home = home_of(two_rooms(cells))
  expect outcomes(home, 10 * cells) == [(10 * cells, "door")]
  expect outcomes(home, 10 * cells + 1) == [(10 * cells, "too narrow")]
}

test "two gaps in one wall are judged separately" {
  home = with_block(home_of(two_rooms(6)), (21, 21), (13, 14), cell: :free)
  expect outcomes(home, 35) == [(60, "door"), (20, "too narrow")]
}

test "something that stands just behind a wide doorway narrows it or shuts it" {
  cell = each(Cell.blocked, Cell.unexplored)
  behind = with_block(home_of(two_rooms(8)), (25, 26), (3, 16), cell: cell)
  expect outcomes(behind, 30) == [(30, "door")]
  expect outcomes(behind, 35).map(it => it.1) == ["obstructed"]
}

test "the check refuses a way that jumps, scrapes a wall, stops short or starts elsewhere" {
  rooms = left_and_right(home_of(two_rooms(4)))
  space = measure_space(rooms)
  ground = Grounds(rooms, rooms.floor.grid, space).cleaned
  way = straight(44, 16, :east, 10)
  expect can_drive(ground, 40, way, way[0], 1)
  expect not can_drive(ground, 40, [way[0], way[10]], way[0], 1)
  expect not can_drive(ground, 40, straight(44, 17, :east, 10), Spot { x: 44, y: 17 }, 1)
  expect not can_drive(ground, 40, way[..10], way[0], 1)
  expect not can_drive(ground, 40, way[1..], way[0], 1)
  expect not can_drive(ground, 40, [], way[0], 1)
}

test "the check refuses a way that goes round by another doorway" {
  rooms = left_and_right(with_block(home_of(two_rooms(4)), (21, 21), (13, 16), cell: :free))
  space = measure_space(rooms)
  ground = Grounds(rooms, rooms.floor.grid, space).cleaned
  way = straight(44, 16, :west, 12) + straight(32, 17, :south, 13) + straight(33, 30, :east, 21)
  expect can_drive(ground, 40, way[..13], way[0], 0)
  expect way.all(spot => can_stand(ground, 40, spot, none))
  expect not can_drive(ground, 40, way, way[0], 1)
}

// The wall is gone, so the border runs from top to bottom. It's 60 cm wide beside an alcove at the
// top, which is too shallow for the robot. The way through is at the bottom, and is 50 cm wide.
test "a door is marked where the robot crosses, and not where its border is widest" {
  open = with_block(home_of(two_rooms(0)), (21, 21), (1, 20), cell: :free)
  alcove = with_block(with_block(open, (25, 25), (1, 15)), (23, 24), (15, 15))
  home = with_block(alcove, (18, 20), (15, 15))
  [door] = gaps_in(home, 40) else panic("there's one gap")
  expect door.is_door() and door.width_cm == 50 and door.place.x == 44 and door.place.y >= 36
}
