import random
import ./findings { Remedy, about }
import ./floor { Floor }
import ./grid { Cell, Grid }
import ./helpers {
  box_home, box_of, finding_with, home_of, is_mended, titles, two_rooms, upside_down, with_block,
  with_lines, with_wall,
}
import ./home { Home }
import ./plan { convert }
import ./robot { can_drive, can_stand }
import ./rooms { Rooms }
import ./samples { Sample }
import ./settings { Settings }
import ./shape { Shape, Step }
import ./space { measure_space }
import ./study { Study }

// The left room has the gap in the wall, and all that's left of it.
fn left_and_right(home: Home) -> Rooms {
  grid = home.grid
  zones = List.filled_by(grid.cells.size, at => if grid.shape.column(at) <= 21 { 0 } else { 1 })
  Rooms(Floor(grid, 44), zones)
}

fn gaps_in(home: Home, robot_cm: RobotCm) -> List<Gap> {
  rooms = left_and_right(home)
  space = measure_space(rooms)
  find(Grounds(rooms, home.grid, space), Set(), robot_cm)
}

fn straight(x: Int, y: Int, step: Step, length: Int) -> List<Spot> {
  List.filled_by(length + 1, n => Spot { x: x + n * step.dx, y: y + n * step.dy })
}

fn outcomes(home: Home, robot_cm: RobotCm) -> List<(Int, Text)> {
  gaps_in(home, robot_cm).map(gap => {
    word: Text = match gap.access {
      :door(_) => "door"
      :too_narrow => "too narrow"
      :obstructed => "obstructed"
      :swept => "swept"
    }

    (gap.width_cm, word)
  })
}

test "a robot gets through a gap of its own width, and not one that's a centimeter less" {
  cells = each(2..=8)
  home = home_of(two_rooms(cells))
  expect outcomes(home, 10 * cells) == [(10 * cells, "door")]
  expect outcomes(home, 10 * cells + 1) == [(10 * cells, "too narrow")]
}

test "two gaps in one wall are judged separately" {
  home = with_block(home_of(two_rooms(6)), (21, 21), (13, 14), cell: :free)
  expect outcomes(home, 35) == [(60, "door"), (20, "too narrow")]
}

test "something that stands just behind a wide doorway narrows it or shuts it" {
  cell = each(Cell.blocked, Cell.unexplored)
  behind = with_block(home_of(two_rooms(8)), (25, 26), (3, 16), cell: cell)
  expect outcomes(behind, 30) == [(30, "door")]
  expect outcomes(behind, 35).map(it => it.1) == ["obstructed"]
}

test "the check refuses a way that jumps, scrapes a wall, stops short or starts elsewhere" {
  rooms = left_and_right(home_of(two_rooms(4)))
  space = measure_space(rooms)
  ground = Grounds(rooms, rooms.floor.grid, space).cleaned
  way = straight(44, 16, :east, 10)
  expect can_drive(ground, 40, way, way[0], 1)
  expect not can_drive(ground, 40, [way[0], way[10]], way[0], 1)
  expect not can_drive(ground, 40, straight(44, 17, :east, 10), Spot { x: 44, y: 17 }, 1)
  expect not can_drive(ground, 40, way[..10], way[0], 1)
  expect not can_drive(ground, 40, way[1..], way[0], 1)
  expect not can_drive(ground, 40, [], way[0], 1)
}

test "the check refuses a way that goes round by another doorway" {
  rooms = left_and_right(with_block(home_of(two_rooms(4)), (21, 21), (13, 16), cell: :free))
  space = measure_space(rooms)
  ground = Grounds(rooms, rooms.floor.grid, space).cleaned
  way = straight(44, 16, :west, 12) + straight(32, 17, :south, 13) + straight(33, 30, :east, 21)
  expect can_drive(ground, 40, way[..13], way[0], 0)
  expect way.all(spot => can_stand(ground, 40, spot, none))
  expect not can_drive(ground, 40, way, way[0], 1)
}

// The wall is gone, so the border runs from top to bottom. It's 60 cm wide beside an alcove at the
// top, which is too shallow for the robot. The way through is at the bottom, and is 50 cm wide.
test "a door is marked where the robot crosses, and not where its border is widest" {
  open = with_block(home_of(two_rooms(0)), (21, 21), (1, 20), cell: :free)
  alcove = with_block(with_block(open, (25, 25), (1, 15)), (23, 24), (15, 15))
  home = with_block(alcove, (18, 20), (15, 15))
  [door] = gaps_in(home, 40) else panic("there's one gap")
  expect door.is_door() and door.width_cm == 50 and door.place.x == 44 and door.place.y >= 36
}

// The wall starts at row 41, and the chest is wider than its doorway of 80 cm.
fn box_with_chest(last_wall_row: Int, chest_rows: (Int, Int)) -> Home {
  with_block(with_wall(box_of(62, 87), (41, last_wall_row), [(23, 38)]), (19, 42), chest_rows)
}

fn door_widths(home: Home) -> List<Int> {
  convert(home, Settings {}).doors().map(door => door.width_cm())
}

test "a doorway with a chest 15 cm from it is no door, whichever side that's on" {
  home = box_with_chest(45, each((30, 37), (49, 56)))
  expect convert(home, Settings {}).names.size == 2 and door_widths(home) == []
  expect finding_with(home).title == "No door leads to Room 2"
  expect finding_with(home).remedy is none
}

test "with the chest 50 cm from it, it's a door that's as wide as the way past the chest" {
  home = box_with_chest(45, each((23, 30), (56, 63)))
  expect door_widths(home) == [50] and titles(home, "") == []
}

test "the offer is for a robot that gets past the chest" {
  home = box_with_chest(42, each((28, 35), (48, 55)))
  expect door_widths(home) == []
  expect finding_with(home).remedy == Remedy { knob: :robot, value: 25 }
  expect is_mended(Study { home })
}

test "a pocket counts as the room once it holds 1 m, or three quarters of the room's widest circle" {
  // The pocket is between the doorway and a cabinet, and the rest of the room is beyond that.
  (pocket, rest, doors) = each((19, 40, 0), (20, 40, 1), (14, 20, 0), (15, 20, 1))
  walled = with_wall(box_of(42, 53 + pocket + rest), (41, 41), [(13, 28)])
  home = with_block(walled, (4, 37), (42 + pocket, 51 + pocket))
  expect door_widths(home).size == doors
}

test "dust in the middle of a closet doesn't shut its door" {
  closet = with_wall(box_of(42, 54), (40, 40), [(17, 24)])
  narrowed = with_block(with_block(closet, (1, 14), (41, 52)), (27, 40), (41, 52))
  home = with_lines(with_block(narrowed, (20, 21), (46, 47)), "divide 0 40 41 40")
  expect door_widths(home) == [40]
}

test "the cottage's laundry stays shut when it's turned upside down" {
  home = upside_down(Sample.cottage.home())
  expect door_widths(home).size == 1
  expect titles(home, "") == ["Kitchen and Dining room are one room", "No door leads to Laundry"]
}

test "a room that's merely shallow has a door, for any robot that it can hold" {
  expect door_widths(with_lines(box_home(), "divide 0 10 41 10")).size == 1
  strip = with_lines(box_home(), "divide 0 5 41 5")
  expect finding_with(strip).remedy == Remedy { knob: :robot, value: 25 }
  expect is_mended(Study { home: strip })
}

fn on_its_side(grid: Grid) -> Grid {
  shape = Shape { width: grid.shape.height, height: grid.shape.width }
  cells = List.filled_by(shape.size(), at => grid.at(shape.row(at), shape.column(at)))
  Grid { shape, cell_cm: grid.cell_cm, cells }
}

// This doesn't ask how doors are judged. The drawing says how wide the only way through is.
test "two rooms have a door, or an offer, for just the robots that can drive from one to the other" (
  seed: u32,
) {
  set_time_limit(120s)
  var rng = random.new(seed)
  (wall, doorway, past) = (rng.between(1, 8), rng.between(7, 18), rng.between(3, 10))
  walled = with_wall(box_of(56, 96 + wall), (48, 47 + wall), [(19, 18 + doorway)])
  var home = with_block(walled, (16, 21 + doorway), (40 - past, 47 - past))
  if rng.chance(0.5) { home = upside_down(home) }
  if rng.chance(0.5) { home = Home { grid: on_its_side(home.grid) } }

  (robot_cm, way_cm) = (rng.between(20, 55), 5 * min(doorway, past))
  plan = convert(home, Settings { robot_cm })
  expect plan.doors().map(door => door.width_cm()) == if robot_cm <= way_cm { [way_cm] } else { [] }
  expect about(plan).filter_map(finding => finding.remedy?.value)
    == if 20 <= way_cm < robot_cm { [way_cm] } else { [] }
}

// This doesn't ask how doors are judged. The wall runs right across the box, at any slant.
test "no door leads through a thin wall whose gaps are all under half the robot's width" (
  seed: u32,
) {
  set_time_limit(120s)
  var rng = random.new(seed), home = box_home()
  (slope, piece, gap) = (1.6 * rng.float() - 0.8, rng.between(1, 4), rng.between(1, 2))
  (first, last) = (rng.between(10, 16), rng.between(24, 30))
  for x in 1..=40 {
    if first <= x <= last and (x - first) % (gap + piece) < gap { continue }
    y = 35 + (slope * F64(x - 20)).round().to_int_clamped()
    home.grid.cells[y * 42 + x] = :blocked
  }

  // A gap is at most two cells across and two down, which is 14 cm.
  expect convert(home, Settings { robot_cm: rng.between(30, 45) }).doors() == []
}
