import random
import ./drawn
import ./grid { Cell }
import ./helpers { grid_of, home_of, other_side, two_rooms, with_block }
import ./names { Pin }
import ./shape { Shape, side_steps }

test "two rooms with a doorway between them" {
  home = Home { grid: grid_of(two_rooms(8)), dock: 44, pins: [Pin { cell: 84, name: "Den" }] }
  plan = convert(home, Settings {})
  expect plan.names == ["Room 1", "Den"]
  expect plan.details.map(room => room.cell_count) == [408, 400] and plan.total_m2() == 8.08
  expect plan.doors().map(door => (door.from, door.to, door.width_cm())) == [(0, 1, 80)]
  expect plan.details.all(room => room.is_linked)
}

test "a room behind a gap that's too narrow is still a room, but has no door" {
  plan = convert(Home { grid: grid_of(two_rooms(3)), dock: 84 }, Settings {})
  expect plan.details.map(room => room.is_linked) == [false, true]
  expect plan.openings.map(opening => opening.best_gap().access) == [:too_narrow]
}

test "a grid with no floor has no rooms, and a single free cell is one" {
  expect convert(home_of(["#?"]), Settings {}).names == []
  expect convert(home_of(["."]), Settings { speck_cells: 0 }).names == ["Room 1"]
}

data Daub { x: u8, y: u8, width: u8, height: u8, cell: Cell }

fn daubed(daubs: [Daub]) -> Home {
  var home = home_of(two_rooms(7))
  for daub in daubs {
    (x, y) = (Int(daub.x) * 7 % 43, Int(daub.y) * 5 % 22)
    (right, bottom) = (min(x + Int(daub.width) % 9, 42), min(y + Int(daub.height) % 9, 21))
    home = with_block(home, (x, right), (y, bottom), cell: daub.cell)
  }

  home
}

fn flood(grid: Grid, start: Int, is_open: fn(Int) -> Bool) -> List<Int> {
  found = graph.reachable([start], cell => {
    side_steps.filter_map(step => grid.shape.neighbor(cell, step)).filter(next => is_open(next))
  })

  found.keys().sorted()
}

// This measures in centimeters, and shares nothing with the check that routes are put through.
fn scrapes(grid: Grid, center: Point, robot_cm: Int) -> Bool {
  for y in -1..=grid.shape.height {
    for x in -1..=grid.shape.width {
      if grid.at(x, y) is :free { continue }
      nearest = Point {
        x: center.x.clamp(F64(x), F64(x + 1)),
        y: center.y.clamp(F64(y), F64(y + 1)),
      }

      if nearest.distance_to(center) * F64(grid.cell_cm) < F64(robot_cm) / 2.0 - 0.001 {
        return true
      }
    }
  }

  false
}

fn expect_rules(home: Home, settings: Settings) {
  plan = convert(home, settings)
  grid = plan.cleaned()
  dock = plan.rooms.floor.dock else return
  members = plan.rooms.parts.members()
  expect members.flatten().sorted() == flood(grid, dock, cell => grid.cells[cell] is :free)
  is_divided = home.corrections.any(it => it.kind is :divide)
  least_m2 = if is_divided {
    min(settings.smallest_room_m2, 0.25)
  } else {
    settings.smallest_room_m2
  }

  for room, cells in members {
    expect flood(grid, cells[0], cell => plan.rooms.of(cell) == room) == cells
    expect plan.details[room].door_count
      == plan.doors().count(door => other_side(door, room) is not none)
    expect members.size == 1 or plan.area_m2(room) >= least_m2
  }

  for gap in plan.openings.flat_map(opening => opening.gaps) {
    :door(route) = gap.access else continue
    expect gap.width_cm >= settings.robot_cm

    // A divide's door is as wide as its span, whatever stands near it.
    is_divided_here = gap.spots.any(spot => plan.divided.has(spot))
    clear_cm = if is_divided_here { settings.robot_cm } else { gap.width_cm }
    expect not route.spots().any(spot => scrapes(grid, spot.point(), clear_cm))
  }
}

test "any home, with any settings, keeps the rules" (
  daubs: List<Daub>,
  chosen: Settings,
  is_usual: Bool,
) {
  set_time_limit(120s)
  expect_rules(daubed(daubs), if is_usual { Settings {} } else { chosen })
}

test "a home of any cell size, at any angle, keeps the rules" (seed: u32) {
  set_time_limit(120s)
  study = drawn.study(seed)
  expect_rules(study.home, study.settings)
}

test "so does one with any corrections" (seed: u32) {
  set_time_limit(120s)
  study = drawn.corrected_study(seed)
  expect_rules(study.home, study.settings)
}

// The tests on drawn homes would pass without trying much if these were rare.
test "the drawn homes have plenty of doors, and of openings that aren't doors" {
  set_time_limit(120s)
  studies = List.filled_by(100, seed => drawn.study(seed))
  openings = studies.flat_map(study => convert(study.home, study.settings).openings)
  expect openings.count(opening => opening.is_door()) >= 30
  expect openings.count(opening => opening.best_gap().access is :too_narrow) >= 30
  expect openings.count(opening => opening.best_gap().access is :obstructed) >= 3
}

test "the dusty ones have doors too, and openings that only their specks shut" {
  set_time_limit(120s)
  studies = List.filled_by(200, seed => drawn.dusty_study(seed))
  openings = studies.flat_map(study => convert(study.home, study.settings).openings)
  expect openings.count(opening => opening.is_door()) >= 20
  expect openings.count(opening => opening.best_gap().access is :swept) >= 10
}

test "the largest grid, full of noise, is divided into rooms that cover its reachable floor" {
  set_time_limit(120s)
  var rng = random.new(1)
  cells = List.filled_by(400 * 400, _ => if rng.chance(0.3) { Cell.blocked } else { Cell.free })
  grid = Grid { shape: Shape { width: 400, height: 400 }, cell_cm: 20, cells }
  plan = convert(Home { grid }, Settings {})
  dock = plan.rooms.floor.dock else panic("there's floor")
  reachable = flood(plan.cleaned(), dock, cell => plan.cleaned().cells[cell] is :free)
  expect plan.names.size > 100 and plan.details.sum(room => room.cell_count) == reachable.size
}
