import random
import ./drawn
import ./gaps { Access }
import ./grid { Cell }
import ./helpers {
  bare_floor, blocked_hall, box_home, box_with_doorway, box_with_gaps, finding_with, findings_in,
  floor_with_island, grid_of, is_mended, only_finding, other_side, titles, two_rooms, with_block,
  with_lines, with_wall,
}
import ./home { Home }
import ./names { Pin }
import ./plan { convert }
import ./settings { Settings }
import ./study { Study }

fn pinned(gap_cells: Int, settings: Settings) -> Study {
  pins: List<Pin> = [Pin { cell: 44, name: "Hall" }, Pin { cell: 84, name: "Den" }]
  Study { home: Home { grid: grid_of(two_rooms(gap_cells)), dock: 44, pins }, settings }
}

test "a merge is traced to each reason for leaving a passage open, and its remedy works" {
  too_wide = pinned(11, Settings {})
  expect only_finding(too_wide).title == "Hall and Den are one room"
  expect only_finding(too_wide).place == Point { x: 21.5, y: 11.5 }
  expect only_finding(too_wide).remedy == Remedy { knob: :doorway, value: 110 }
  no_widening = pinned(9, Settings { widening_percent: 150 })
  expect only_finding(no_widening).remedy == Remedy { knob: :widening, value: 120 }
  too_small = pinned(9, Settings { smallest_room_m2: 5.0 })
  expect [too_wide, no_widening, too_small].all(study => is_mended(study))
}

test "two names in one open space have no passage to blame" {
  var study = pinned(8, Settings {})
  study.home.pins[1].cell = 45
  expect only_finding(study).stage is :furniture and only_finding(study).remedy is none
}

test "a narrow gap gets a remedy only if a robot could be that small" {
  expect only_finding(pinned(3, Settings {})).cause
    == "The widest way in is 30 cm, and the robot is 35 cm."
  expect is_mended(pinned(3, Settings {}))
  expect only_finding(pinned(1, Settings { crack_cm: 0 })).remedy is none
}

test "floor that cleanup sealed off is reported, and so is the name that's on it" {
  found = findings_in(pinned(1, Settings {}))
  expect found.map(it => it.title) == ["4.0 m² of floor is in no room", "Den is in no room"]
  expect found[1].cause.contains("x 41, y 1, which is floor that isn't joined to the dock.")
}

test "an island that's taken for a wall is blamed once for both of its cuts" {
  study = Study { home: floor_with_island(), settings: Settings { furniture_cm: 80 } }
  expect only_finding(study).title == "An island parts Room 1 from Room 2" and is_mended(study)
}

test "whatever an island's shape, taking the offer for it makes one room" (seed: u32) {
  set_time_limit(120s)
  var rng = random.new(seed)
  (length, depth) = (rng.between(8, 30), rng.between(1, 8))
  open = bare_floor(length + 12, 44 + depth)
  cell = [Cell.blocked, Cell.unexplored][rng.below(2)]
  var study = Study {
    home: with_block(open, (6, 5 + length), (22, 21 + depth), cell: cell),
    settings: Settings { furniture_cm: rng.below(10 * length) },
  }

  remedy = findings_in(study).filter_map(it => it.remedy).first() else return
  remedy.knob.turn(edit study, F64(remedy.value))
  expect convert(study.home, study.settings).names.size == 1
}

test "no finding complains of names that a join put together" {
  names = "room 5 5 Kitchen\nroom 5 50 Hall\n"
  expect titles(box_with_doorway(), names + "join 20 10 20 50") == []
  expect titles(box_home(), names + "divide 0 31 41 31") == []
  expect titles(box_home(), names + "divide 0 31 41 31\njoin 20 10 20 50") == []

  // This join isn't needed, so it's the stages that put them together.
  expect titles(box_home(), names + "join 20 10 20 50") == ["Kitchen and Hall are one room"]
}

test "names that the stages put together are still found in a joined room" {
  lines = "room 5 5 Kitchen\nroom 5 50 Hall\nroom 30 50 Stairs\nroom 30 5 Pantry\njoin 20 10 20 50"
  expect titles(box_with_doorway(), lines)
    == ["Kitchen and Pantry are one room", "Hall and Stairs are one room"]
}

test "names that a divide leaves together are found room by room, and as listed within a room" {
  lines = "room 5 50 Hall\nroom 5 5 Kitchen\nroom 30 5 Pantry\nroom 30 50 Stairs\ndivide 0 31 41 31"
  (top, bottom) = ("Kitchen and Pantry are one room", "Hall and Stairs are one room")
  expect titles(box_home(), lines) == [top, bottom]
  expect titles(box_home(), lines + "\njoin 20 10 20 50") == [bottom, top]
}

test "a correction that isn't applied is a finding, which says why and where" {
  lines = "furniture 5 5 9 8\njoin 20 10 20 31\njoin 20 10 0 0\ndivide 0 3 41 3"
  found = findings_in(Study { home: with_lines(box_home(), lines) })
  expect found.map(it => (it.title, it.stage, it.place.x, it.place.y)) == [
    ("Furniture from 5, 5 to 9, 8 isn't applied", :furniture, 7.5, 7.0),
    ("Join from 20, 10 to 0, 0 isn't applied", :rooms, 0.5, 0.5),
    ("Divide from 0, 3 to 41, 3 isn't applied", :rooms, 21.0, 3.5),
  ]
  expect found[1].cause == "The cell at x 0, y 0 is in no room."
}

test "an island is blamed for just the rooms that it still parts" {
  home = floor_with_island()
  settings = Settings { furniture_cm: 80, robot_cm: 20 }
  expect titles(home, "join 5 5 40 5", settings: settings) == []
  expect titles(home, "furniture 20 5 24 13", settings: settings) == []
  expect titles(home, "join 5 5 40 5\ndivide 0 16 44 16", settings: settings) == []
  expect titles(
    home,
    "room 5 5 West\nroom 5 18 Strip\nroom 40 5 East\ndivide 0 16 26 16",
    settings: settings,
  ) == ["An island parts West from East"]
}

test "a shut-off room's finding measures one gap, and not the sum of an opening's" {
  finding = finding_with(box_with_gaps([(9, 13), (19, 24)]))
  expect finding.cause == "The widest way in is 30 cm, and the robot is 35 cm."
  expect finding.remedy == Remedy { knob: :robot, value: 30 }

  // The first two gaps add up to 45 cm, but the third lets a wider robot in.
  expect finding_with(box_with_gaps([(3, 6), (9, 13), (30, 35)])).remedy == finding.remedy
}

// No robot gets past the specks in the wider gap.
test "an opening's offer is for whichever of its gaps takes the widest robot" {
  var home = box_with_gaps([(9, 17), (23, 28)])
  for left in [10, 14] { home = with_block(home, (left, left + 2), (31, 31)) }

  finding = finding_with(home)
  expect finding.cause.starts_with("The opening has a gap of 45 cm, but its swept specks")
  expect finding.remedy == Remedy { knob: :robot, value: 30 } and is_mended(Study { home })
}

test "with the dock beyond the cabinet, it's the top room that can't be reached" {
  home = Home { ..blocked_hall(), dock: each(90, 130) * 42 + 20 }
  expect finding_with(home).title == "The robot can't reach Room 1" and is_mended(Study { home })
}

test "a room with no door keeps its own finding, beyond one that can't be reached" {
  home = with_wall(blocked_hall(), (122, 122), [(18, 23)])
  expect titles(home, "") == ["No door leads to Room 4", "The robot can't reach Room 3"]
}

// The dock is in a slot of 25 cm beside the top room's chest. Its mouth is 15 cm wide.
test "no robot is offered that would start where it's shut in" {
  slot = with_block(with_block(blocked_hall(), (6, 9), (1, 12)), (4, 9), (11, 12))
  home = Home { ..slot, dock: 3 * 42 + 3 }
  found = findings_in(Study { home })
  expect found.map(it => (it.title, it.remedy)) == [("The robot can't reach Room 3", none)]
}

// This converts the home again for each narrower robot, so it shares nothing with how the offer is
// found. An opening keeps its place in the list, since the rooms don't depend on the robot.
fn greatest_width_with_door(take study: Study, opening: Int) -> Int? {
  for robot_cm in reverse 20..study.settings.robot_cm {
    study.settings.robot_cm = robot_cm
    if convert(study.home, study.settings).openings[opening].is_door() { return robot_cm }
  }

  none
}

// Returns the openings that had an offer.
fn expect_offers_work(study: Study) -> List<Opening> {
  plan = convert(study.home, study.settings)
  var offered = List<Opening>()
  for room, name in plan.names {
    ways_in = plan.openings.filter(it => {
      not plan.details[room].is_linked
        and other_side(it, room) is some(other)
        and plan.details[other].is_linked
    })

    found = about(plan).first_where(it => it.title == "No door leads to {name}")
    expect (found is none) == ways_in.is_empty()
    finding = found else continue
    widest = ways_in.max_by(it => it.gaps_cm().max() else 0) else panic("there's a way in")
    expect finding.place == widest.middle()
    expect (finding.stage is :speckles) == (widest.best_gap().access is :swept)
    expect finding.cause.contains("swept specks") == (widest.best_gap().access is :swept)

    best = greatest_width_with_door(study, plan.openings.find(widest) else panic("it's listed"))
    expect finding.remedy == best.map(value => Remedy { knob: :robot, value })
    remedy = finding.remedy else continue
    expect not finding.cause.contains("no space")
    var mended = copy study
    remedy.knob.turn(edit mended, F64(remedy.value))
    expect convert(mended.home, mended.settings).details[room].is_linked
    offered.push(widest)
  }

  offered
}

test "a shut-off room is offered the greatest width that gives it a door" (seed: u32) {
  set_time_limit(120s)
  _ = expect_offers_work(drawn.study(seed))
  _ = expect_offers_work(drawn.dusty_study(seed))
}

test "so is one in a home that has been corrected" (seed: u32) {
  set_time_limit(120s)
  _ = expect_offers_work(drawn.corrected_study(seed))
}

test "so are those of the first few hundred drawn homes, whatever shuts them" {
  set_time_limit(120s)
  studies = List.filled_by(200, seed => drawn.dusty_study(seed))
  offered = studies.flat_map(study => expect_offers_work(study))
  for access in [Access.too_narrow, Access.obstructed, Access.swept] {
    expect offered.any(opening => opening.best_gap().access == access)
  }
}
