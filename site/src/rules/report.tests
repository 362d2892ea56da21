import ./drawn
import ./grid { Cell }
import ./helpers {
  box_home, box_with_bed, box_with_gaps, home_of, two_rooms, with_block, with_lines,
}
import ./plan { convert }

fn report_for(gap_cells: Int) -> Report {
  json.decode<Report>(as_json(convert(home_of(two_rooms(gap_cells)), Settings {})))
}

test "the report gives each room's outline and area, and the door, in meters" {
  report = report_for(8)
  expect report.rooms.map(room => (room.name, room.area_m2)) == [("Room 1", 4.08), ("Room 2", 4.0)]
  for corner in [[2.2, 0.1], [4.2, 0.1], [4.2, 2.1], [2.2, 2.1]] {
    expect report.rooms[1].outline.has(corner.list())
  }

  expect report.doors
    == [Link { rooms: ["Room 1", "Room 2"], width_cm: 80, gaps_cm: [80], at: [2.2, 1.0] }]
  expect report.impassable_openings == []
}

test "a gap that's too narrow isn't among the doors" {
  report = report_for(3)
  expect report.doors == [] and report.impassable_openings.map(it => it.width_cm) == [30]
}

test "an opening has one entry, which lists its gaps with the widest first" {
  (first, last, expected) = each(
    (
      23,
      32,
      `"doors":[{"rooms":["Room 1","Room 2"],"width_cm":95,"gaps_cm":[50,45],"at":[1.4,1.6]}],`,
    ),
    (
      25,
      34,
      `"width_cm":45,"gaps_cm":[45],"at":[0.675,1.6]},{"rooms":["Room 1","Room 2"],"width_cm":50,"gaps_cm":[50],`,
    ),
  )

  expect as_json(convert(box_with_gaps([(9, 17), (first, last)]), Settings {})).contains(expected)
}

test "narrow gaps aren't among the doors, though they add up to more than the robot" {
  report = report_of(convert(box_with_gaps([(9, 13), (19, 24)]), Settings {}))
  expect report.doors == []
  expect report.impassable_openings.map(it => (it.width_cm, it.gaps_cm)) == [(55, [30, 25])]
}

test "the report lists the corrections in order, with their states" {
  lines = "join 20 10 20 50\nfurniture 1 24 28 39\njoin 20 10 0 1"
  expect as_json(convert(with_lines(box_with_bed(28), lines), Settings {})).contains(
    `"corrections":[{"kind":"join","cells":[[20,10],[20,50]],"state":"Not needed"},`
      + `{"kind":"furniture","cells":[[1,24],[28,39]],"state":"Applied"},`
      + `{"kind":"join","cells":[[20,10],[0,1]],"state":"Not applied",`
      + `"reason":"The cell at x 0, y 1 is in no room."}]`
  )
}

test "a marked bed is inside its room's outline, and is still in the cleaned grid" {
  before = report_of(convert(box_with_bed(28), Settings {}))
  after = report_of(convert(with_lines(box_with_bed(28), "furniture 1 24 28 39"), Settings {}))
  [room] = after.rooms else panic("there's one room")
  expect room.outline == [[0.05, 0.05], [2.05, 0.05], [2.05, 3.1], [0.05, 3.1]] and room.holes == []
  expect room.area_m2 == 4.98 and after.cleaned_grid == before.cleaned_grid
  expect before.corrections == []
}

// The box, with a stub that hangs from its top wall in column 20.
fn room_with_stub(cell: Cell, cells: Int, tolerance_cm: Int) -> Room {
  home = with_block(box_home(), (20, 20), (1, cells), cell: cell)
  [room] = report_of(convert(home, Settings { tolerance_cm })).rooms else panic("there's one room")
  room
}

test "the outline and the walls go round a locked stub, and the other walls stay straight" {
  (cells, tolerance_cm, tip) = each((3, 10, 0.2), (9, 25, 0.5), (1, 25, 0.1))
  room = room_with_stub(:locked, cells, tolerance_cm)
  expect room.outline == [
    [0.05, 0.05],
    [1.0, 0.05],
    [1.0, tip],
    [1.05, tip],
    [1.05, 0.05],
    [2.05, 0.05],
    [2.05, 3.1],
    [0.05, 3.1],
  ]
  expect room.holes == [] and room.walls == [room.outline + [room.outline[0]]]
}

test "a stub that's only blocked is smoothed over" {
  expect room_with_stub(:blocked, 3, 10).outline
    == [[0.05, 0.05], [2.05, 0.05], [2.05, 3.1], [0.05, 3.1]]
}

fn is_at(place: [F64], point: Point, cell_cm: Int) -> Bool {
  [x, y] = place else return false
  Point { x, y }.times(100.0 / F64(cell_cm)).distance_to(point) < 0.000_001
}

// The names, the cells and which openings are doors are proved. This has the rest. A place has to
// come out exactly, since moving a corner could tangle an outline that had been checked.
test "the report has any home's areas, outlines and places, unrounded" (seed: u32) {
  set_time_limit(120s)
  study = drawn.study(seed)
  plan = convert(study.home, study.settings)
  (report, cell_cm) = (json.decode<Report>(as_json(plan)), study.home.grid.cell_cm)
  expect report.settings == study.settings and report.wall_degrees == plan.degrees
  for number, room in report.rooms {
    cells = plan.rooms.parts.labels.count(label => label == number)
    expect room.area_m2.is_near(F64(cells) * (F64(cell_cm) / 100.0).powi(2), 0.000_001)
    rings = [room.outline] + room.holes
    expect rings.map(ring => ring.size) == plan.outlines[number].rings.map(ring => ring.size)
    for index, ring in plan.outlines[number].rings {
      for at, corner in ring { expect is_at(rings[index][at], corner.at, cell_cm) }
    }
  }

  openings = plan.doors() + plan.openings.filter(opening => not opening.is_door())
  for index, link in report.doors + report.impassable_openings {
    expect is_at(link.at, openings[index].middle(), cell_cm)
  }
}
