import ./helpers { grid_of, two_rooms }
import ./home { Home }
import ./plan { convert }

fn report_for(gap_cells: Int) -> Report {
  json.decode<Report>(as_json(convert(Home { grid: grid_of(two_rooms(gap_cells)) }, Settings {})))
}

test "the report gives each room's outline and area, and the door, in meters" {
  report = report_for(8)
  expect report.rooms.map(room => (room.name, room.area_m2)) == [("Room 1", 4.08), ("Room 2", 4.0)]
  for corner in [[2.2, 0.1], [4.2, 0.1], [4.2, 2.1], [2.2, 2.1]] {
    expect report.rooms[1].outline.has(corner.list())
  }

  expect report.doors == [Link { rooms: ["Room 1", "Room 2"], width_cm: 80, at: [2.2, 1.0] }]
  expect report.impassable_openings == []
}

test "a gap that's too narrow isn't among the doors" {
  report = report_for(3)
  expect report.doors == [] and report.impassable_openings.map(it => it.width_cm) == [30]
}
