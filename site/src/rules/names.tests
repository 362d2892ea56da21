import random
import ./drawn
import ./findings { about }
import ./floor { Floor }
import ./helpers { box_home, box_with_doorway, grid_of, with_block, with_lines }
import ./plan { Plan, convert }
import ./point { center_of }
import ./settings { Settings }

fn three_rooms() -> Rooms { Rooms(Floor(grid_of(["......#"]), 0), [0, 0, 1, 1, 2, 2, 2]) }

fn pin(cell: Int, name: Str) -> Pin { Pin { cell, name } }

// There's no furniture, so each pin is anchored on its own cell.
fn on_own_cells(pins: [Pin]) -> List<PlacedPin> {
  List.filled_by(pins.size, number => PlacedPin {
    pin: pins[number],
    number,
    anchor: pins[number].cell,
  })
}

test "rooms get their pins' names, or else a number that isn't in use" {
  expect for_rooms(three_rooms(), []) == ["Room 1", "Room 2", "Room 3"]
  pins = on_own_cells([pin(2, "Hall"), pin(3, "Den"), pin(4, "room 1"), pin(6, "In a wall")])
  expect for_rooms(three_rooms(), pins) == ["Room 2", "Hall + Den", "room 1"]
}

test "a new name replaces the room's pins, and one of that name that's in a wall" {
  pins = on_own_cells([pin(2, "Hall"), pin(0, "Loft"), pin(3, "Den"), pin(6, "Study")])
  expect renamed(three_rooms(), pins, 3, " Study ") == [pin(3, "Study"), pin(0, "Loft")]
  expect renamed(three_rooms(), pins, 3, "Den").size == 3
}

test "a name that's blank, too long or in use is refused" {
  pins = on_own_cells([pin(2, "Hall"), pin(3, "Den")])
  expect renamed(three_rooms(), pins, 0, " ") fails :blank
  expect renamed(three_rooms(), pins, 0, "é".repeat(31)) fails :too_long
  expect renamed(three_rooms(), pins, 0, "DEN") fails :taken
  expect renamed(three_rooms(), pins, 0, "Room 2") fails :taken
}

// The table is nearer the top room's floor in its top rows, and the bottom room's in the others.
test "a name on furniture acts as any other in its room, and stays on its cell" {
  table_across = with_block(box_home(), (10, 30), (25, 37))
  home = with_lines(table_across, "room 20 27 Den\nroom 20 35 Hall\ndivide 0 31 41 31")
  plan = convert(home, Settings {})
  expect plan.names == ["Den", "Hall"] and about(plan) == []
  expect renamed(plan.rooms, plan.pins, 50, "hall") fails :taken
  expect renamed(plan.rooms, plan.pins, 50, "Loft") == [pin(50, "Loft"), home.pins[1]]
  expect about(convert(with_lines(table_across, "room 20 27 Den\nroom 5 5 Hall"), Settings {}))
      .map(it => it.title)
    == ["Den and Hall are one room"]
}

test "a name on a wall belongs to a room once a box marks that as furniture" {
  home = with_lines(box_with_doorway(), "room 5 31 Den")
  expect about(convert(home, Settings {})).map(it => it.title) == ["Den is in no room"]
  marked = convert(with_lines(home, "furniture 4 31 6 31"), Settings {})
  expect marked.names[0] == "Den" and about(marked).all(it => it.title != "Den is in no room")
}

// This looks at every cell. Of several that are as near, it takes the first.
fn room_for(plan: Plan, cell: Int) -> Int? {
  if not plan.islands.is_furniture(cell) { return plan.room_at(cell) }
  shape = plan.scan.shape
  floor = List.filled_by(shape.size(), at => at).filter(at => plan.room_at(at) is not none)
  plan.room_at(try floor.min_by(at => {
    offset = center_of(shape, at).minus(center_of(shape, cell))
    offset.dot(offset)
  }))
}

test "wherever a name is, it's on its room or else it has a finding" (seed: u32) {
  set_time_limit(120s)
  var rng = random.new(seed), study = drawn.corrected_study(seed)
  shape = study.home.grid.shape
  study.home.pins = List.filled_by(20, n => pin(rng.below(shape.size()), "Name {n}"))
  plan = convert(study.home, study.settings)
  found = about(plan)
  for it in study.home.pins {
    room = room_for(plan, it.cell)
    expect plan.names.find_where(shown => shown.split_text(" + ").list().has(it.name)) == room
    expect found.first_where(finding => finding.title == "{it.name} is in no room")?.place
      == if room is none { center_of(shape, it.cell) } else { none }
  }
}
