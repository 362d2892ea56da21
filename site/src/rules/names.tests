import random
import ./drawn
import ./findings { about }
import ./floor { Floor }
import ./helpers { grid_of }
import ./plan { Plan, convert }
import ./point { center_of }

fn three_rooms() -> Rooms { Rooms(Floor(grid_of(["......#"]), 0), [0, 0, 1, 1, 2, 2, 2]) }

fn pin(cell: Int, name: Str) -> Pin { Pin { cell, name } }

test "rooms get their pins' names, or else a number that isn't in use" {
  expect for_rooms(three_rooms(), []) == ["Room 1", "Room 2", "Room 3"]
  pins = [pin(2, "Hall"), pin(3, "Den"), pin(4, "room 1"), pin(6, "In a wall")]
  expect for_rooms(three_rooms(), pins) == ["Room 2", "Hall + Den", "room 1"]
}

test "a new name replaces the room's pins, and one of that name that's in a wall" {
  pins = [pin(2, "Hall"), pin(0, "Loft"), pin(3, "Den"), pin(6, "Study")]
  expect renamed(three_rooms(), pins, 3, " Study ") == [pin(3, "Study"), pin(0, "Loft")]
  expect renamed(three_rooms(), pins, 3, "Den").size == 3
}

test "a name that's blank, too long or in use is refused" {
  pins = [pin(2, "Hall"), pin(3, "Den")]
  expect renamed(three_rooms(), pins, 0, " ") fails :blank
  expect renamed(three_rooms(), pins, 0, "é".repeat(31)) fails :too_long
  expect renamed(three_rooms(), pins, 0, "DEN") fails :taken
  expect renamed(three_rooms(), pins, 0, "Room 2") fails :taken
}

// This looks at every cell. Of several that are as near, it takes the first.
fn room_for(plan: Plan, cell: Int) -> Int? {
  if not plan.islands.is_furniture(cell) { return plan.room_at(cell) }
  shape = plan.scan.shape
  floor = List.filled_by(shape.size(), at => at).filter(at => plan.room_at(at) is not none)
  plan.room_at(try floor.min_by(at => {
    offset = center_of(shape, at).minus(center_of(shape, cell))
    offset.dot(offset)
  }))
}

test "wherever a name is, it's on its room or else it has a finding" (seed: u32) {
  set_time_limit(120s)
  var rng = random.new(seed), study = drawn.corrected_study(seed)
  shape = study.home.grid.shape
  study.home.pins = List.filled_by(20, n => pin(rng.below(shape.size()), "Name {n}"))
  plan = convert(study.home, study.settings)
  found = about(plan, study.home.pins)
  for it in study.home.pins {
    room = room_for(plan, it.cell)
    expect plan.names.find_where(shown => shown.split_text(" + ").list().has(it.name)) == room
    expect found.first_where(finding => finding.title == "{it.name} is in no room")?.place
      == if room is none { center_of(shape, it.cell) } else { none }
  }
}
