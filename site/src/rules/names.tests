import ./floor { Floor }
import ./helpers { grid_of }

fn three_rooms() -> Rooms { Rooms(Floor(grid_of(["......#"]), 0), [0, 0, 1, 1, 2, 2, 2]) }

fn pin(cell: Int, name: Str) -> Pin { Pin { cell, name } }

test "rooms get their pins' names, or else a number that isn't in use" {
  expect for_rooms(three_rooms(), []) == ["Room 1", "Room 2", "Room 3"]
  pins = [pin(2, "Hall"), pin(3, "Den"), pin(4, "room 1"), pin(6, "In a wall")]
  expect for_rooms(three_rooms(), pins) == ["Room 2", "Hall + Den", "room 1"]
}

test "a new name replaces the room's pins, and one of that name that's in a wall" {
  pins = [pin(2, "Hall"), pin(0, "Loft"), pin(3, "Den"), pin(6, "Study")]
  expect renamed(three_rooms(), pins, 3, " Study ") == [pin(3, "Study"), pin(0, "Loft")]
  expect renamed(three_rooms(), pins, 3, "Den").size == 3
}

test "a name that's blank, too long or in use is refused" {
  pins = [pin(2, "Hall"), pin(3, "Den")]
  expect renamed(three_rooms(), pins, 0, " ") fails :blank
  expect renamed(three_rooms(), pins, 0, "é".repeat(31)) fails :too_long
  expect renamed(three_rooms(), pins, 0, "DEN") fails :taken
  expect renamed(three_rooms(), pins, 0, "Room 2") fails :taken
}
