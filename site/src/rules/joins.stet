// Makes one room of two that touch.
import ./correction { State }
import ./rooms { Rooms }
import ./shape { side_steps }

pub fn apply(edit rooms: Rooms, from: Int, to: Int) -> State {
  claim identical(rooms.floor, old rooms.floor)
  claim (result is :not_needed)
    == ((old rooms).of(from) is not none and (old rooms).are_together(from, to))
  claim result is :applied or identical(rooms, old rooms)
  claim every cell in 0..rooms.parts.labels.size {
    (old rooms).are_together(cell, from)
      or (old rooms).are_together(cell, to)
      or rooms.keeps_room_of(old rooms, cell)
  }

  first = rooms.of(from) else return :not_applied(:in_no_room(from))
  second = rooms.of(to) else return :not_applied(:in_no_room(to))
  if first == second { return :not_needed }
  if not touch(rooms, first, second) { return :not_applied(:rooms_apart) }
  zones = rooms.parts.labels.map(label => if label is some(room) and room != second {
    room
  } else {
    first
  })

  rooms.rezone(zones)
  :applied
}

// Rooms that meet only at a corner don't touch, since a room is connected by its cells' sides.
fn touch(rooms: Rooms, first: Int, second: Int) -> Bool {
  shape = rooms.floor.grid.shape
  for cell, label in rooms.parts.labels {
    if label != first { continue }
    if side_steps.any(
      step => shape.neighbor(cell, step) is some(next) and rooms.of(next) == second
    ) {
      return true
    }
  }

  false
}
