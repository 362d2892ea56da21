// Works out each correction in its turn, on the rooms that the earlier ones left.
import ./borders
import ./boxes
import ./correction { Correction, Outcome, State }
import ./divides
import ./joins
import ./names { PlacedPin }
import ./point { Frame }
import ./rooms { Rooms }
import ./spots { Spot }

// `merged` has each group of pins that the stages put in one room, and that no divide has parted.
// Pins that a join put together are no such group, since that was asked for.
// `divided` has the middle of each side of a cell that a divide made into border.
pub data Corrected {
  rooms: Rooms,
  outcomes: List<Outcome>,
  merged: List<List<PlacedPin>>,
  divided: Set<Spot>,
}

pub fn apply_all(
  take rooms: Rooms,
  corrections: [Correction],
  pins: [PlacedPin],
  frame: Frame,
) -> Corrected {
  claim identical(result.rooms.floor, rooms.floor)

  var outcomes = List<Outcome>(), divided = Set<Spot>()
  var merged = split_by_room(rooms, [pins.list()])
  for correction in corrections {
    earlier = copy rooms.parts.labels
    state = apply(edit rooms, correction, frame)
    outcomes.push(Outcome { correction, state })
    if correction.kind is :divide and state is :applied {
      for spot in borders.parted_since(earlier, rooms) { divided.add(spot) }
      merged = split_by_room(rooms, merged)
    }
  }

  Corrected { rooms, outcomes, merged, divided }
}

// Splits each group into those of its pins that are in one room, and drops any pin that's left
// alone or is in no room.
fn split_by_room(rooms: Rooms, take groups: List<List<PlacedPin>>) -> List<List<PlacedPin>> {
  var found = List<List<PlacedPin>>()
  for group in take groups {
    var by_room = Map<Int, List<PlacedPin>>()
    for pin in take group {
      if pin.room_in(rooms) is some(room) { by_room.get_or_insert(room, []).push(pin) }
    }

    for _, together in take by_room {
      if together.size > 1 { found.push(together) }
    }
  }

  found
}

// A box has already acted, before the floor was cut, so all that's left is to give its state.
pub fn apply(edit rooms: Rooms, correction: Correction, frame: Frame) -> State {
  claim identical(rooms.floor, old rooms.floor)

  match correction.kind {
    :furniture => boxes.state(correction, rooms.floor.grid, frame)
    :join => joins.apply(edit rooms, correction.from, correction.to)
    :divide => divides.apply(edit rooms, correction.from, correction.to)
  }
}
