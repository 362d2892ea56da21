// Works out each correction in its turn, on the rooms that the earlier ones left.
import ./borders
import ./boxes
import ./clearance { Spot }
import ./correction { Correction, Outcome, State }
import ./divides
import ./joins
import ./names { Pin }
import ./point { Frame }
import ./rooms { Rooms }

// `pin_rooms` has the room that each pin was in at first, and then after each correction.
// `divided` has the middle of each side of a cell that a divide made into border.
pub data Corrected {
  rooms: Rooms,
  outcomes: List<Outcome>,
  pin_rooms: List<List<Int?>>,
  divided: Set<Spot>,
}

pub fn apply_all(
  take rooms: Rooms,
  corrections: [Correction],
  pins: [Pin],
  frame: Frame,
) -> Corrected {
  claim identical(result.rooms.floor, rooms.floor)

  var outcomes = List<Outcome>(), divided = Set<Spot>()
  var pin_rooms: List<List<Int?>> = pins.map(pin => [rooms.of(pin.cell)])
  for correction in corrections {
    earlier = copy rooms.parts.labels
    state = apply(edit rooms, correction, frame)
    outcomes.push(Outcome { correction, state })
    if correction.kind is :divide and state is :applied {
      for spot in borders.parted_since(earlier, rooms) { divided.add(spot) }
    }

    for index, pin in pins { pin_rooms[index].push(rooms.of(pin.cell)) }
  }

  Corrected { rooms, outcomes, pin_rooms, divided }
}

// A box has already acted, before the floor was cut, so all that's left is to give its state.
pub fn apply(edit rooms: Rooms, correction: Correction, frame: Frame) -> State {
  claim identical(rooms.floor, old rooms.floor)

  match correction.kind {
    :furniture => boxes.state(correction, rooms.floor.grid, frame)
    :join => joins.apply(edit rooms, correction.from, correction.to)
    :divide => divides.apply(edit rooms, correction.from, correction.to)
  }
}
