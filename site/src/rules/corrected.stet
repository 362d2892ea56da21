// Works out each correction in its turn, on the rooms that the earlier ones left.
import ./boxes
import ./correction { Correction, Outcome, State }
import ./divides
import ./joins
import ./point { Frame }
import ./rooms { Rooms }

pub data Corrected { rooms: Rooms, outcomes: List<Outcome> }

pub fn apply_all(take rooms: Rooms, corrections: [Correction], frame: Frame) -> Corrected {
  var outcomes = List<Outcome>()
  for correction in corrections {
    outcomes.push(Outcome { correction, state: apply(edit rooms, correction, frame) })
  }

  Corrected { rooms, outcomes }
}

// A box has already acted, before the floor was cut, so all that's left is to give its state.
pub fn apply(edit rooms: Rooms, correction: Correction, frame: Frame) -> State {
  match correction.kind {
    :furniture => boxes.state(correction, rooms.floor.grid, frame)
    :join => joins.apply(edit rooms, correction.from, correction.to)
    :divide => divides.apply(edit rooms, correction.from, correction.to)
  }
}
