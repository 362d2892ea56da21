// How much space there is at each spot, and how far the robot has to go to get into each room.
import ./clearance { Clearance, diameter_cm }
import ./grid { CellCm }
import ./rooms { Rooms }
import ./spots { Spot }

const widest_entry_cm = 100

pub type EntryCm = Int where 0 <= it <= widest_entry_cm

// `floor` is measured to whatever stops the robot, and `within` to the other rooms too. The robot
// has got into a room where a circle of that room's entry width fits inside it. A doorway, or a
// pocket behind one, is too tight for that.
pub data Space { cell_cm: CellCm, floor: Clearance, within: Clearance, entries_cm: List<EntryCm> }

pub fn measure_space(rooms: Rooms) -> Space {
  (grid, labels) = (rooms.floor.grid, rooms.parts.labels)
  within = clearance.measure_within(grid.shape, labels)
  var widest = List.filled(rooms.count(), 0)
  for cell, label in labels {
    if label is some(room) {
      widest[room] = max(widest[room], within.best_square_in(cell))
    }
  }

  Space {
    cell_cm: grid.cell_cm,
    floor: clearance.measure(grid.shape, cell => labels[cell] is none),
    within,
    entries_cm: widest.map(square => entry_for(diameter_cm(square, grid.cell_cm))),
  }
}

// It's less than all of the widest circle, so that both ends of a blocked hall count.
fn entry_for(widest_cm: Int) -> EntryCm { min(3 * widest_cm / 4, widest_entry_cm) }

// The widest circle round the spot that's all floor.
pub fn Space.floor_cm(self, spot: Spot) -> Int { diameter_cm(@floor.square_at(spot), @cell_cm) }

// The widest circle round the spot that's all in one room.
pub fn Space.within_cm(self, spot: Spot) -> Int { diameter_cm(@within.square_at(spot), @cell_cm) }
