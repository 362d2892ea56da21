// The rooms' floor, as a disc that's driven over it finds it.
import ./grid { CellCm, Grid }
import ./rooms { Rooms }

// Whatever isn't free in `grid` is in the way, even if it's in a room.
pub data Ground { rooms: read Rooms, grid: read Grid }

// All of the rooms' floor.
pub fn cleaned(rooms: Rooms) -> Ground { Ground { rooms, grid: rooms.floor.grid } }

// The only cells of a room that weren't scanned as free are the specks that were swept.
pub fn speckled(rooms: Rooms, scan: Grid) -> Ground { Ground { rooms, grid: scan } }

pub fn Ground.cell_cm(self) -> CellCm { @rooms.floor.grid.cell_cm }

// Returns none for a cell that's in the way.
pub fn Ground.room_at(self, x: Int, y: Int) -> Int? {
  if @grid.at(x, y) is :free { @rooms.at(x, y) } else { none }
}
