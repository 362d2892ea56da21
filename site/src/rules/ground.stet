// The rooms' floor, as a disc that's driven over it finds it.
import ./grid { CellCm, Grid }
import ./rooms { Rooms }
import ./space { EntryCm, Space }

// Whatever isn't free in `grid` is in the way, even if it's in a room.
pub data Ground { rooms: read Rooms, grid: read Grid, entries_cm: [EntryCm] }

// All of the rooms' floor.
pub fn cleaned(rooms: Rooms, space: Space) -> Ground {
  Ground { rooms, grid: rooms.floor.grid, entries_cm: space.entries_cm }
}

// The only cells of a room that weren't scanned as free are the specks that were swept. The rooms
// have no entry widths here, or else dust in the middle of one would shut its doors.
pub fn speckled(rooms: Rooms, scan: Grid) -> Ground { Ground { rooms, grid: scan, entries_cm: [] } }

pub fn Ground.cell_cm(self) -> CellCm { @rooms.floor.grid.cell_cm }

// Returns none for a cell that's in the way.
pub fn Ground.room_at(self, x: Int, y: Int) -> Int? {
  if @grid.at(x, y) is :free { @rooms.at(x, y) } else { none }
}

pub fn Ground.entry_cm(self, room: Int) -> EntryCm { @entries_cm.get(room) else 0 }
