// The rooms' floor, as a disc that's driven over it finds it.
import ./grid { CellCm, Grid }
import ./rooms { Rooms }
import ./space { EntryCm, Space }

// When a disc has got into a room. It always has to be wholly inside, and the room's circle may
// have to fit round it too.
type Entry = with_circle | disc_alone

// Whatever isn't free in `grid` is in the way, even if it's in a room. `space` is always measured
// on the cleaned grid.
pub type Ground {
  pub readonly rooms: read Rooms,
  pub readonly space: read Space,
  grid: read Grid,
  entry: Entry,
}

// A door is tried on both of these. `cleaned` is all of the rooms' floor, and `speckled` has the
// swept specks back on it.
pub type Grounds { pub readonly cleaned: Ground, pub readonly speckled: Ground }

// The only cells of a room that weren't scanned as free are the specks that were swept. No circle
// is asked for among those, or else dust in the middle of a room would shut its doors.
pub fn Grounds.new(rooms: Rooms, scan: Grid, space: Space) -> Grounds {
  Grounds {
    cleaned: Ground { rooms, space, grid: rooms.floor.grid, entry: :with_circle },
    speckled: Ground { rooms, space, grid: scan, entry: :disc_alone },
  }
}

pub fn Ground.cell_cm(self) -> CellCm { @rooms.floor.grid.cell_cm }

// Returns none for a cell that's in the way.
pub fn Ground.room_at(self, x: Int, y: Int) -> Int? {
  if @grid.at(x, y) is :free { @rooms.at(x, y) } else { none }
}

// How wide a circle has to fit round a disc before it's in the room. The claims ask this of every
// number, even one that's no room's, and would say nothing wherever it panicked.
pub fn Ground.entry_cm(self, room: Int) -> EntryCm {
  claim never panics

  match @entry {
    :with_circle => @space.entries_cm.get(room) else 0
    :disc_alone => 0
  }
}
