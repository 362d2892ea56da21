// The rooms, cell by cell. The stages propose a zone for each cell, and whatever they propose, this
// makes connected rooms that cover the reachable floor.
import ./floor { Floor }
import ./regions { Groups, Regions, is_walk }

pub type Rooms { pub readonly floor: Floor, pub readonly parts: Regions }
  claim @parts.groups.shape == @floor.grid.shape and @parts.groups.joined is :by_sides
  claim every cell in 0..@parts.labels.size {
    (@parts.labels[cell] is not none) == @floor.reaches(cell)
  }

pub fn Rooms.new(take floor: Floor, zones: [Int]) -> Rooms {
  require zones.size == floor.grid.cells.size
  claim result.floor == floor

  parts = parts_of(floor, zones)
  Rooms { floor, parts }
}

// Makes the rooms again from other zones, on the same floor.
pub fn Rooms.rezone(edit self, zones: [Int]) {
  require zones.size == @floor.grid.cells.size
  claim identical(@floor, old @floor)
  claim every cell in 0..zones.size {
    if (old self).has_own_zone(zones, cell) { @keeps_room_of(old self, cell) }
  }

  spec earlier = self
  @parts = parts_of(@floor, zones)
  prove every cell in 0..zones.size {
    every other in 0..zones.size {
      if earlier.has_own_zone(zones, cell) {
        @are_together(cell, other) == earlier.are_together(cell, other)
      }
    }
  } by {
    if earlier.has_own_zone(zones, cell) { @parts.finds_again(earlier.parts, cell, other) }
  }
}

pub spec fn Rooms.are_together(self, cell: Int, other: Int) -> Bool {
  @parts.labels.get(cell) == @parts.labels.get(other)
}

// The cell is in a room, and no other room has any of that one's zone.
spec fn Rooms.has_own_zone(self, zones: [Int], cell: Int) -> Bool {
  require zones.size == @parts.labels.size and 0 <= cell < zones.size

  @of(cell) is not none and every other in 0..zones.size {
    if @of(other) is not none { (zones[other] == zones[cell]) == @are_together(cell, other) }
  }
}

// The cell's room has just the cells that it had earlier, though its number may have changed.
pub spec fn Rooms.keeps_room_of(self, earlier: Rooms, cell: Int) -> Bool {
  every other in 0..@parts.labels.size {
    @are_together(cell, other) == earlier.are_together(cell, other)
  }
}

fn parts_of(floor: Floor, zones: [Int]) -> Regions {
  of: List<Int?> =
    List.filled_by(zones.size, at => if floor.reaches(at) { zones[at] } else { none })
  regions.find(Groups { shape: floor.grid.shape, joined: :by_sides, of })
}

pub fn Rooms.count(self) -> Int { @parts.seeds.size }

// Rooms are numbered from 0. A cell has just one entry here, so it can't be in two.
pub fn Rooms.of(self, cell: Int) -> Int? {
  require 0 <= cell < @parts.labels.size
  claim if result is some(room) { 0 <= room < @count() and @floor.grid.cells[cell] is :free }

  @parts.labels[cell]
}

pub fn Rooms.at(self, x: Int, y: Int) -> Int? {
  claim never panics
  claim if result is not none { @floor.grid.at(x, y) is :free }

  @of(try @floor.grid.shape.cell_at(x, y))
}

pub proof fn every_reachable_cell_has_a_room(rooms: Rooms, walk: [Int]) {
  require rooms.floor.is_walk_from_dock(walk)
  claim rooms.of(walk[walk.size - 1]) is not none

  rooms.floor.reaches_end_of(walk)
}

// From every cell of a room, there's a walk within that room to one and the same cell.
pub proof fn every_room_is_connected(rooms: Rooms, cell: Int, room: Int) {
  require 0 <= cell < rooms.floor.grid.cells.size and rooms.of(cell) == room

  spec walk = rooms.parts.walk_to_seed(cell, room)
  claim is_walk(rooms.floor.grid.shape, :by_sides, walk)
  claim walk[0] == cell and walk[walk.size - 1] == rooms.parts.seeds[room]
  claim every passed in walk { rooms.of(passed) == room }
}
