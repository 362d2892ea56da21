// The floor that's reachable, which is the free cells that are joined to the dock by their sides.
import ./grid { Grid }
import ./point { center_of }
import ./regions { Groups, Regions, is_walk }

pub type Floor { pub readonly grid: Grid, pub readonly dock: Int?, parts: Regions }
  claim @parts.groups.shape == @grid.shape and @parts.groups.joined is :by_sides
  claim every at, cell in @grid.cells {
    @parts.groups.of[at] == if cell is :free { 0 } else { none }
  }
  claim if @dock is some(dock) {
    @grid.cells.get(dock) == :free
  } else {
    not @grid.cells.has(:free)
  }

// If the wanted dock isn't on the floor, the nearest free cell is used. If none is wanted, the dock
// goes in the largest part of the floor.
pub fn Floor.new(take grid: Grid, wanted_dock: Int?) -> Floor {
  claim result.grid == grid
  claim if wanted_dock is some(dock) and grid.cells.get(dock) == :free { result.dock == dock }

  of: List<Int?> = grid.cells.map(cell => if cell is :free { 0 } else { none })
  parts = regions.find(Groups { shape: grid.shape, joined: :by_sides, of })
  dock = nearest_free_cell(grid, wanted_dock else middle_of_largest(parts))
  Floor { grid, dock, parts }
}

fn middle_of_largest(parts: Regions) -> Int {
  members = parts.members()
  largest = members.max_by(cells => cells.size) else return 0
  largest[largest.size / 2]
}

fn nearest_free_cell(grid: Grid, wanted: Int) -> Int? {
  claim if result is some(at) { grid.cells.get(at) == :free } else { not grid.cells.has(:free) }
  claim if grid.cells.get(wanted) == :free { result == wanted }

  if grid.cells.get(wanted) == :free { return wanted }
  var nearest: Int? = none, least = 0.0
  for at, cell in grid.cells {
    if cell is not :free { continue }
    distance = center_of(grid.shape, at).distance_to(center_of(grid.shape, wanted))
    if nearest is none or distance < least { (nearest, least) = (at, distance) }
  }

  nearest
}

pub fn Floor.reaches(self, cell: Int) -> Bool {
  require 0 <= cell < @grid.cells.size
  claim if result { @grid.cells[cell] is :free }

  @dock is some(dock) and @parts.labels[cell] == @parts.labels[dock]
}

// A walk that starts at the dock and stays on free cells. Whatever it ends on is reachable.
pub spec fn Floor.is_walk_from_dock(self, walk: [Int]) -> Bool {
  is_walk(@grid.shape, :by_sides, walk)
    and @dock == walk[0]
    and every cell in walk { @grid.cells[cell] is :free }
}

pub proof fn Floor.reaches_end_of(self, walk: [Int]) {
  require @is_walk_from_dock(walk)
  claim @reaches(walk[walk.size - 1])

  @parts.holds_walk(walk)
}
