// Stage 2, Speckles, which sweeps away speckles and seals cracks in walls.
import ./grid { Cell, Grid }
import ./regions { Regions }
import ./settings { CrackCm, Settings }
import ./shape { Step, max_side }

// Cleanup finds no floor in unexplored space, and leaves the locked walls just as they were.
pub spec fn is_faithful(scan: Grid, cleaned: Grid) -> Bool {
  cleaned.shape == scan.shape and cleaned.cell_cm == scan.cell_cm and every at, cell in scan.cells {
    (cell is not :unexplored or cleaned.cells[at] is :unexplored)
      and (cell is :locked) == (cleaned.cells[at] is :locked)
  }
}

// There's an obstacle this many cells back from the cell, and this many on, across or down.
pub spec fn has_obstacles_at(grid: Grid, cell: Int, back: Int, on: Int) -> Bool {
  require 0 <= cell < grid.cells.size and 1 <= back <= max_side and 1 <= on <= max_side

  (x, y) = (grid.shape.column(cell), grid.shape.row(cell))
  (grid.at(x - back, y).is_obstacle() and grid.at(x + on, y).is_obstacle())
    or (grid.at(x, y - back).is_obstacle() and grid.at(x, y + on).is_obstacle())
}

// The cell lies between two obstacles that are at most `crack_cm` apart.
pub spec fn is_in_crack(grid: Grid, crack_cm: Int, cell: Int) -> Bool {
  require 0 <= cell < grid.cells.size

  any back in 1..=max_side {
    any on in 1..=max_side {
      (back + on - 1) * grid.cell_cm <= crack_cm and has_obstacles_at(grid, cell, back, on)
    }
  }
}

pub spec fn is_open_floor(scan: Grid, crack_cm: Int, cell: Int) -> Bool {
  0 <= cell < scan.cells.size
    and scan.cells[cell] is :free
    and not is_in_crack(scan, crack_cm, cell)
}

// Open floor stays free if the dock is on it, or if it's beside a cell that stays free. So cleanup
// can part the floor from the dock only at a crack.
pub spec fn keeps_open_floor(scan: Grid, cleaned: Grid, crack_cm: Int, dock: Int?) -> Bool {
  every cell in 0..scan.cells.size {
    if is_open_floor(scan, crack_cm, cell) and cleaned.cells.get(cell) != :free {
      dock != cell and every step: Step {
        if not step.is_diagonal() and scan.shape.neighbor(cell, step) is some(next) {
          cleaned.cells.get(next) != :free
        }
      }
    }
  }
}

pub fn clean(scan: Grid, settings: Settings, dock: Int? = none) -> Grid {
  claim is_faithful(scan, result)
  claim keeps_open_floor(scan, result, settings.crack_cm, dock)

  swept = repaired(scan, speck_repairs(scan, settings.speck_cells))
  sealed = repaired(swept, crack_repairs(swept, settings.crack_cm))
  repaired(sealed, stray_floor_repairs(sealed, settings.speck_cells, dock))
}

type Repair = keep | sweep | seal | forget

// The searches below only propose repairs, and this table decides what each may do.
table after_repair(cell: Cell, repair: Repair) -> Cell {
  :blocked          | :sweep  => :free
  :free             | :seal   => :blocked
  :free or :blocked | :forget => :unexplored
  _                 | _       => cell
}

fn repaired(grid: Grid, repairs: [Repair]) -> Grid {
  require repairs.size == grid.cells.size
  claim is_faithful(grid, result)
  claim every at, cell in grid.cells { result.cells[at] == after_repair(cell, repairs[at]) }

  cells = List.filled_by(grid.cells.size, at => after_repair(grid.cells[at], repairs[at]))
  Grid { shape: grid.shape, cell_cm: grid.cell_cm, cells }
}

fn speck_repairs(grid: Grid, most_cells: Int) -> List<Repair> {
  claim result.size == grid.cells.size
  claim every at, cell in grid.cells { cell is not :free or result[at] is :keep }

  blobs = regions.of_cells(grid.shape, :by_corners_too, at => grid.cells[at].is_obstacle())
  for_each_cell(blobs, blobs.members().map(blob => speck_repair(grid, blob, most_cells)))
}

// A speck between floor and unexplored space may be all that was seen of a wall, so it's kept.
fn speck_repair(grid: Grid, blob: [Int], most_cells: Int) -> Repair {
  if blob.size > most_cells or blob.any(at => grid.cells[at] is :locked) { return :keep }
  match (touches(grid, blob, :free), touches(grid, blob, :unexplored)) {
    (true, true) => :keep
    (true, false) => :sweep
    (false, _) => :forget
  }
}

// Gives each cell its region's repair.
fn for_each_cell(parts: Regions, repairs: [Repair]) -> List<Repair> {
  parts.labels.map(label => if label is some(part) { repairs[part] } else { :keep })
}

spec fn seals_only_cracks(repairs: [Repair], grid: Grid, crack_cm: Int) -> Bool {
  repairs.size == grid.cells.size and every at, repair in repairs {
    repair is :keep or (repair is :seal and is_in_crack(grid, crack_cm, at))
  }
}

// A crack is a short run of floor, across or down, that has an obstacle at each end.
fn crack_repairs(grid: Grid, crack_cm: CrackCm) -> List<Repair> {
  claim seals_only_cracks(result, grid, crack_cm)

  var repairs = List.filled(grid.cells.size, Repair.keep)
  for at, cell in grid.cells {
    if not cell.is_obstacle() { continue }
    (x, y) = (grid.shape.column(at), grid.shape.row(at))
    seal_crack_from(edit repairs, grid, crack_cm, x, y, :east)
    seal_crack_from(edit repairs, grid, crack_cm, x, y, :south)
  }

  repairs
}

fn seal_crack_from(
  edit repairs: List<Repair>,
  grid: Grid,
  crack_cm: CrackCm,
  x: Int,
  y: Int,
  step: Step,
) {
  proved require grid.at(x, y).is_obstacle() and step is :east | :south
  proved require seals_only_cracks(repairs, grid, crack_cm)
  claim seals_only_cracks(repairs, grid, crack_cm)

  var gap = 0
  while (gap + 1) * grid.cell_cm <= crack_cm
      and grid.at(x + (gap + 1) * step.dx, y + (gap + 1) * step.dy) is :free {
    invariant 0 <= gap and gap * grid.cell_cm <= crack_cm

    gap += 1
  }

  if not grid.at(x + (gap + 1) * step.dx, y + (gap + 1) * step.dy).is_obstacle() { return }
  for n in 1..=gap {
    inside = grid.shape.cell_at(x + n * step.dx, y + n * step.dy) else panic("it's free")
    prove has_obstacles_at(grid, inside, n, gap + 1 - n)
    repairs[inside] = :seal
  }
}

// Scraps of floor come from beams that went through a wall or glanced off a mirror. The floor that
// the dock stands on is real, however small it is.
fn stray_floor_repairs(grid: Grid, most_cells: Int, dock: Int?) -> List<Repair> {
  claim result.size == grid.cells.size
  claim every at, cell in grid.cells {
    if cell is not :free or dock == at { result[at] is :keep }
  }

  claim every at, cell in grid.cells {
    every step: Step {
      if not step.is_diagonal() and grid.shape.neighbor(at, step) is some(next) {
        cell is not :free or grid.cells[next] is not :free or result[next] == result[at]
      }
    }
  }

  parts = regions.of_cells(grid.shape, :by_sides, at => grid.cells[at] is :free)
  var repairs = parts.members().map(part => scrap_repair(grid, part, most_cells))
  if dock is some(at) and parts.labels.get(at) is some(some(part)) { repairs[part] = :keep }
  for_each_cell(parts, repairs)
}

fn scrap_repair(grid: Grid, part: [Int], most_cells: Int) -> Repair {
  if part.size > most_cells { return :keep }
  if touches(grid, part, :unexplored) { :forget } else { :seal }
}

fn touches(grid: Grid, cells: [Int], wanted: Cell) -> Bool {
  cells.any(at => {
    (x, y) = (grid.shape.column(at), grid.shape.row(at))
    Step.all.any(step => grid.at(x + step.dx, y + step.dy) == wanted)
  })
}

// What cleanup did to one cell, all told.
pub type Change = unchanged | swept | sealed | forgotten

pub table change_between(before: Cell, after: Cell) -> Change {
  :blocked          | :free       => :swept
  :free             | :blocked    => :sealed
  :free or :blocked | :unexplored => :forgotten
  _                 | _           => :unchanged
}
