// The first stage, which sweeps away speckles and seals cracks in walls.
import ./grid { Cell, Grid }
import ./regions
import ./settings { Settings }
import ./shape { Step }

// Cleanup finds no floor in unexplored space, and leaves the locked walls just as they were.
pub spec fn is_faithful(scan: Grid, cleaned: Grid) -> Bool {
  cleaned.shape == scan.shape and cleaned.cell_cm == scan.cell_cm and every at, cell in scan.cells {
    (cell is not :unexplored or cleaned.cells[at] is :unexplored)
      and (cell is :locked) == (cleaned.cells[at] is :locked)
  }
}

pub fn clean(scan: Grid, settings: Settings) -> Grid {
  claim is_faithful(scan, result)

  swept = repaired(scan, speck_repairs(scan, settings.speck_cells))
  sealed = repaired(swept, crack_repairs(swept, settings.crack_cm / scan.cell_cm))
  repaired(sealed, stray_floor_repairs(sealed, settings.speck_cells))
}

type Repair = keep | sweep | seal | forget

// The searches below only propose repairs, and this table decides what each may do.
table after_repair(cell: Cell, repair: Repair) -> Cell {
  :blocked          | :sweep  => :free
  :free             | :seal   => :blocked
  :free or :blocked | :forget => :unexplored
  _                 | _       => cell
}

fn repaired(grid: Grid, repairs: [Repair]) -> Grid {
  require repairs.size == grid.cells.size
  claim is_faithful(grid, result)

  cells = List.filled_by(grid.cells.size, at => after_repair(grid.cells[at], repairs[at]))
  Grid { shape: grid.shape, cell_cm: grid.cell_cm, cells }
}

// A speck between floor and unexplored space may be all that was seen of a wall, so it's kept.
fn speck_repairs(grid: Grid, most_cells: Int) -> List<Repair> {
  var repairs = List.filled(grid.cells.size, Repair.keep)
  blobs = regions.of_cells(grid.shape, :by_corners_too, at => grid.cells[at].is_obstacle())
  for blob in blobs.members() {
    if blob.size > most_cells or blob.any(at => grid.cells[at] is :locked) { continue }
    repair: Repair = match (touches(grid, blob, :free), touches(grid, blob, :unexplored)) {
      (true, true) => :keep
      (true, false) => :sweep
      (false, _) => :forget
    }

    for at in blob { repairs[at] = repair }
  }

  repairs
}

// A crack is a short run of floor, across or down, that has an obstacle at each end.
fn crack_repairs(grid: Grid, most_cells: Int) -> List<Repair> {
  var repairs = List.filled(grid.cells.size, Repair.keep)
  for at, cell in grid.cells {
    if not cell.is_obstacle() { continue }
    (x, y) = (grid.shape.column(at), grid.shape.row(at))
    for step in [Step.east, Step.south] {
      var gap = 0
      while gap < most_cells
          and grid.at(x + (gap + 1) * step.dx, y + (gap + 1) * step.dy) is :free {
        gap += 1
      }

      if not grid.at(x + (gap + 1) * step.dx, y + (gap + 1) * step.dy).is_obstacle() { continue }
      for n in 1..=gap {
        repairs[at + n * (step.dx + step.dy * grid.shape.width)] = :seal
      }
    }
  }

  repairs
}

// Scraps of floor come from beams that went through a wall or glanced off a mirror.
fn stray_floor_repairs(grid: Grid, most_cells: Int) -> List<Repair> {
  var repairs = List.filled(grid.cells.size, Repair.keep)
  for scrap in regions.of_cells(grid.shape, :by_sides, at => grid.cells[at] is :free).members() {
    if scrap.size > most_cells { continue }
    repair: Repair = if touches(grid, scrap, :unexplored) { :forget } else { :seal }
    for at in scrap { repairs[at] = repair }
  }

  repairs
}

fn touches(grid: Grid, cells: [Int], wanted: Cell) -> Bool {
  cells.any(at => {
    (x, y) = (grid.shape.column(at), grid.shape.row(at))
    Step.all.any(step => grid.at(x + step.dx, y + step.dy) == wanted)
  })
}

// What cleanup did to one cell, all told.
pub type Change = unchanged | swept | sealed | forgotten

pub table change_between(before: Cell, after: Cell) -> Change {
  :blocked          | :free       => :swept
  :free             | :blocked    => :sealed
  :free or :blocked | :unexplored => :forgotten
  _                 | _           => :unchanged
}
