// Homes that are drawn at random, for the tests of rules that have to hold on every grid.
import random { Rng }
import ./correction { Correction, Kind }
import ./grid { Cell, CellCm, Grid }
import ./home { Home }
import ./names { Pin }
import ./point { Frame, Point, center_of }
import ./settings { Settings }
import ./shape { Shape, Step }
import ./study { Study }

// A home of any cell size, with its walls at any angle, and settings to convert it with.
pub fn study(seed: Int) -> Study {
  var rng = random.new(seed)
  cell_cm = if rng.chance(0.5) { rng.between(2, 10) } else { rng.between(2, 50) }
  settings = any_settings(cell_cm, edit rng)
  robot_cells = F64(settings.robot_cm) / F64(cell_cm)
  var grid = if rng.chance(0.6) {
    floor_plan(cell_cm, robot_cells, edit rng)
  } else {
    open_floor(cell_cm, rng.between(1, 30), rng.between(1, 30))
  }

  add_clutter(edit grid, edit rng)
  dock: Int? = if rng.chance(0.8) { rng.below(grid.cells.size) } else { none }
  Study { home: Home { grid, dock }, settings }
}

// The same kind of home, with lone specks all over its floor, which cleanup will sweep away.
pub fn dusty_study(seed: Int) -> Study {
  var rng = random.new(seed), dusty = study(seed)
  edit grid = dusty.home.grid
  dust = rng.float()
  for at in 0..grid.cells.size {
    (x, y) = (grid.shape.column(at), grid.shape.row(at))
    is_clear = Step.all.all(step => grid.at(x + step.dx, y + step.dy) is :free)
    if is_clear and grid.cells[at] is :free and rng.chance(dust) { grid.cells[at] = :blocked }
  }

  dusty.settings.speck_cells = max(dusty.settings.speck_cells, 1)
  dusty
}

// The same kind of home, with names, and with corrections that may or may not apply.
pub fn corrected_study(seed: Int) -> Study {
  var rng = random.new(seed), corrected = study(seed)
  shape = corrected.home.grid.shape
  for n in 0..rng.below(5) {
    corrected.home.pins.push(Pin { cell: rng.below(shape.size()), name: "Name {n}" })
  }

  for _ in 0..rng.between(1, 10) {
    corrected.home.corrections.push(any_correction(shape, edit rng))
  }

  corrected
}

// Most divides go from one edge of the grid to the other, since a shorter one seldom parts a room.
fn any_correction(shape: Shape, edit rng: Rng) -> Correction {
  (width, size) = (shape.width, shape.size())
  kind = [Kind.furniture, Kind.join, Kind.join, Kind.divide, Kind.divide][rng.below(5)]
  (from, to) = if kind is not :divide or rng.chance(0.3) {
    (rng.below(size), rng.below(size))
  } else if rng.chance(0.5) {
    (rng.below(width), size - 1 - rng.below(width))
  } else {
    (width * rng.below(shape.height), size - 1 - width * rng.below(shape.height))
  }

  if rng.chance(0.5) {
    Correction { kind, from, to }
  } else {
    Correction { kind, from: to, to: from }
  }
}

// The robot is at most a dozen cells wide, so that a small grid has room for it.
fn any_settings(cell_cm: Int, edit rng: Rng) -> Settings {
  robot_cm = rng.between(20, (cell_cm * rng.between(2, 8)).clamp(24, 100))
  if rng.chance(0.25) { return Settings { robot_cm } }
  Settings {
    speck_cells: if rng.chance(0.7) { rng.below(5) } else { rng.below(31) },
    crack_cm: rng.below(16),
    wall_degrees: if rng.chance(0.2) { 90.0 * rng.float() - 45.0 } else { none },
    furniture_cm: rng.below(401),
    doorway_cm: rng.below(251),
    widening_percent: if rng.chance(0.7) { rng.below(30) } else { rng.below(151) },
    smallest_room_m2: if rng.chance(0.7) { 0.0 } else { 6.0 * rng.float() * rng.float() },
    tolerance_cm: rng.below(26),
    robot_cm,
  }
}

fn open_floor(cell_cm: CellCm, width: Int, height: Int) -> Grid {
  Grid { shape: Shape { width, height }, cell_cm, cells: List.filled(width * height, Cell.free) }
}

// Inner walls cross the home both ways. Their gaps are about as wide as the robot, give or take.
fn floor_plan(cell_cm: CellCm, robot_cells: F64, edit rng: Rng) -> Grid {
  var grid = open_floor(cell_cm, rng.between(24, 48), rng.between(24, 48))
  frame = Frame(if rng.chance(0.3) { 0.0 } else { 90.0 * rng.float() - 45.0 })
  half = Point { x: F64(grid.shape.width), y: F64(grid.shape.height) }.times(0.5)
  for _ in 0..rng.between(1, 3) {
    (along, across) = if rng.chance(0.5) {
      (frame.along, frame.across)
    } else {
      (frame.across, frame.along)
    }

    (offset, thickness) = (20.0 * rng.float() - 10.0, 1.0 + 2.0 * rng.float())
    gaps = List.filled_by(
      rng.between(1, 3),
      _ => (36.0 * rng.float() - 18.0, robot_cells * (0.6 + rng.float()) + rng.float()),
    )
    wall = if rng.chance(0.2) { Cell.locked } else { Cell.blocked }
    for at, edit cell in grid.cells {
      point = center_of(grid.shape, at).minus(half)
      is_in_gap = gaps.any(((middle, width)) => (point.dot(along) - middle).abs() < width / 2.0)
      if (point.dot(across) - offset).abs() < thickness / 2.0 and not is_in_gap { cell = wall }
    }
  }

  // A tilted home's corners run off the grid.
  for at, edit cell in grid.cells {
    point = frame.from_grid(center_of(grid.shape, at).minus(half))
    inside = min(half.x - point.x.abs(), half.y - point.y.abs())
    if inside < 2.0 {
      cell = if inside < 0.5 { :unexplored } else { :blocked }
    }
  }

  grid
}

const paints: List<Cell> = [:blocked, :blocked, :blocked, :unexplored, :locked, :free]

fn add_clutter(edit grid: Grid, edit rng: Rng) {
  for _ in 0..rng.below(12) {
    (left, top) = (rng.below(grid.shape.width), rng.below(grid.shape.height))
    (right, bottom) = (left + rng.between(1, 7), top + rng.between(1, 7))
    paint = paints[rng.below(paints.size)]
    for y in top..bottom {
      for x in left..right {
        if grid.shape.cell_at(x, y) is some(at) { grid.cells[at] = paint }
      }
    }
  }

  noise = [0.0, 0.0, 0.01, 0.05, 0.25][rng.below(5)]
  for edit cell in grid.cells {
    if rng.chance(noise) { cell = paints[rng.below(paints.size)] }
  }
}
