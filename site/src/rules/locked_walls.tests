// What straightening may do to locked walls. These look only at the finished outlines.
import random { Rng }
import ./blueprint { Blueprint }
import ./brush { Stroke }
import ./drawn
import ./grid { Cell, Grid }
import ./helpers { box_home, with_block }
import ./home { Home }
import ./outlines { Outline }
import ./plan { Plan, convert }
import ./point { Frame, Point, center_of }
import ./settings { Settings }

fn is_inside(outline: Outline, point: Point) -> Bool {
  var crossings = 0
  for ring in outline.rings {
    for index, corner in ring {
      (start, end) = (corner.at, ring[(index + 1) % ring.size].at)
      if (start.x < point.x) == (end.x < point.x) { continue }
      if start.y + (end.y - start.y) * (point.x - start.x) / (end.x - start.x) < point.y {
        crossings += 1
      }
    }
  }

  crossings % 2 == 1
}

// Some of each locked cell is outside every room, or in a hole.
fn expect_locks_kept(plan: Plan) {
  offsets = [-0.45, -0.375, 0.0, 0.375, 0.45]
  for at, cell in plan.scan.cells {
    if cell is not :locked { continue }
    middle = center_of(plan.scan.shape, at)
    probes = offsets.flat_map(x => offsets.map(y => middle.plus(Point { x, y })))
    expect not plan.outlines.any(outline => probes.all(probe => is_inside(outline, probe)))
  }
}

fn with_locks(take grid: Grid, share: F64, edit rng: Rng) -> Grid {
  for edit cell in grid.cells {
    if cell is :blocked and rng.chance(share) { cell = :locked }
  }

  grid
}

test "no outline swallows a locked cell, however many of the obstacles are locked" (seed: u32) {
  set_time_limit(120s)
  var rng = random.new(seed), study = drawn.study(seed)
  for share in [0.0, 0.1, 1.0] {
    study.home.grid = with_locks(study.home.grid, share, edit rng)
    expect_locks_kept(convert(study.home, study.settings))
  }
}

test "nor does one that has taken in marked furniture, or been joined or divided" (seed: u32) {
  set_time_limit(120s)
  var rng = random.new(seed), study = drawn.corrected_study(seed)
  study.home.grid = with_locks(study.home.grid, 0.1, edit rng)
  expect_locks_kept(convert(study.home, study.settings))
}

fn tilted_room(degrees: F64, noise: F64) -> Blueprint {
  Blueprint { width: 400.0, height: 300.0, degrees, noise, floors: [:box(0.0, 0.0, 400.0, 300.0)] }
}

fn middle_of(drawing: Blueprint, grid: Grid, point: Point) -> Point {
  center_of(grid.shape, drawing.cell_at(point) else panic("it's on the grid"))
}

fn ruled(take grid: Grid, from: Point, to: Point, width: Int, cell: Cell) -> Grid {
  var stroke = Stroke(grid.shape, cell, width, from)
  stroke.rule_to(to)
  stroke.apply(edit grid)
  grid
}

// Also checks that the outline keeps the locked cells. The floor is never cut, so there's one room.
fn corners_in(grid: Grid, tolerance_cm: Int, crack_cm: Int = 10) -> List<Point> {
  plan = convert(Home { grid }, Settings { tolerance_cm, crack_cm, doorway_cm: 0 })
  expect_locks_kept(plan)
  plan.outlines[0].rings.flat_map(ring => ring.map(corner => corner.at))
}

test "a square stub on any wall keeps its own four corners, at every setting" {
  set_time_limit(120s)
  (length, width) = (each(1, 2, 3, 9), each(1, 2, 3))
  across = (20, 19 + width)
  down = (30, 29 + width)
  for (columns, rows) in [
    (across, (1, length)),
    (across, (62 - length, 61)),
    ((1, length), down),
    ((41 - length, 40), down),
  ] {
    grid = with_block(box_home(), columns, rows, cell: :locked).grid
    exact = corners_in(grid, 0)
    for tolerance_cm in 1..=25 by 3 {
      corners = corners_in(grid, tolerance_cm)
      expect corners.size == 8 and exact.all(corner => corners.has(corner))
    }
  }
}

// A stub juts from the top wall of a room with noisy walls. Either all of it is locked, or its tip.
fn expect_stub_kept(seed: Int) {
  var rng = random.new(seed)
  degrees = if rng.chance(0.3) { 0.0 } else { 90.0 * rng.float() - 45.0 }
  (drawing, width, tolerance_cm) =
    (tilted_room(degrees, 1.0), rng.between(1, 3), rng.between(10, 25))
  scan = drawing.scan()
  base = Point { x: 80.0 + 240.0 * rng.float(), y: -4.0 }
  tip = base.plus(Frame(40.0 + 100.0 * rng.float()).along.times(5.0 + 45.0 * rng.float()))
  (from, to) = (middle_of(drawing, scan, base), middle_of(drawing, scan, tip))
  blocked = ruled(scan, from, to, width, :blocked)
  for grid in [ruled(scan, from, to, width, :locked), ruled(blocked, to, to, 1, :locked)] {
    (before, after) = (corners_in(blocked, tolerance_cm), corners_in(grid, tolerance_cm))
    expect after.count(it => it.distance_to(from) > 20.0)
      <= before.count(it => it.distance_to(from) > 20.0)
  }
}

// Drawing every ring along its cells' edges would keep every locked cell. A stub that's only
// blocked shows how straight the walls can be.
test "keeping a stub adds no corners that are more than a meter from it" {
  set_time_limit(120s)
  for seed in 0..100 { expect_stub_kept(seed) }
}

test "nor does keeping one that hangs on by a corner" {
  bumpy = with_block(box_home(), (1, 1), (30, 30))
  stub = with_block(bumpy, (20, 20), (1, 3), cell: :locked)
  grid = with_block(stub, (21, 21), (4, 6), cell: :locked).grid
  tolerance_cm = each(10..=25)
  expect corners_in(grid, tolerance_cm).count(it => it.y > 20.0) == 2
}

test "a tilted room whose walls are all locked has four corners" (seed: u32) {
  set_time_limit(120s)
  var rng = random.new(seed)
  grid = with_locks(tilted_room(90.0 * rng.float() - 45.0, 0.0).scan(), 1.0, edit rng)
  expect corners_in(grid, rng.between(10, 25)).size == 4
}

// Straightening would rather turn such a wall to run with the others, which buries one end of it.
// No cracks are sealed here, since that fills in a sharp corner and gives it another side.
test "a locked wall that's tilted against the others is one straight side" {
  set_time_limit(120s)
  for hundredths in 6..=60 by 3 {
    var grid = box_home().grid
    for at, edit cell in grid.cells {
      point = center_of(grid.shape, at)
      if point.y < 18.2 + F64(hundredths) / 100.0 * (point.x - 21.0) { cell = :locked }
    }

    for tolerance_cm in [10, 17, 25] {
      expect corners_in(grid, tolerance_cm, crack_cm: 0).size == 4
    }
  }
}

test "so is each face of one that juts far into a room" {
  set_time_limit(120s)
  for degrees in -60..=60 by 10 {
    from = Point { x: 0.5, y: 31.5 }
    to = from.plus(Frame(F64(degrees)).along.times(30.0))
    for (width, tolerance_cm) in [(1, 10), (1, 25), (3, 10), (3, 25)] {
      grid = ruled(box_home().grid, from, to, width, :locked)
      corners = corners_in(grid, tolerance_cm, crack_cm: 0)

      // Its base and its tip may each take a few corners.
      expect corners.filter(it => it.distance_to(from.halfway_to(to)) < 8.0) == []
    }
  }
}
