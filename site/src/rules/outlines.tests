import graph
import ./blueprint { Blueprint }
import ./drawn
import ./helpers { bare_floor, home_of, two_rooms, with_block }
import ./home { Home }
import ./plan { Plan, convert }
import ./point { center_of }
import ./samples { Sample }
import ./settings { Settings }
import ./shape { Shape, side_steps }
import ./study { Study }
import ./trace { area_inside }
import ./zones { labels_beside }

fn points(ring: [Corner]) -> List<(F64, F64)> { ring.map(corner => (corner.at.x, corner.at.y)) }

test "a noisy, tilted L gets its six corners, each within a cell and a half of the truth" {
  degrees = each(-31.0, 0.0, 17.0)
  drawing = Blueprint {
    width: 500.0,
    height: 400.0,
    degrees,
    floors: [:box(0.0, 0.0, 250.0, 400.0), :box(0.0, 150.0, 500.0, 400.0)],
    furniture: [:box(80.0, 200.0, 200.0, 280.0)],
  }

  plan = convert(Home { grid: drawing.scan() }, Settings {})
  [ring] = plan.outlines[0].rings else panic("furniture makes no hole")
  expect ring.size == 6 and ring.all(corner => corner.beyond is :wall)
  for (x, y) in [
    (0.0, 0.0), (250.0, 0.0), (250.0, 150.0), (500.0, 150.0), (500.0, 400.0), (0.0, 400.0),
  ] {
    truth =
      center_of(plan.scan.shape, drawing.cell_at(Point { x, y }) else panic("it's on the grid"))
    expect ring.any(corner => corner.at.distance_to(truth) < 1.5)
  }
}

test "a wall is broken by its doorway" {
  plan = convert(home_of(two_rooms(8)), Settings {})
  ends = plan.outlines[1].stretches(:room(0)).map(line => line.map(at => (at.x, at.y)))
  expect ends == [[(22.0, 14.0), (22.0, 6.0)]]
  expect plan.outlines[1].stretches(:wall).size == 1
}

test "a locked wall that stands in a room is a hole in its outline, however small it is" {
  home = with_block(bare_floor(30, 30), (4, 4), (4, 4), cell: :locked)
  plan = convert(home, Settings { tolerance_cm: 25 })
  expect plan.outlines[0].rings.size == 2
  expect points(plan.outlines[0].rings[1]).sorted()
    == [(4.0, 4.0), (4.0, 5.0), (5.0, 4.0), (5.0, 5.0)]
}

test "straightening changes the area inside a sample's outlines by less than a twentieth" {
  home = each(Sample.flat, Sample.lounge, Sample.cottage).home()
  exact = convert(home, Settings { tolerance_cm: 0 }).outlines
  for room, outline in convert(home, Settings {}).outlines {
    ratio = area_inside(outline.rings[0].map(it => it.at))
      / area_inside(exact[room].rings[0].map(it => it.at))
    expect ratio.is_near(1.0, 0.05)
  }
}

test "an unexplored patch is a hole in the outline, with no wall round it" {
  home = with_block(bare_floor(30, 30, cell_cm: 5), (9, each(9, 16)), (9, 9), cell: :unexplored)
  outline = convert(home, Settings {}).outlines[0]
  expect outline.rings.size == 2 and outline.stretches(:wall) == []
}

test "an unexplored patch is still a hole if there's a speck at its edge" {
  patch = with_block(bare_floor(60, 60, cell_cm: 5), (10, 49), (10, 49), cell: :unexplored)
  plan = convert(with_block(patch, (9, 9), (20, 20)), Settings {})
  expect plan.outlines[0].rings.size == 2
}

fn sides_of(rings: [List<Corner>]) -> List<(Point, Point)> {
  rings.flat_map(ring => List.filled_by(ring.size, n => (ring[n].at, ring[(n + 1) % ring.size].at)))
}

// Solves for where the two lines meet, and asks whether that's partway along both.
fn cross(a: (Point, Point), b: (Point, Point)) -> Bool {
  (first, second, between) = (a.1.minus(a.0), b.1.minus(b.0), b.0.minus(a.0))
  turn = first.cross(second)
  if turn.abs() < 0.000_000_001 { return false }
  [between.cross(second), between.cross(first)].all(part => 0.000_001 < part / turn < 0.999_999)
}

// How many times the sides go clockwise round the point. The page fills wherever that isn't 0.
fn turns_round(sides: [(Point, Point)], point: Point) -> Int {
  var turns = 0
  for (start, end) in sides {
    if (start.y < point.y) == (end.y < point.y) { continue }
    x = start.x + (end.x - start.x) * (point.y - start.y) / (end.y - start.y)
    if x > point.x {
      turns += if end.y > start.y { 1 } else { -1 }
    }
  }

  turns
}

// Corners are on whole millimeters, so this is off the sides that run across or down.
fn probe_in(shape: Shape, cell: Int) -> Point {
  center_of(shape, cell).plus(Point { x: 0.000_123, y: 0.000_457 })
}

fn expect_untangled(study: Study) {
  plan = convert(study.home, study.settings)
  for outline in plan.outlines {
    areas = outline.rings.map(ring => area_inside(ring.map(corner => corner.at)))
    expect areas[0] > 0.0 and areas[1..].all(area => area < 0.0)
    sides = sides_of(outline.rings)
    for index, side in sides {
      expect not sides[..index].any(earlier => cross(earlier, side))
    }

    for cell in 0..plan.scan.cells.size {
      expect turns_round(sides, probe_in(plan.scan.shape, cell)) is 0 | 1
    }
  }
}

test "no outline crosses itself, and each hole is inside its room" (seed: u32) {
  set_time_limit(120s)
  expect_untangled(drawn.study(seed))
}

// Before straightened rings were checked, about one of these in twenty was tangled.
test "nor do those of the first few hundred drawn homes" {
  set_time_limit(120s)
  for seed in 0..300 { expect_untangled(drawn.study(seed)) }
}

fn distance_to(sides: [(Point, Point)], point: Point) -> F64 {
  sides.map(side => point.distance_to_segment(side.0, side.1)).min() else panic("there are sides")
}

fn stays_within(sides: [(Point, Point)], other: [(Point, Point)], leeway: F64) -> Bool {
  sides.all(((start, end)) => {
    points = List.filled_by(8, n => start.plus(end.minus(start).times(F64(n) / 8.0)))
    points.all(point => distance_to(other, point) <= leeway + 0.000_001)
  })
}

// With no straightening an outline is its room's cells, and furniture. With some, it stays near
// that.
fn expect_near_cells(study: Study) {
  plan = convert(study.home, study.settings)
  unstraightened = convert(study.home, Settings { ..study.settings, tolerance_cm: 0 })
  leeway = 4.0 * F64(study.settings.tolerance_cm) / F64(plan.scan.cell_cm)
  for room, outline in plan.outlines {
    (sides, exact) = (sides_of(outline.rings), sides_of(unstraightened.outlines[room].rings))
    expect stays_within(sides, exact, leeway) and stays_within(exact, sides, leeway)
    for cell in 0..plan.scan.cells.size {
      point = probe_in(plan.scan.shape, cell)
      turns = turns_round(exact, point)
      expect (turns == 1) == (plan.room_at(cell) == room) or plan.islands.is_furniture(cell)
      expect turns_round(sides, point) == turns or distance_to(exact, point) <= leeway
    }
  }
}

test "an outline keeps within four times the straightening of its room's cells" (seed: u32) {
  set_time_limit(120s)
  expect_near_cells(drawn.study(seed))
}

// Before straightened rings were checked, about one of these in twenty drifted further.
test "so do those of the first few hundred drawn homes" {
  set_time_limit(120s)
  for seed in 0..300 { expect_near_cells(drawn.study(seed)) }
}

test "with any corrections, an outline is still untangled and near its room" (seed: u32) {
  set_time_limit(120s)
  expect_untangled(drawn.corrected_study(seed))
  expect_near_cells(drawn.corrected_study(seed))
}

// The unexplored cells that no obstacle parts from the rooms' floor.
fn open_unexplored(plan: Plan) -> List<Int> {
  grid = plan.cleaned()
  floor =
    List.filled_by(grid.cells.size, cell => cell).filter(cell => plan.room_at(cell) is not none)
  found = graph.reachable(floor, cell => {
    beside = side_steps.filter_map(step => grid.shape.neighbor(cell, step))
    beside.filter(next => grid.cells[next] is :unexplored)
  })

  found.keys().filter(cell => grid.cells[cell] is :unexplored)
}

// Straightening is off, since the tests above say how far that may take an outline.
test "no outline takes in unexplored space that's open to the floor" (seed: u32) {
  set_time_limit(120s)
  for nearby in 0..10 {
    study = drawn.study(Int(seed) + nearby)
    plan = convert(study.home, Settings { ..study.settings, tolerance_cm: 0 })
    sides = plan.outlines.flat_map(outline => sides_of(outline.rings))
    for cell in open_unexplored(plan) {
      expect turns_round(sides, probe_in(plan.scan.shape, cell)) == 0
    }
  }
}

test "an outline takes in each marked cell that's beside a room, and no other open space" (
  seed: u32,
) {
  set_time_limit(120s)
  study = drawn.corrected_study(seed)
  plan = convert(study.home, Settings { ..study.settings, tolerance_cm: 0 })
  (shape, sides) = (plan.scan.shape, plan.outlines.flat_map(outline => sides_of(outline.rings)))
  for cell, is_marked in plan.islands.is_marked {
    if is_marked and not labels_beside(shape, plan.rooms.parts.labels, [cell]).is_empty() {
      expect turns_round(sides, probe_in(shape, cell)) == 1
    }
  }

  for cell in open_unexplored(plan) {
    expect plan.islands.is_marked[cell] or turns_round(sides, probe_in(shape, cell)) == 0
  }
}

// Falling back to the cells' edges would pass every test above.
test "the samples' outlines are straightened to a few corners" {
  counts = [Sample.flat, Sample.lounge, Sample.cottage].map(sample => {
    convert(sample.home(), Settings {}).outlines.map(outline => outline.rings.sum(it => it.size))
  })

  expect counts == [[8, 14, 12, 26, 8, 8, 6, 8], [16, 8, 8, 6], [27, 12, 8]]
}
