// The part of stage 6, Rooms, that draws a straight outline round each room and its furniture.
import ./drift
import ./grid { Grid }
import ./islands { Islands }
import ./locks
import ./point { Frame, Point }
import ./rooms { Rooms }
import ./straighten { Corner, straighten }
import ./tangles { Dot }
import ./trace { Beyond, Edge }
import ./zones { grow }

// The first ring goes round the room, and any others go round the walls and unexplored patches in
// it.
pub data Outline { rings: List<List<Corner>> = [] }

pub fn of(rooms: Rooms, islands: Islands, frame: Frame, tolerance_cm: Int) -> List<Outline> {
  grid = rooms.floor.grid

  // Unexplored cells are furniture's inside only where obstacles shut them off from the floor, or
  // they've been marked.
  exposed = grow(
    grid.shape,
    rooms.parts.labels,
    cell => islands.is_furniture(cell) and grid.cells[cell] is :unexplored,
  )
  furnished = grow(
    grid.shape,
    rooms.parts.labels,
    cell => islands.is_furniture(cell) and (exposed[cell] is none or islands.is_marked[cell]),
  )
  var traced = List.filled(rooms.count(), List<List<Edge>>())
  for ring in take trace.rings(grid, furnished) { traced[ring.room].push(ring.edges) }
  tolerance = F64(tolerance_cm) / F64(grid.cell_cm)
  pen = Pen { grid, frame, tolerance, leeway: most_drift * tolerance }
  traced.map(rings => draw(rings, pen))
}

// No part of a ring is further from its cells' edges than this many times the tolerance, nor any of
// them from it. Straightening drops a corner that's chipped by up to as much.
const most_drift = 4.0

// How a ring is drawn. It's straightened by `tolerance`, and may drift by `leeway`, both in cells.
data Pen { grid: read Grid, frame: Frame, tolerance: F64, leeway: F64 }

// It follows the cells' edges, so what it draws needs no check.
fn Pen.is_exact(self) -> Bool { @tolerance == 0.0 }

// Half a cell would straighten next to nothing.
fn Pen.tighten(edit self) {
  @tolerance = if @tolerance > 1.0 { @tolerance / 2.0 } else { 0.0 }
}

// Straightening only proposes a ring. One that fails a check is drawn again with a tighter pen, and
// in the end with an exact one.
fn draw(traced: [List<Edge>], first_pen: Pen) -> Outline {
  var pens = List.filled(traced.size, first_pen), rings = List.filled(traced.size, List<Corner>())
  var waiting = List.filled_by(traced.size, ring => ring)
  while not waiting.is_empty() {
    var failed = List<Int>()
    for ring in waiting {
      rings[ring] = pens[ring].try_ring(traced[ring]) else {
        failed.push(ring)
        continue
      }
    }

    // Rings can tangle with each other, so that check waits until they've all been drawn. An exact
    // one may touch itself where two cells meet at a corner, but it never crosses.
    if failed.is_empty() {
      failed = first_pen.tangled(rings).filter(ring => not pens[ring].is_exact())
    }

    for ring in failed { pens[ring].tighten() }
    waiting = failed
  }

  Outline { rings }
}

// Returns none if the ring drifts, or can't be kept off the locked cells.
fn Pen.try_ring(self, edges: [Edge]) -> List<Corner>? {
  corners = @straightened(edges)
  if @is_exact() { return corners }
  if not @is_near(corners, edges) { return none }
  @clear_of_locks(corners, edges)
}

// Each try straightens the whole ring again, and some rings never come right, so there has to be a
// limit. The number only trades time for straight walls: most that can be mended are mended by
// then, and the rest get a tighter pen.
const most_tries = 7

// Two cells that meet at a corner need this much between the sides that go round them.
const least_margin = 0.1

// If a ring swallows locked cells, this holds it to more and more of its edges, until it's sound
// and swallows none. That changes it only near those cells, where a tighter pen would make all of
// its walls ragged.
fn Pen.clear_of_locks(self, take proposed: List<Corner>, edges: [Edge]) -> List<Corner>? {
  first_swallowed = locks.swallowed(@grid, proposed, edges)
  if first_swallowed.is_empty() { return proposed }

  var held = locks.holding(edges.list(), @grid, first_swallowed), margin = 0.0
  for _ in 0..most_tries {
    corners = @straightened(held, margin: margin)
    if not @tangled([corners]).is_empty() or not @is_near(corners, edges) {
      (held, margin) = (locks.holding_more(held), least_margin)
      continue
    }

    swallowed = locks.swallowed(@grid, corners, edges)
    if swallowed.is_empty() { return corners }
    more = locks.holding(held, @grid, swallowed)
    held = if more == held { locks.holding_more(held) } else { more }
  }

  none
}

fn Pen.straightened(self, edges: [Edge], margin: F64 = 0.0) -> List<Corner> {
  to_millimeters(straighten(edges, @frame, @tolerance, margin: margin), @grid.cell_cm)
}

fn Pen.is_near(self, corners: [Corner], edges: [Edge]) -> Bool {
  drift.are_near(corners.map(it => it.at), edges.map(it => it.start), @leeway)
}

// The places in `rings` of those that are tangled, with themselves or each other.
fn Pen.tangled(self, rings: [List<Corner>]) -> List<Int> {
  dots = rings.map(ring => ring.map(corner => Dot(corner.at, @grid.cell_cm)))
  tangles.find(dots, 10 * @grid.cell_cm).keys()
}

// Moves each corner to the nearest millimeter, and drops any side that has no length there.
fn to_millimeters(corners: [Corner], cell_cm: Int) -> List<Corner> {
  dots = corners.map(corner => Dot(corner.at, cell_cm))
  var kept = List<Corner>()
  for index, dot in dots {
    if dot == dots[(index + 1) % dots.size] { continue }
    at = Point { x: F64(dot.x) / F64(10 * cell_cm), y: F64(dot.y) / F64(10 * cell_cm) }
    kept.push(Corner { at, beyond: corners[index].beyond })
  }

  kept
}

// The unbroken stretches of the outline that have this beyond them, each as a line of points.
pub fn Outline.stretches(self, beyond: Beyond) -> List<List<Point>> {
  var found = List<List<Point>>()
  for ring in @rings {
    first = ring.find_where(corner => corner.beyond != beyond) else 0
    var line = List<Point>()
    for n in 0..=ring.size {
      corner = ring[(first + n) % ring.size]
      if corner.beyond == beyond or not line.is_empty() { line.push(corner.at) }
      if (corner.beyond != beyond or n == ring.size) and not line.is_empty() {
        found.push(line.take())
      }
    }
  }

  found
}
