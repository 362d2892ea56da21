// The part of stage 6, Rooms, that draws a straight outline round each room and its furniture.
import ./drift
import ./grid { Grid }
import ./islands { Islands }
import ./locks
import ./point { Frame, Point }
import ./rooms { Rooms }
import ./straighten { Corner, straighten }
import ./tangles { Dot }
import ./trace { Beyond, Edge }
import ./zones { grow }

// The first ring goes round the room, and any others go round the walls and unexplored patches in
// it.
pub data Outline { rings: List<List<Corner>> = [] }

pub fn of(rooms: Rooms, islands: Islands, frame: Frame, tolerance_cm: Int) -> List<Outline> {
  grid = rooms.floor.grid

  // Unexplored cells are furniture's inside only where obstacles shut them off from the floor, or
  // they've been marked.
  exposed = grow(
    grid.shape,
    rooms.parts.labels,
    cell => islands.is_furniture(cell) and grid.cells[cell] is :unexplored,
  )
  furnished = grow(
    grid.shape,
    rooms.parts.labels,
    cell => islands.is_furniture(cell) and (exposed[cell] is none or islands.is_marked[cell]),
  )
  var traced = List.filled(rooms.count(), List<List<Edge>>())
  for ring in take trace.rings(grid, furnished) { traced[ring.room].push(ring.edges) }
  traced.map(rings => draw(rings, frame, F64(tolerance_cm) / F64(grid.cell_cm), grid))
}

// No part of a ring is further from its cells' edges than this many times the tolerance, nor any of
// them from it. Straightening drops a corner that's chipped by up to as much.
const most_drift = 4.0

// Straightening only proposes a ring. One that's tangled or has drifted is tried again with less
// tolerance, and in the end with none, which follows the cells exactly.
fn draw(traced: [List<Edge>], frame: Frame, tolerance: F64, grid: Grid) -> Outline {
  (leeway, cell_cm) = (most_drift * tolerance, grid.cell_cm)
  var drafts = traced.map(edges => draft(edges, frame, tolerance, leeway, grid))
  loop {
    dots = drafts.map(it => it.corners.map(corner => Dot(corner.at, cell_cm)))

    // An exact ring may touch itself where two cells meet at a corner, but it never crosses.
    tangled = tangles.find(dots, 10 * cell_cm).keys().filter(ring => drafts[ring].tolerance > 0.0)
    if tangled.is_empty() { return Outline { rings: drafts.map(it => it.corners) } }
    for ring in tangled {
      drafts[ring] = draft(traced[ring], frame, tightened(drafts[ring].tolerance), leeway, grid)
    }
  }
}

data Draft { corners: List<Corner>, tolerance: F64 }

fn draft(edges: [Edge], frame: Frame, tolerance: F64, leeway: F64, grid: Grid) -> Draft {
  corners = to_millimeters(straighten(edges, frame, tolerance), grid.cell_cm)
  if tolerance == 0.0 { return Draft { corners, tolerance } }
  if is_near(corners, edges, leeway) {
    swallowed = locks.swallowed(grid, corners, edges)
    if swallowed.is_empty() { return Draft { corners, tolerance } }
    held = locks.holding(edges.list(), grid, swallowed)
    if round_locks(held, frame, tolerance, leeway, grid) is some(kept) {
      return Draft { corners: kept, tolerance }
    }
  }

  draft(edges, frame, tightened(tolerance), leeway, grid)
}

const most_tries = 7

// Two cells that meet at a corner need this much between the sides that go round them.
const least_margin = 0.1

// Holds the ring to more and more of its edges, until it's sound and swallows no locked cell. That
// changes it only near those cells, where less tolerance would make all of its walls ragged.
fn round_locks(
  take edges: List<Edge>,
  frame: Frame,
  tolerance: F64,
  leeway: F64,
  grid: Grid,
) -> List<Corner>? {
  var margin = 0.0
  for _ in 0..most_tries {
    corners = to_millimeters(straighten(edges, frame, tolerance, margin: margin), grid.cell_cm)
    if is_tangled(corners, grid.cell_cm) or not is_near(corners, edges, leeway) {
      (edges, margin) = (locks.holding_more(edges), least_margin)
      continue
    }

    swallowed = locks.swallowed(grid, corners, edges)
    if swallowed.is_empty() { return corners }
    held = locks.holding(edges, grid, swallowed)
    edges = if held == edges { locks.holding_more(edges) } else { held }
  }

  none
}

fn is_near(corners: [Corner], edges: [Edge], leeway: F64) -> Bool {
  drift.are_near(corners.map(it => it.at), edges.map(it => it.start), leeway)
}

fn is_tangled(corners: [Corner], cell_cm: Int) -> Bool {
  not tangles.find([corners.map(corner => Dot(corner.at, cell_cm))], 10 * cell_cm).is_empty()
}

// Half a cell would straighten next to nothing.
fn tightened(tolerance: F64) -> F64 {
  if tolerance > 1.0 { tolerance / 2.0 } else { 0.0 }
}

// Moves each corner to the nearest millimeter, and drops any side that has no length there.
fn to_millimeters(corners: [Corner], cell_cm: Int) -> List<Corner> {
  dots = corners.map(corner => Dot(corner.at, cell_cm))
  var kept = List<Corner>()
  for index, dot in dots {
    if dot == dots[(index + 1) % dots.size] { continue }
    at = Point { x: F64(dot.x) / F64(10 * cell_cm), y: F64(dot.y) / F64(10 * cell_cm) }
    kept.push(Corner { at, beyond: corners[index].beyond })
  }

  kept
}

// The unbroken stretches of the outline that have this beyond them, each as a line of points.
pub fn Outline.stretches(self, beyond: Beyond) -> List<List<Point>> {
  var found = List<List<Point>>()
  for ring in @rings {
    first = ring.find_where(corner => corner.beyond != beyond) else 0
    var line = List<Point>()
    for n in 0..=ring.size {
      corner = ring[(first + n) % ring.size]
      if corner.beyond == beyond or not line.is_empty() { line.push(corner.at) }
      if (corner.beyond != beyond or n == ring.size) and not line.is_empty() {
        found.push(line.take())
      }
    }
  }

  found
}
