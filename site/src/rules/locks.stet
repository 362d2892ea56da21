// Finds the locked cells that a straightened ring has taken into its room, and holds the ring to
// the edges that are nearest to them. Lengths are in cells.
import graph
import ./grid { Grid }
import ./point { Point }
import ./shape { side_steps }
import ./straighten { Corner }
import ./trace { Edge }

// A cell is probed at four points, this far across and down it. They're short of its corners, since
// a sliver of a cell doesn't count as keeping it.
const probes = [0.125, 0.875]

// The locked cells whose probes are all between a ring and its cells' edges.
pub fn swallowed(grid: Grid, corners: [Corner], edges: [Edge]) -> List<Int> {
  var crossings = Map<(Int, Int), List<F64>>(), hits = Map<Int, Int>()
  add_crossings(edit crossings, corners.map(it => it.at))
  add_crossings(edit crossings, edges.map(it => it.start))
  for (y, _), places in crossings {
    for pair in places.sorted().chunks(2) {
      for x in floor_of(pair[0])..=floor_of(pair[1]) {
        cell = grid.shape.cell_at(x, y) else continue
        if grid.cells[cell] is not :locked { continue }
        hits.get_or_insert(cell, 0) += probes.count(probe => pair[0] < F64(x) + probe < pair[1])
      }
    }
  }

  hits.keys().filter(cell => hits.get(cell) == 4)
}

// Adds where the ring crosses each line of probes, by that line's row and its place in `probes`.
fn add_crossings(edit crossings: Map<(Int, Int), List<F64>>, ring: [Point]) {
  for index, start in ring {
    end = ring[(index + 1) % ring.size]
    for row in floor_of(min(start.y, end.y))..=floor_of(max(start.y, end.y)) {
      for line, probe in probes {
        y = F64(row) + probe
        if (start.y < y) == (end.y < y) { continue }
        x = start.x + (end.x - start.x) * (y - start.y) / (end.y - start.y)
        crossings.get_or_insert((row, line), []).push(x)
      }
    }
  }
}

fn floor_of(number: F64) -> Int { number.floor().to_int_clamped() }

// Also holds the edges that are nearest to each cell, which are its own unless it's behind other
// obstacles.
pub fn holding(take edges: List<Edge>, grid: Grid, cells: [Int]) -> List<Edge> {
  var faces = Map<(Int, Int), List<Int>>()
  for index, edge in edges {
    beyond = edge.middle_beyond()
    faces.get_or_insert((floor_of(beyond.x), floor_of(beyond.y)), []).push(index)
  }

  for cell in cells {
    nearest = graph.first_reachable(
      [(grid.shape.column(cell), grid.shape.row(cell))],
      at => faces.has(at),
      ((x, y)) => side_steps.map(step => (x + step.dx, y + step.dy)),
    ) else panic("a ring has edges")
    for index in faces.get(nearest) else panic("it was found there") { edges[index].is_held = true }
  }

  edges
}

// Also holds each edge that's next to a held one.
pub fn holding_more(edges: [Edge]) -> List<Edge> {
  List.filled_by(edges.size, index => Edge {
    ..edges[index],
    is_held: [-1, 0, 1].any(step => edges[(index + step).floor_mod(edges.size)].is_held),
  })
}
