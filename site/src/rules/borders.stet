// Where rooms meet.
import graph
import ./clearance { Spot }
import ./rooms { Rooms }
import ./shape { Step, side_steps }

// A stretch of border between two rooms, with the spots that lie on it.
pub data Border { from: Int, to: Int, spots: List<Spot> }

// The sides of cells that lie between two rooms, sorted into unbroken stretches.
pub fn find(rooms: Rooms) -> List<Border> {
  shape = rooms.floor.grid.shape
  var spots_between = Map<(Int, Int), Set<Spot>>()
  for cell in 0..shape.size() {
    here = rooms.of(cell) else continue
    (x, y) = (shape.column(cell), shape.row(cell))
    for step in [Step.east, Step.south] {
      there = rooms.at(x + step.dx, y + step.dy) else continue
      if there == here { continue }
      edit spots = spots_between.get_or_insert((min(here, there), max(here, there)), Set())
      for along in -1..=1 {
        spots.add(Spot {
          x: 2 * x + 1 + step.dx + along * step.dy,
          y: 2 * y + 1 + step.dy + along * step.dx,
        })
      }
    }
  }

  var found = List<Border>()
  for (from, to), spots in spots_between {
    for stretch in stretches(spots) { found.push(Border { from, to, spots: stretch }) }
  }

  found
}

fn stretches(spots: Set<Spot>) -> List<List<Spot>> {
  var found = List<List<Spot>>(), seen = Set<Spot>()
  for first in spots {
    if seen.has(first) { continue }
    stretch = graph.reachable([first], spot => {
      side_steps
        .map(step => Spot { x: spot.x + step.dx, y: spot.y + step.dy })
        .filter(next => spots.has(next))
    })

    for spot in stretch { seen.add(spot) }
    found.push(stretch.keys())
  }

  found
}
