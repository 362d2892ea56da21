// The last stage, which draws a straight outline round each room and its furniture.
import ./islands { Islands }
import ./point { Frame, Point }
import ./rooms { Rooms }
import ./straighten { Corner, straighten }
import ./trace { Beyond }
import ./zones { grow }

// The first ring goes round the room, and any others go round the walls and unexplored patches in
// it.
pub data Outline { rings: List<List<Corner>> = [] }

pub fn of(rooms: Rooms, islands: Islands, frame: Frame, tolerance_cm: Int) -> List<Outline> {
  grid = rooms.floor.grid
  furnished = grow(grid.shape, rooms.parts.labels, cell => islands.is_furniture(cell))
  var outlines = List.filled(rooms.count(), Outline {})
  for ring in trace.rings(grid, furnished) {
    outlines[ring.room].rings.push(
      straighten(ring.edges, frame, F64(tolerance_cm) / F64(grid.cell_cm))
    )
  }

  outlines
}

// The unbroken stretches of the outline that have this beyond them, each as a line of points.
pub fn Outline.stretches(self, beyond: Beyond) -> List<List<Point>> {
  var found = List<List<Point>>()
  for ring in @rings {
    first = ring.find_where(corner => corner.beyond != beyond) else 0
    var line = List<Point>()
    for n in 0..=ring.size {
      corner = ring[(first + n) % ring.size]
      if corner.beyond == beyond or not line.is_empty() { line.push(corner.at) }
      if (corner.beyond != beyond or n == ring.size) and not line.is_empty() {
        found.push(line.take())
      }
    }
  }

  found
}
