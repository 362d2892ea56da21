import ./grid { Cell }
import ./helpers { grid_of }
import ./shape { Shape }

test "each edge knows what's beyond it" {
  [first, _] =
    rings(grid_of(["#??", "#.."]), [none, none, none, none, 0, 1]) else panic("there are two rooms")
  expect first.edges.map(edge => edge.beyond) == [:room(1), :unexplored, :wall, :unexplored]
}

test "a room's rings are closed, and hold exactly its cells" (labels: [Bool?; 20]) {
  grid = Grid {
    shape: Shape { width: 5, height: 4 },
    cell_cm: 5,
    cells: List.filled(20, Cell.free),
  }

  rooms: List<Int?> = labels.map(label => label.map(is_second => if is_second { 1 } else { 0 }))
  var areas = [0.0, 0.0]
  for ring in rings(grid, rooms) {
    for at, edge in ring.edges {
      expect edge.end == ring.edges[(at + 1) % ring.edges.size].start
    }

    areas[ring.room] += area_inside(ring.edges.map(edge => edge.start))
  }

  for room in 0..2 {
    expect areas[room] == F64(rooms.count(label => label == room))
  }
}
