import ./blueprint { Blueprint }
import ./helpers { bare_floor, grid_of, with_block }

fn islands_in(grid: Grid, degrees: F64, furniture_cm: Int) -> List<Island> {
  find(grid, Frame(degrees), furniture_cm, List.filled(grid.cells.size, false)).all
}

test "each kind of island is told apart" {
  grid = grid_of([
    "###############",
    "..............#",
    ".###..?..L#...#",
    ".#?#..........#",
    ".###.#........#",
    "..............#",
    ".##########...#",
    "..............#",
    ".############.#",
    "..............#",
  ])
  found = islands_in(grid, 0.0, 110).map(it => (it.kind, it.length_cm, it.depth_cm))
  expect found == [
    (:outer, 150, 100), (:furniture, 30, 30), (:blind_spot, 10, 10), (:locked, 20, 10),
    (:furniture, 10, 10), (:partition, 100, 10), (:partition, 120, 10),
  ]
  expect islands_in(grid, 0.0, 30)[1].kind is :furniture
  expect islands_in(grid, 0.0, 29)[1].kind is :too_long
}

test "a thin strip is too long only if it would be no wall were it allowed to be that long" {
  (strip, kind) = each(
    ("#########", Kind.too_long),
    ("##########", Kind.partition),
    ("??????????", Kind.too_long),
  )
  floor = ".".repeat(strip.size + 2)
  expect islands_in(grid_of([floor, ".{strip}.", floor]), 0.0, 80).map(it => it.kind) == [kind]
}

test "furniture is measured along the walls, and not along the grid" {
  drawing = Blueprint {
    width: 400.0,
    height: 300.0,
    degrees: 30.0,
    noise: 0.0,
    floors: [:box(0.0, 0.0, 400.0, 300.0)],
    furniture: [:box(100.0, 100.0, 300.0, 180.0)],
  }

  sofa = islands_in(drawing.scan(), 30.0, 220)[1]
  expect 200 <= sofa.length_cm <= 205 and 80 <= sofa.depth_cm <= 85
}

test "a corner of wall between two doorways isn't furniture, though a solid box of its size is" {
  box = with_block(bare_floor(16, 16), (2, 13), (2, 13))
  corner = with_block(box, (4, 13), (2, 11), cell: :free)
  expect islands_in(box.grid, 0.0, 220)[0].kind is :furniture
  expect islands_in(corner.grid, 0.0, 220)[0].kind is :partition
}
