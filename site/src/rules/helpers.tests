// Homes and grids for the tests. A pair of columns or rows gives the first and the last, and takes
// in both.
import ./grid { Cell, Grid }
import ./grid_text
import ./home { Home }
import ./names { Pin }
import ./openings { Opening }
import ./shape { Shape }

pub fn grid_of(rows: [Text], cell_cm: Int = 10) -> Grid {
  text = "cell {cell_cm} cm\n" + rows.join("\n")
  home = grid_text.read(text) catch problem { panic("{problem.explain()}") }
  home.grid
}

// A home with just these rows, and no dock.
pub fn home_of(rows: [Text], cell_cm: Int = 10) -> Home {
  Home { grid: grid_of(rows, cell_cm: cell_cm) }
}

// Draws a letter for each label, and a dot where there's none.
pub fn letters(shape: Shape, labels: [Int?]) -> List<Text> {
  var rows = List.filled(shape.height, Text(""))
  for cell, label in labels {
    rows[shape.row(cell)].push(if label is some(n) { u8(97 + n) } else { '.' })
  }

  rows
}

// Two rooms of 2 by 2 meters, side by side. The wall between them has a gap, which starts 50 cm
// down.
pub fn two_rooms(gap_cells: Int) -> List<Text> {
  List.filled_by(22, y => {
    if y == 0 or y == 21 { return "#".repeat(43) }
    "#" + ".".repeat(20) + (if 6 <= y < 6 + gap_cells { "." } else { "#" }) + ".".repeat(20) + "#"
  })
}

// Nothing but floor, without even a wall round it.
pub fn bare_floor(columns: Int, rows: Int, cell_cm: Int = 10) -> Home {
  home_of(List.filled(rows, ".".repeat(columns)), cell_cm: cell_cm)
}

// A room in cells of 5 cm, with the dock at 20, 10. Its size counts the wall round it.
pub fn box_of(columns: Int, rows: Int) -> Home {
  solid = home_of(List.filled(rows, "#".repeat(columns)), cell_cm: 5)
  with_block(
    Home { ..solid, dock: 10 * columns + 20 },
    (1, columns - 2),
    (1, rows - 2),
    cell: :free,
  )
}

// A room of 2 by 3.05 meters.
pub fn box_home() -> Home { box_of(42, 63) }

pub fn with_block(
  take home: Home,
  columns: (Int, Int),
  rows: (Int, Int),
  cell: Cell = :blocked,
) -> Home {
  for y in rows.0..=rows.1 {
    for x in columns.0..=columns.1 { home.grid.cells[y * home.grid.shape.width + x] = cell }
  }

  home
}

// Puts a wall right across the home, apart from the doorway's columns.
pub fn with_wall(home: Home, rows: (Int, Int), doorway: (Int, Int)) -> Home {
  left = with_block(home, (0, doorway.0 - 1), rows)
  with_block(left, (doorway.1 + 1, home.grid.shape.width - 1), rows)
}

// Three rooms from top to bottom, with good doors. A cabinet takes up these columns of the hall.
pub fn hall_with_cabinet(columns: (Int, Int)) -> Home {
  rooms = with_wall(with_wall(box_of(42, 143), (41, 41), (13, 28)), (101, 101), (13, 28))
  with_block(rooms, columns, (64, 78))
}

// The cabinet leaves 20 cm on each side.
pub fn blocked_hall() -> Home { hall_with_cabinet((5, 36)) }

pub fn upside_down(home: Home) -> Home {
  (grid, shape) = (home.grid, home.grid.shape)
  Home {
    grid: Grid {
      ..grid,
      cells: List.filled_by(shape.size(), at => grid.cells[flipped(shape, at)]),
    },
    dock: home.dock.map(dock => flipped(shape, dock)),
    pins: home.pins.map(pin => Pin { ..pin, cell: flipped(shape, pin.cell) }),
  }
}

fn flipped(shape: Shape, cell: Int) -> Int {
  (shape.height - 1 - shape.row(cell)) * shape.width + shape.column(cell)
}

// The box has a wall along row 31, apart from the doorway, which starts at column 16.
pub fn divided_box(doorway: Str) -> Home {
  var home = with_block(box_home(), (0, 41), (31, 31))
  for index, symbol in doorway.bytes {
    if symbol == '.' { home.grid.cells[31 * 42 + 16 + index] = :free }
  }

  home
}

// The box has a locked wall along row 31, apart from each gap, from its first column to its last.
pub fn box_with_gaps(gaps: [(Int, Int)]) -> Home {
  var home = with_block(box_home(), (1, 40), (31, 31), cell: :locked)
  for gap in gaps { home = with_block(home, gap, (31, 31), cell: :free) }

  home
}

// The box has a doorway of 1 m in row 31, with a chair in the middle of it.
pub fn box_with_chair() -> Home {
  wall = with_block(box_home(), (1, 40), (31, 31))
  with_block(with_block(wall, (11, 30), (31, 31), cell: :free), (19, 21), (30, 32))
}

// Returns none if the opening isn't one of this room's.
pub fn other_side(opening: Opening, room: Int) -> Int? {
  if room == opening.from { opening.to } else if room == opening.to { opening.from } else { none }
}

// The home with these lines above its rows.
pub fn with_lines(home: Home, lines: Str) -> Home {
  grid_text.read(lines + "\n" + grid_text.write(home)) catch problem {
    panic("{problem.explain()}")
  }
}

// The box has a bed against its left wall, in rows 24 to 39. The robot saw only its edges.
pub fn box_with_bed(last_column: Int) -> Home {
  bed = with_block(box_home(), (1, last_column), (24, 39))
  with_block(bed, (1, last_column - 1), (25, 38), cell: :unexplored)
}

// An island of 50 by 90 cm leaves gaps of 50 and 60 cm, above it and below.
pub fn floor_with_island() -> Home { with_block(bare_floor(45, 20), (20, 24), (5, 13)) }
