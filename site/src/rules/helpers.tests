import ./grid { Cell, Grid }
import ./grid_text
import ./home { Home }
import ./names { Pin }
import ./openings { Opening }
import ./shape { Shape }

pub fn grid_of(rows: [Text], cell_cm: Int = 10) -> Grid {
  text = "cell {cell_cm} cm\n" + rows.join("\n")
  home = grid_text.read(text) catch problem { panic("{problem.explain()}") }
  home.grid
}

// Draws a letter for each label, and a dot where there's none.
pub fn letters(shape: Shape, labels: [Int?]) -> List<Text> {
  var rows = List.filled(shape.height, Text(""))
  for cell, label in labels {
    rows[shape.row(cell)].push(if label is some(n) { u8(97 + n) } else { '.' })
  }

  rows
}

// Two rooms of 2 by 2 meters, side by side. The wall between them has a gap, which starts 50 cm
// down.
pub fn two_rooms(gap_cells: Int) -> List<Text> {
  List.filled_by(22, y => {
    if y == 0 or y == 21 { return "#".repeat(43) }
    "#" + ".".repeat(20) + (if 6 <= y < 6 + gap_cells { "." } else { "#" }) + ".".repeat(20) + "#"
  })
}

// A room in cells of 5 cm, with the dock at 20, 10. Its size counts the wall round it.
pub fn box_of(columns: Int, rows: Int) -> Home {
  walls = grid_of(List.filled(rows, "#".repeat(columns)), cell_cm: 5)
  Home { grid: with_box(walls, (1, columns - 1), (1, rows - 1), :free), dock: 10 * columns + 20 }
}

// A room of 2 by 3.05 meters.
pub fn box_home() -> Home { box_of(42, 63) }

// Blocks the cells from the first column and row to the last.
pub fn with_block(home: Home, columns: (Int, Int), rows: (Int, Int)) -> Home {
  grid = with_box(home.grid, (columns.0, columns.1 + 1), (rows.0, rows.1 + 1), :blocked)
  Home { ..home, grid }
}

// Puts a wall right across the home, apart from the doorway's columns.
pub fn with_wall(home: Home, rows: (Int, Int), doorway: (Int, Int)) -> Home {
  left = with_block(home, (0, doorway.0 - 1), rows)
  with_block(left, (doorway.1 + 1, home.grid.shape.width - 1), rows)
}

// Three rooms from top to bottom, with good doors. A cabinet takes up these columns of the hall.
pub fn hall_with_cabinet(columns: (Int, Int)) -> Home {
  rooms = with_wall(with_wall(box_of(42, 143), (41, 41), (13, 28)), (101, 101), (13, 28))
  with_block(rooms, columns, (64, 78))
}

// The cabinet leaves 20 cm on each side.
pub fn blocked_hall() -> Home { hall_with_cabinet((5, 36)) }

pub fn upside_down(home: Home) -> Home {
  (grid, shape) = (home.grid, home.grid.shape)
  Home {
    grid: Grid {
      ..grid,
      cells: List.filled_by(shape.size(), at => grid.cells[flipped(shape, at)]),
    },
    dock: home.dock.map(dock => flipped(shape, dock)),
    pins: home.pins.map(pin => Pin { ..pin, cell: flipped(shape, pin.cell) }),
  }
}

fn flipped(shape: Shape, cell: Int) -> Int {
  (shape.height - 1 - shape.row(cell)) * shape.width + shape.column(cell)
}

// The box has a wall along row 31, apart from the doorway, which starts at column 16.
pub fn divided_box(doorway: Str) -> Home {
  var home = box_home()
  home.grid = with_box(home.grid, (0, 42), (31, 32), :blocked)
  for index, symbol in doorway.bytes {
    if symbol == '.' { home.grid.cells[31 * 42 + 16 + index] = :free }
  }

  home
}

// The box has a locked wall along row 31, apart from each gap, from its first column to its last.
pub fn box_with_gaps(gaps: [(Int, Int)]) -> Home {
  var home = box_home()
  home.grid = with_box(home.grid, (1, 41), (31, 32), :locked)
  for (first, last) in gaps {
    home.grid = with_box(home.grid, (first, last + 1), (31, 32), :free)
  }

  home
}

// The box has a doorway of 1 m in row 31, with a chair in the middle of it.
pub fn box_with_chair() -> Home {
  wall = with_box(box_home().grid, (1, 41), (31, 32), :blocked)
  doorway = with_box(wall, (11, 31), (31, 32), :free)
  Home { ..box_home(), grid: with_box(doorway, (19, 22), (30, 33), :blocked) }
}

pub fn with_box(take grid: Grid, columns: (Int, Int), rows: (Int, Int), cell: Cell) -> Grid {
  for y in rows.0..rows.1 {
    for x in columns.0..columns.1 { grid.cells[y * grid.shape.width + x] = cell }
  }

  grid
}

// Returns none if the opening isn't one of this room's.
pub fn other_side(opening: Opening, room: Int) -> Int? {
  if room == opening.from { opening.to } else if room == opening.to { opening.from } else { none }
}

// The home with these lines above its rows.
pub fn with_lines(home: Home, lines: Str) -> Home {
  grid_text.read(lines + "\n" + grid_text.write(home)) catch problem {
    panic("{problem.explain()}")
  }
}

// The box has a bed against its left wall, in rows 24 to 39. The robot saw only its edges.
pub fn box_with_bed(last_column: Int) -> Home {
  bed = with_box(box_home().grid, (1, last_column + 1), (24, 40), :blocked)
  Home { ..box_home(), grid: with_box(bed, (1, last_column), (25, 39), :unexplored) }
}
