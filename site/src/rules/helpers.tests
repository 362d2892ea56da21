import ./grid { Cell, Grid }
import ./grid_text
import ./home { Home }
import ./openings { Opening }
import ./shape { Shape }

pub fn grid_of(rows: [Text], cell_cm: Int = 10) -> Grid {
  text = "cell {cell_cm} cm\n" + rows.join("\n")
  home = grid_text.read(text) catch problem { panic("{problem.explain()}") }
  home.grid
}

// Draws a letter for each label, and a dot where there's none.
pub fn letters(shape: Shape, labels: [Int?]) -> List<Text> {
  var rows = List.filled(shape.height, Text(""))
  for cell, label in labels {
    rows[shape.row(cell)].push(if label is some(n) { u8(97 + n) } else { '.' })
  }

  rows
}

// Two rooms of 2 by 2 meters, side by side. The wall between them has a gap, which starts 50 cm
// down.
pub fn two_rooms(gap_cells: Int) -> List<Text> {
  List.filled_by(22, y => {
    if y == 0 or y == 21 { return "#".repeat(43) }
    "#" + ".".repeat(20) + (if 6 <= y < 6 + gap_cells { "." } else { "#" }) + ".".repeat(20) + "#"
  })
}

// A room of 2 by 3.05 meters in cells of 5 cm, with a wall round it and the dock near the top.
pub fn box_home() -> Home {
  walls = grid_of(List.filled(63, "#".repeat(42)), cell_cm: 5)
  Home { grid: with_box(walls, (1, 41), (1, 62), :free), dock: 10 * 42 + 20 }
}

// The box has a wall along row 31, apart from the doorway, which starts at column 16.
pub fn divided_box(doorway: Str) -> Home {
  var home = box_home()
  home.grid = with_box(home.grid, (0, 42), (31, 32), :blocked)
  for index, symbol in doorway.bytes {
    if symbol == '.' { home.grid.cells[31 * 42 + 16 + index] = :free }
  }

  home
}

// The box has a locked wall along row 31, apart from each gap, from its first column to its last.
pub fn box_with_gaps(gaps: [(Int, Int)]) -> Home {
  var home = box_home()
  home.grid = with_box(home.grid, (1, 41), (31, 32), :locked)
  for (first, last) in gaps {
    home.grid = with_box(home.grid, (first, last + 1), (31, 32), :free)
  }

  home
}

// The box has a doorway of 1 m in row 31, with a chair in the middle of it.
pub fn box_with_chair() -> Home {
  wall = with_box(box_home().grid, (1, 41), (31, 32), :blocked)
  doorway = with_box(wall, (11, 31), (31, 32), :free)
  Home { ..box_home(), grid: with_box(doorway, (19, 22), (30, 33), :blocked) }
}

pub fn with_box(take grid: Grid, columns: (Int, Int), rows: (Int, Int), cell: Cell) -> Grid {
  for y in rows.0..rows.1 {
    for x in columns.0..columns.1 { grid.cells[y * grid.shape.width + x] = cell }
  }

  grid
}

// Returns none if the opening isn't one of this room's.
pub fn other_side(opening: Opening, room: Int) -> Int? {
  if room == opening.from { opening.to } else if room == opening.to { opening.from } else { none }
}

// The home with these lines above its rows.
pub fn with_lines(home: Home, lines: Str) -> Home {
  grid_text.read(lines + "\n" + grid_text.write(home)) catch problem {
    panic("{problem.explain()}")
  }
}

// The box has a bed against its left wall, in rows 24 to 39. The robot saw only its edges.
pub fn box_with_bed(last_column: Int) -> Home {
  bed = with_box(box_home().grid, (1, last_column + 1), (24, 40), :blocked)
  Home { ..box_home(), grid: with_box(bed, (1, last_column), (25, 39), :unexplored) }
}
