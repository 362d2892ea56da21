// Homes for the tests, and ways to read what they become. A pair of columns or rows gives the first
// and the last, and takes in both.
import ./findings { Finding, about }
import ./gaps { Access }
import ./grid { Cell, Grid }
import ./grid_text
import ./home { Home }
import ./names { Pin }
import ./openings { Opening }
import ./plan { convert }
import ./settings { Settings }
import ./shape { Shape }
import ./study { Study }

pub fn grid_of(rows: [Text], cell_cm: Int = 10) -> Grid {
  text = "cell {cell_cm} cm\n" + rows.join("\n")
  home = grid_text.read(text) catch problem { panic("{problem.explain()}") }
  home.grid
}

// A home with just these rows, and no dock.
pub fn home_of(rows: [Text], cell_cm: Int = 10) -> Home {
  Home { grid: grid_of(rows, cell_cm: cell_cm) }
}

// Draws a letter for each label, and a dot where there's none.
pub fn letters(shape: Shape, labels: [Int?]) -> List<Text> {
  var rows = List.filled(shape.height, Text(""))
  for cell, label in labels {
    rows[shape.row(cell)].push(if label is some(n) { u8(97 + n) } else { '.' })
  }

  rows
}

// Two rooms of 2 by 2 meters, side by side. The wall between them has a gap, which starts 50 cm
// down.
pub fn two_rooms(gap_cells: Int) -> List<Text> {
  List.filled_by(22, y => {
    if y == 0 or y == 21 { return "#".repeat(43) }
    "#" + ".".repeat(20) + (if 6 <= y < 6 + gap_cells { "." } else { "#" }) + ".".repeat(20) + "#"
  })
}

// Nothing but floor, without even a wall round it.
pub fn bare_floor(columns: Int, rows: Int, cell_cm: Int = 10) -> Home {
  home_of(List.filled(rows, ".".repeat(columns)), cell_cm: cell_cm)
}

// A room in cells of 5 cm, with the dock at 20, 10. Its size counts the wall round it.
pub fn box_of(columns: Int, rows: Int) -> Home {
  solid = home_of(List.filled(rows, "#".repeat(columns)), cell_cm: 5)
  with_block(
    Home { ..solid, dock: 10 * columns + 20 },
    (1, columns - 2),
    (1, rows - 2),
    cell: :free,
  )
}

// A room of 2 by 3.05 meters.
pub fn box_home() -> Home { box_of(42, 63) }

pub fn with_block(
  take home: Home,
  columns: (Int, Int),
  rows: (Int, Int),
  cell: Cell = :blocked,
) -> Home {
  for y in rows.0..=rows.1 {
    for x in columns.0..=columns.1 { home.grid.cells[y * home.grid.shape.width + x] = cell }
  }

  home
}

// Puts a wall from one side of a box to the other, apart from each doorway's columns. The doorways
// are given from left to right.
pub fn with_wall(
  take home: Home,
  rows: (Int, Int),
  doorways: [(Int, Int)],
  cell: Cell = :blocked,
) -> Home {
  var start = 1
  for (first, last) in doorways {
    home = with_block(home, (start, first - 1), rows, cell: cell)
    start = last + 1
  }

  with_block(home, (start, home.grid.shape.width - 2), rows, cell: cell)
}

// The box has a wall along row 31, with a doorway of 45 cm in columns 16 to 24.
pub fn box_with_doorway() -> Home { with_wall(box_home(), (31, 31), [(16, 24)]) }

// That doorway has a speck wherever this drawing of its nine cells has a #.
pub fn box_with_specks(doorway: Str) -> Home {
  var home = box_with_doorway()
  for index, symbol in doorway.bytes {
    if symbol == '#' { home = with_block(home, (16 + index, 16 + index), (31, 31)) }
  }

  home
}

// The box has a locked wall along row 31, so that none of it is swept or taken for furniture.
pub fn box_with_gaps(gaps: [(Int, Int)]) -> Home {
  with_wall(box_home(), (31, 31), gaps, cell: :locked)
}

// The box has a doorway of 1 m in row 31, with a chair in the middle of it.
pub fn box_with_chair() -> Home {
  with_block(with_wall(box_home(), (31, 31), [(11, 30)]), (19, 21), (30, 32))
}

// The box has a bed against its left wall, in rows 24 to 39. The robot saw only its edges.
pub fn box_with_bed(last_column: Int) -> Home {
  bed = with_block(box_home(), (1, last_column), (24, 39))
  with_block(bed, (1, last_column - 1), (25, 38), cell: :unexplored)
}

// An island of 50 by 90 cm leaves gaps of 50 and 60 cm, above it and below.
pub fn floor_with_island() -> Home { with_block(bare_floor(45, 20), (20, 24), (5, 13)) }

// Three rooms from top to bottom, with good doors. A cabinet takes up these columns of the hall.
pub fn hall_with_cabinet(columns: (Int, Int)) -> Home {
  rooms = with_wall(with_wall(box_of(42, 143), (41, 41), [(13, 28)]), (101, 101), [(13, 28)])
  with_block(rooms, columns, (64, 78))
}

// The cabinet leaves 20 cm on each side.
pub fn blocked_hall() -> Home { hall_with_cabinet((5, 36)) }

pub fn upside_down(home: Home) -> Home {
  (grid, shape) = (home.grid, home.grid.shape)
  Home {
    grid: Grid {
      ..grid,
      cells: List.filled_by(shape.size(), at => grid.cells[flipped(shape, at)]),
    },
    dock: home.dock.map(dock => flipped(shape, dock)),
    pins: home.pins.map(pin => Pin { ..pin, cell: flipped(shape, pin.cell) }),
  }
}

fn flipped(shape: Shape, cell: Int) -> Int {
  (shape.height - 1 - shape.row(cell)) * shape.width + shape.column(cell)
}

// Returns none if the opening isn't one of this room's.
pub fn other_side(opening: Opening, room: Int) -> Int? {
  if room == opening.from { opening.to } else if room == opening.to { opening.from } else { none }
}

// The home with these lines above its rows.
pub fn with_lines(home: Home, lines: Str) -> Home {
  grid_text.read(lines + "\n" + grid_text.write(home)) catch problem {
    panic("{problem.explain()}")
  }
}

pub fn findings_in(study: Study) -> List<Finding> { about(convert(study.home, study.settings)) }

// The findings' titles, once the home has these lines above its rows.
pub fn titles(home: Home, lines: Str, settings: Settings = Settings {}) -> List<Text> {
  findings_in(Study { home: with_lines(home, lines), settings }).map(it => it.title)
}

pub fn only_finding(study: Study) -> Finding {
  [finding] = findings_in(study) else panic("there's one finding")
  finding
}

// Whether taking the offer of the study's one finding leaves it with none.
pub fn is_mended(take study: Study) -> Bool {
  remedy = only_finding(study).remedy else return false
  remedy.knob.turn(edit study, F64(remedy.value))
  findings_in(study).is_empty()
}

pub fn finding_with(home: Home) -> Finding { only_finding(Study { home }) }

// What the Door column of Openings should say.
pub table label_of(access: Access) -> Str {
  :door(_)    => "Yes"
  :swept      => "Swept"
  :obstructed => "Blocked"
  :too_narrow => "Narrow"
}
