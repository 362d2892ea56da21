// Grids as text, with a line for each row and a character for each cell. Rows may also be
// occupancy numbers, as ROS prints them. Above the rows, a line such as "cell 5 cm" gives the
// scale, and one such as "room 12 30 Kitchen" pins a name to the cell at x 12, y 30. A D is
// the dock on a free cell, and a line such as "dock 12 30" puts it on any cell. A line such
// as "join 20 10 20 50" is a correction, with the x and y of each of its cells.
import ./correction { Correction, Corrections, Kind, max_corrections }
import ./doubts { Doubt }
import ./grid { Cell, CellCm, Grid, usual_cell_cm }
import ./home { Home }
import ./names { Pin, max_name_length }
import ./notation {
  is_correction, is_row_of, number_means, row_means, row_shows, rows_mean, rows_show, scale_means,
  scale_of, symbol_means, text_means,
}
import ./round_trip { is_tidy, lines_come_back, rows_are_tidy, written_lines_mean }
import ./shape { Shape, Side, max_side }

// Lines and columns count from 1, as they do in an editor.
pub type Problem =
  | empty
  | too_large
  | bad_scale(line: Int)
  | bad_pin(line: Int)
  | bad_dock(line: Int)
  | bad_correction(line: Int, kind: Kind)
  | too_many_corrections(line: Int)
  | bad_symbol(line: Int, column: Int, symbol: Text)
  | bad_number(line: Int, word: Text)
  | doubtful(line: Int, doubt: Doubt)
  | second_dock(line: Int)

pub fn Problem.explain(self) -> Text {
  match self {
    :empty => "There's no grid here yet."
    :too_large => "A grid can have at most {max_side} rows of {max_side} cells."
    :bad_scale(line) =>
      "Line {line} should read like “cell 5 cm”, with a whole number from 2 to 50."
    :bad_pin(line) =>
      "Line {line} should read like “room 12 30 Kitchen”, with a cell of the grid and a short name."
    :bad_dock(line) => "Line {line} should read like “dock 12 30”, with a cell of the grid."
    :bad_correction(line, kind) =>
      "Line {line} should read like “{kind.name} 12 30 40 30”, with two cells of the grid."
    :too_many_corrections(line) =>
      "Line {line} is one correction too many, since a home has {max_corrections} at most."
    :bad_symbol(line, column, symbol) =>
      "Line {line}, column {column}: “{symbol}” isn't a cell. Use . # ? L or D."
    :bad_number(line, word) => "Line {line}: “{word}” isn't a number from -1 to 100."
    :doubtful(line, doubt) => "Line {line} {doubt.advice}"
    :second_dock(line) => "Line {line} has a second dock, and a home has only one."
  }
}

const dock_symbol = 'D'

// These are the thresholds of ROS's map_saver. A cell between them is too doubtful to call.
const most_for_free = 25
const least_for_blocked = 65

table symbol_for(cell: Cell) -> u8 {
  :free       => '.'
  :blocked    => '#'
  :unexplored => '?'
  :locked     => 'L'
}

fn cell_for(symbol: u8) -> Cell? {
  claim result == symbol_means(symbol)

  match symbol {
    '.' | '0' | 'D' => Cell.free
    '#' | '1' => Cell.blocked
    '?' | ' ' => Cell.unexplored
    'L' => Cell.locked
    else => none
  }
}

pub fn read(text: Str) -> Home {
  claim if succeeds { text_means(text, result.grid) }

  lines = text.trim_end().lines().map(line => Text(line.trim_end()))
  first_row = lines.find_where(line => not is_heading(line)) else fail Problem.empty
  if lines.size - first_row > max_side { fail Problem.too_large }

  cell_cm = find_scale(lines[..first_row])
  grid = read_rows(lines[first_row..], first_row + 1, cell_cm)
  Home {
    grid,
    dock: find_dock(lines, first_row, grid.shape),
    pins: read_pins(lines[..first_row], grid.shape),
    corrections: read_corrections(lines[..first_row], grid.shape),
  }
}

fn read_rows(lines: [Text], first_number: Int, cell_cm: CellCm) -> Grid {
  claim if succeeds { rows_mean(lines, result) and result.cell_cm == cell_cm }

  is_numeric = lines.any(line => has_numbers(line))
  if is_numeric and doubts.find(lines) is some((index, doubt)) {
    fail Problem.doubtful(first_number + index, doubt)
  }

  var rows = List<List<Cell>>()
  for index, line in lines {
    invariant rows.size == index and every y, row in rows {
      row.map(cell => some(cell)) == row_means(lines[y], is_numeric)
    }

    number = first_number + index
    rows.push(if is_numeric { read_numbers(line, number) } else { read_symbols(line, number) })
  }

  from_rows(rows, cell_cm)
}

fn is_heading(line: Str) -> Bool {
  line.is_empty()
    or line.starts_with("cell")
    or line.starts_with("room")
    or line.starts_with("dock")
    or correction_kind(line) is not none
}

fn correction_kind(line: Str) -> Kind? { Kind.all.first_where(kind => line.starts_with(kind.name)) }

fn find_scale(headings: [Text]) -> CellCm {
  claim if succeeds { scale_of(headings) == result }

  var cell_cm: CellCm = usual_cell_cm
  for index, line in headings {
    scale = line.strip_prefix("cell") else continue
    cell_cm = read_scale(scale) else fail Problem.bad_scale(index + 1)
  }

  cell_cm
}

fn find_dock(lines: [Text], first_row: Int, shape: Shape) -> Int? {
  var dock: Int? = none
  for index, line in lines[..first_row] {
    place = line.strip_prefix("dock") else continue
    if dock is not none { fail Problem.second_dock(index + 1) }
    dock = some(read_place(place, shape) else fail Problem.bad_dock(index + 1))
  }

  for y, line in lines[first_row..] {
    for x, symbol in line.bytes {
      if symbol != dock_symbol { continue }
      if dock is not none { fail Problem.second_dock(first_row + y + 1) }
      dock = shape.cell_at(x, y)
    }
  }

  dock
}

fn read_place(text: Str, shape: Shape) -> Int? {
  (x, some(y)) = text.trim().cut(' ') else return none
  shape.cell_at(try x.to_int(), try y.trim().to_int())
}

fn read_pins(headings: [Text], shape: Shape) -> List<Pin> {
  var pins = List<Pin>()
  for index, line in headings {
    rest = line.strip_prefix("room") else continue
    pins.push(read_pin(rest, shape) else fail Problem.bad_pin(index + 1))
  }

  pins
}

fn read_pin(text: Str, shape: Shape) -> Pin? {
  (x, some(rest)) = text.trim().cut(' ') else return none
  (y, some(name)) = rest.trim().cut(' ') else return none
  if name.trim().char_count() > max_name_length { return none }
  Pin { cell: try shape.cell_at(try x.to_int(), try y.to_int()), name: name.trim() }
}

fn read_corrections(headings: [Text], shape: Shape) -> Corrections {
  var corrections: Corrections = []
  for index, line in headings {
    kind = correction_kind(line) else continue
    found = read_correction(line, shape) else fail Problem.bad_correction(index + 1, kind)
    if corrections.size == max_corrections { fail Problem.too_many_corrections(index + 1) }
    corrections.push(found)
  }

  corrections
}

fn read_correction(line: Str, shape: Shape) -> Correction? {
  [name, from_x, from_y, to_x, to_y] = line.words().list() else return none
  Correction {
    kind: try Kind.from_name(name),
    from: try shape.cell_at(try from_x.to_int(), try from_y.to_int()),
    to: try shape.cell_at(try to_x.to_int(), try to_y.to_int()),
  }
}

// Numbers have something between them, which a row of symbols such as "0110" doesn't.
pub fn has_numbers(line: Str) -> Bool {
  words = line.trim().bytes
  words.first() is some('0'..='9' | '-' | '[') and words.any(byte => byte is ',' | ' ' | '\t' | '-')
}

fn read_scale(text: Str) -> CellCm? {
  claim if result is some(cm) { scale_means(text) == cm }

  CellCm.of(try (text.strip_suffix("cm") else text).trim().to_int())
}

fn read_symbols(line: Str, number: Int) -> List<Cell> {
  claim if succeeds { result.map(cell => some(cell)) == row_means(line, false) }

  var row = List<Cell>()
  for at, symbol in line.bytes {
    // All that came before was ASCII, so a character starts here.
    row.push(
      cell_for(symbol) else fail Problem.bad_symbol(number, at + 1, first_character(line[at..]))
    )
  }

  row
}

fn first_character(text: Str) -> Text {
  for character in text.chars { return "{character}" }
  ""
}

fn read_numbers(line: Str, number: Int) -> List<Cell> {
  claim if succeeds { result.map(cell => some(cell)) == row_means(line, true) }

  var row = List<Cell>()
  spaced = line.replace(",", " ").replace("[", " ").replace("]", " ")
  for word in spaced.words() {
    row.push(occupancy(word) else fail Problem.bad_number(number, word))
  }

  row
}

// A chance in a hundred that the cell is blocked, or -1 if it's unexplored. A lone 1 is how simpler
// tools write a wall, and mistaking a wall for floor would be the worse error.
fn occupancy(word: Str) -> Cell? {
  claim result == number_means(word.bytes)

  chance = try word.to_int()
  if chance < -1 or chance > 100 { return none }
  if chance == 1 or chance >= least_for_blocked { return Cell.blocked }
  if 0 <= chance <= most_for_free { Cell.free } else { Cell.unexplored }
}

// Short rows are filled out with unexplored cells.
fn from_rows(rows: [List<Cell>], cell_cm: CellCm) -> Grid {
  claim if succeeds {
    result.cell_cm == cell_cm and any row in rows { row.size == result.shape.width }
  }

  claim if succeeds {
    result.shape.height == rows.size
      and every y, row in rows { is_row_of(result, y, row.map(cell => some(cell))) }
  }

  longest = rows.map(row => row.size).max() else 0
  if longest == 0 { fail Problem.empty }
  width = Side.of(longest) else fail Problem.too_large
  height = Side.of(rows.size) else fail Problem.too_large
  shape = Shape { width, height }
  cells =
    List.filled_by(shape.size(), at => rows[shape.row(at)].get(shape.column(at)) else :unexplored)
  Grid { shape, cell_cm, cells }
}

pub fn rows_of(grid: Grid, dock: Int? = none) -> List<Text> {
  claim rows_show(result, grid)

  var rows = List<Text>()
  for y in 0..grid.shape.height { rows.push(row_of(grid, y, dock)) }
  rows
}

fn row_of(grid: Grid, y: Int, dock: Int?) -> Text {
  claim row_shows(result, grid, y)

  var row = Text("")
  for x in 0..grid.shape.width {
    cell = grid.at(x, y)
    is_dock = cell is :free and grid.shape.cell_at(x, y) == dock
    row.push(if is_dock { dock_symbol } else { symbol_for(cell) })
  }

  row
}

pub fn write(home: Home) -> Text {
  claim text_means(result, home.grid)

  pins = home.pins.map(pin => pin_line(home.grid.shape, pin))
  corrections = home.corrections.map(it => correction_line(home.grid.shape, it))
  headings: List<Text> = [scale_line(home.grid.cell_cm)] + dock_lines(home) + pins + corrections
  rows = rows_of(home.grid, home.dock)
  proof written_lines_mean(headings, rows, home.grid)
  proof rows_are_tidy(rows, home.grid)
  lines = headings + rows
  text = lines.join("\n") + "\n"
  proof lines_come_back(text, lines)
  text
}

fn scale_line(cell_cm: CellCm) -> Text {
  claim is_tidy(result) and result == "cell {cell_cm} cm"

  "cell {cell_cm} cm"
}

// A D would hide what the dock stands on, unless that's free.
fn dock_lines(home: Home) -> List<Text> {
  claim every line in result { is_tidy(line) and line.starts_with("dock") }

  dock = home.dock else return []
  if home.grid.cells[dock] is :free { return [] }
  ["dock {home.grid.shape.column(dock)} {home.grid.shape.row(dock)}"]
}

fn pin_line(shape: Shape, pin: Pin) -> Text {
  claim is_tidy(result) and result.starts_with("room")

  "room {shape.column(pin.cell)} {shape.row(pin.cell)} {pin.name}"
}

fn correction_line(shape: Shape, correction: Correction) -> Text {
  claim is_tidy(result) and is_correction(result)

  Correction { kind, from, to } = correction
  "{kind.name} {shape.column(from)} {shape.row(from)} {shape.column(to)} {shape.row(to)}"
}
