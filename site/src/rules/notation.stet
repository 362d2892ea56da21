// What a grid's text means, as README.md gives it. Only claims use this, and it shares no code with
// the reader or the writer, apart from the guess at whether rows are numbers.
import ./grid { Cell, Grid }
import ./grid_text { has_numbers }

pub spec fn symbol_means(symbol: u8) -> Cell? {
  if symbol == '.' or symbol == 'D' or symbol == '0' { return Cell.free }
  if symbol == '#' or symbol == '1' { return Cell.blocked }
  if symbol == '?' or symbol == ' ' { return Cell.unexplored }
  if symbol == 'L' { Cell.locked } else { none }
}

pub spec fn number_means(word: [u8]) -> Cell? {
  number = try parsed_int(word)
  if number == 0 or 2 <= number <= 25 { return Cell.free }
  if number == 1 or 65 <= number <= 100 { return Cell.blocked }
  if -1 <= number <= 100 { Cell.unexplored } else { none }
}

// What each symbol or number of a row stands for, or none where it's a mistake.
pub spec fn row_means(row: Str, is_numeric: Bool) -> [Cell?] {
  if not is_numeric { return row.bytes.map(symbol_means) }
  spaced = row.bytes.replace(",", " ").replace("[", " ").replace("]", " ")
  spaced.word_list().map(word => number_means(word))
}

// The grid has every cell of the rows in its place, and is unexplored past the end of a short row.
pub spec fn rows_mean(rows: [Text], grid: Grid) -> Bool {
  is_numeric = rows.any(row => has_numbers(row))
  rows.size == grid.shape.height
    and (any row in rows { row_means(row, is_numeric).size == grid.shape.width })
    and every y, row in rows { is_row_of(grid, y, row_means(row, is_numeric)) }
}

pub spec fn is_row_of(grid: Grid, y: Int, cells: [Cell?]) -> Bool {
  cells.size <= grid.shape.width and every x in 0..grid.shape.width {
    some(grid.at(x, y)) == if x < cells.size { cells[x] } else { some(Cell.unexplored) }
  }
}

pub spec fn is_correction(line: Str) -> Bool {
  line.starts_with("furniture") or line.starts_with("join") or line.starts_with("divide")
}

pub spec fn is_above_rows(line: Str) -> Bool {
  line.size == 0
    or line.starts_with("cell")
    or line.starts_with("room")
    or line.starts_with("dock")
    or is_correction(line)
}

// What follows the word "cell".
pub spec fn scale_means(text: [u8]) -> Int? {
  parsed_int((if text.ends_with("cm") { text[..text.size - 2] } else { text }).trim())
}

// The last line that gives a scale is the one that counts.
pub spec fn scale_of(headings: [Text]) -> Int? {
  last = headings.last() else return 5
  if last.starts_with("cell") {
    scale_means(last.bytes[4..])
  } else {
    scale_of(headings[..headings.size - 1])
  }
}

// The rows start at the first line that isn't blank, a scale, a name, the dock's place or a
// correction.
pub spec fn lines_mean(lines: [Text], grid: Grid) -> Bool {
  first = lines.size - grid.shape.height
  first >= 0
    and (every line in lines[..first] { is_above_rows(line) })
    and not is_above_rows(lines[first])
    and scale_of(lines[..first]) == grid.cell_cm
    and rows_mean(lines[first..], grid)
}

pub spec fn text_means(text: Str, grid: Grid) -> Bool {
  lines_mean(text.trim_end().lines().map(line => Text(line.trim_end())), grid)
}

// The row has a symbol for each of the grid's cells at that height, and uses no digit or space.
pub spec fn row_shows(row: Str, grid: Grid, y: Int) -> Bool {
  row.size == grid.shape.width and every x, symbol in row.bytes {
    symbol is '.' | '#' | '?' | 'L' | 'D' and symbol_means(symbol) == grid.at(x, y)
  }
}

pub spec fn rows_show(rows: [Text], grid: Grid) -> Bool {
  rows.size == grid.shape.height and every y, row in rows { row_shows(row, grid, y) }
}
