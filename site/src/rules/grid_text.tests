import ./drawn

test "symbols are read, and short rows end in unexplored cells" {
  home = read("\ncell 10 cm\r\n #L\r\n.D\r\n?\r\n\r\n")
  expect rows_of(home.grid) == ["?#L", "..?", "???"]
  expect home.grid.cell_cm == 10 and home.dock == 4
}

test "occupancy numbers are read, and a doubtful one isn't floor" {
  expect rows_of(read("[[-1, 0, 100],\n [25, 26, 65]]").grid) == ["?.#", ".?#"]
  expect rows_of(read("1 0 1\n0\t0\t1").grid) == ["#.#", "..#"]
  expect rows_of(read("cell 20 cm\n101\n001").grid) == ["#.#", "..#"]
}

test "names are read and written with their cells" {
  text = "cell 5 cm\nroom 1 0 Dr. D's den\nroom 0 1 Hall\n..\n.D\n"
  expect read(text).pins == [Pin { cell: 1, name: "Dr. D's den" }, Pin { cell: 2, name: "Hall" }]
  expect write(read(text)) == text
  expect read("room 2 0 Porch\n..") fails :bad_pin(1)
  expect read("\nroom 0 0\n..") fails :bad_pin(2)
}

test "a mistake is reported with its place" {
  expect read(" \n") fails :empty
  expect read("cell 5 cm") fails :empty
  expect read("cell 1 cm\n.") fails :bad_scale(1)
  expect read("\n..\n.é") fails :bad_symbol(3, 2, "é")
  expect read("0, 0\n0, 101") fails :bad_number(2, "101")
  expect read("D.\n.D") fails :second_dock(2)
  expect read("dock 0 0\n.D") fails :second_dock(2)
  expect read("dock 0 0\ndock 1 0\n..") fails :second_dock(2)
  expect read("\ndock 2 0\n..") fails :bad_dock(2)
}

test "the largest grid is read, and one more row or column is refused" {
  row = ".".repeat(400) + "\n"
  expect read(row.repeat(400)).grid.cells.size == 160_000
  expect read(row.repeat(401)) fails :too_large
  expect read("." + row) fails :too_large
}

test "what's written reads back" (cells: [Cell; 12], cell_cm: CellCm) {
  grid = Grid { shape: Shape { width: 4, height: 3 }, cell_cm, cells: cells.list() }
  expect read(write(Home { grid })) == Home { grid }
  for dock in 0..12 {
    home = Home { grid, dock, pins: [Pin { cell: 11 - dock, name: "D" }] }
    expect read(write(home)) == home
  }
}

test "any text is read or refused" (text: Text) {
  _ = read(text) catch problem { expect not problem.explain().is_empty() }
}

test "every occupancy number is read, in each layout that tools print" {
  (open, between, close) = each(("", " ", ""), ("", "\t", "\r"), ("[", ", ", "],"), ("", ",", ""))
  numbers = List.filled_by(102, n => "{n - 1}")
  expected = "?.#" + ".".repeat(24) + "?".repeat(39) + "#".repeat(36)
  expect rows_of(read("{open}{numbers.join(between)}{close}\n").grid) == [expected]
  expect read("0{between}-2") fails :bad_number(1, "-2")
}

test "numbers that leave no doubt are read" {
  expect rows_of(read("10, 11\n0, 100").grid) == ["..", ".#"]
  expect rows_of(read("10 11\n-1 100").grid) == ["..", "?#"]
  expect rows_of(read("100,0,,\n100,0,0,").grid) == ["#.?", "#.."]
  expect rows_of(read("[0, 100,\n 100, 0]").grid) == [".#", "#."]
  expect rows_of(read("\t0 100\n\t100 0").grid) == [".#", "#."]
}

test "walls with a space between them aren't taken for the number 11" {
  expect read("11 11\n10 01") fails :doubtful(1, :may_be_symbols)
}

test "the numbers after a blank one don't slide into its place" {
  expect read("100,,0\n100,0,0") fails :doubtful(1, :blank_number)
  expect read("100\t0\n\t0") fails :doubtful(2, :blank_number)
}

test "lists that aren't one to a line aren't taken for rows" {
  expect read("[[100, 100], [0, 0]]") fails :doubtful(1, :not_one_row)
  expect read("[[0 0 0\n  0 100]\n [0 0 0\n  0 100]]") fails :doubtful(1, :not_one_row)
}

// A row is wrapped after `wrap` cells, and `lines` goes between two rows.
table Layout | cells: Str | unexplored: Str | lines: Str | wrap: Int | is_listed: Bool
    | must_read: Bool {
  bits       | ""    | "?"  | "\n"    | 9 | false | true
  spaces     | " "   | "-1" | "\n"    | 9 | false | true
  commas     | ","   | "-1" | "\n"    | 9 | false | true
  tabs       | "\t"  | "-1" | "\n"    | 9 | false | true
  json       | ", "  | "-1" | ",\n\t" | 9 | true  | true
  numpy      | "   " | "-1" | "\n "   | 9 | true  | true
  gappy_bits | ""    | " "  | "\n"    | 9 | false | false
  gappy_csv  | ", "  | ""   | "\n"    | 9 | false | false
  gappy_tabs | "\t"  | ""   | "\n"    | 9 | false | false
  long_json  | ","   | "-1" | ","     | 9 | true  | false
  wide_numpy | " "   | "-1" | "\n "   | 3 | true  | false
}

fn Layout.print(self, rows: [Text]) -> Text {
  wall = if @cells.is_empty() { "1" } else { "100" }
  printed = rows.map(row => {
    words: List<Text> = row.bytes.map(symbol => match symbol {
      '.' => "0"
      '#' => wall
      else => @unexplored
    })

    line = words.chunks(@wrap).map(part => part.join(@cells)).join("\n  ")
    if @is_listed { "[{line}]" } else { line }
  })

  if @is_listed { "[{printed.join(@lines)}]" } else { printed.join(@lines) }
}

// Each row ends in a wall, so that the grid's size shows even where unexplored cells are blank.
test "a grid in any layout is read cell for cell, or refused if that can't be done" {
  layout = Layout.all[each(0..Layout.all.size)]
  rows = List.filled_by(27, n => [n / 9, n / 3 % 3, n % 3].map(i => ".#?"[i..i + 1]).join("") + "#")
  for top in rows {
    for bottom in rows {
      text = layout.print([top, bottom])

      // These can't be told from numbers, which is what README.md says that they are.
      if layout is :gappy_bits and text.words().list().all(word => word is "0" | "1") { continue }
      home = read(text) catch _ {
        expect not layout.must_read
        continue
      }

      expect rows_of(home.grid) == [top, bottom]
    }
  }
}

test "a dock that stands on a speck is still there when the scan is pasted back" {
  home = Home { grid: read("...\n.#.\n...").grid, dock: 4 }
  expect read(write(home)) == home
}

const all_kinds = "furniture 1 0 2 1\njoin 0 1 0 1\ndivide 2 1 0 0\njoin 0 0 1 0\n"

test "corrections are read in order, whatever is between them, and are written above the rows" {
  home = read(all_kinds.replace("divide ", "room 0 0 Den\n\ndivide\t ") + "..#\n?L.")
  expect home.corrections.map(it => (it.kind, it.from, it.to))
    == [(:furniture, 1, 5), (:join, 3, 3), (:divide, 5, 0), (:join, 0, 1)]
  expect write(home) == "cell 5 cm\nroom 0 0 Den\n" + all_kinds + "..#\n?L.\n"
  expect read(all_kinds + "0 0 100\n-1 100 0").corrections == home.corrections
}

test "a correction that's malformed or off the grid is refused, with its line" {
  kind = Kind.all[each(0..3)]
  rest = each(
    "",
    " 0 0 1",
    " 0 0 1 1 1",
    " 0 0 1 x",
    " 0 0 1 0.5",
    "0 0 1 1",
    "s 0 0 1 1",
    " 0,0 1,1",
    " 3 0 0 0",
    " 0 2 0 0",
    " 0 0 3 0",
    " 0 0 0 2",
    " -1 1 0 0",
    " 0 0 0 99999999999999999999",
  )
  expect read("cell 5 cm\n\n{kind.name}{rest}\n...\n...") fails :bad_correction(3, kind)
}

test "a correction below the rows is refused too" {
  expect read("...\njoin 0 0 1 0") fails :bad_symbol(2, 1, "j")
}

test "a home has a hundred corrections at most" {
  expect read("join 0 0 1 0\n".repeat(100) + "..").corrections.size == 100
  expect read("\n" + "join 0 0 1 0\n".repeat(101) + "..") fails :too_many_corrections(102)
}

test "any home's corrections are read back as they were written" (seed: u32) {
  home = drawn.corrected_study(seed).home
  expect read(write(home)) == home
}
