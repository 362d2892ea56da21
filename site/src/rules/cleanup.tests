import graph
import ./drawn
import ./grid_text { rows_of }
import ./helpers { grid_of }

fn cleaned(rows: [Text], speck_cells: Int = 0, crack_cm: Int = 0) -> List<Text> {
  rows_of(clean(grid_of(rows), Settings { speck_cells, crack_cm }))
}

test "specks up to the chosen size are swept off the floor" {
  rows: List<Text> = [".........", ".#..#..#.", "..#.#....", "....#....", "........."]
  expect cleaned(rows, speck_cells: 0) == rows
  expect cleaned(rows, speck_cells: 2)
    == [".........", "....#....", "....#....", "....#....", "........."]
}

test "a speck is kept if it's locked, touches a locked wall or borders the unknown" {
  rows: List<Text> = ["..........", ".L..L#..#?", ".........."]
  expect cleaned(rows, speck_cells: 5) == rows
}

test "specks and scraps of floor in unexplored space are forgotten" {
  expect cleaned(["??????", "?#??.?", "??????"], speck_cells: 1) == ["??????", "??????", "??????"]
}

test "a scrap of floor inside a wall is filled" {
  expect cleaned(["###", "#.#", "###"], speck_cells: 1) == ["###", "###", "###"]
}

test "cracks up to the chosen width are sealed, but not unexplored ones" {
  expect cleaned(["#.#..L.#?#"], crack_cm: 10) == ["###..L##?#"]
  expect cleaned(["#.#..L.#?#"], crack_cm: 9) == ["#.#..L.#?#"]
  expect cleaned(["#", ".", "#", "."], crack_cm: 10) == ["#", "#", "#", "."]
  expect rows_of(clean(grid_of(["#..#...#"], cell_cm: 5), Settings { speck_cells: 0 }))
    == ["####...#"]
}

// Doors are judged on the cleaned grid, so sweeping away a real obstacle would make a false one.
test "only an obstacle that's as small as a speck becomes floor" (seed: u32) {
  study = drawn.study(seed)
  scan = study.home.grid
  result = clean(scan, study.settings)
  for at, cell in scan.cells {
    if cell is :free or result.cells[at] is not :free { continue }
    blob = graph.reachable([at], from => {
      around = Step.all.filter_map(step => scan.shape.neighbor(from, step))
      around.filter(next => scan.cells[next] is not :free)
    })

    expect blob.size <= study.settings.speck_cells
    expect blob.keys().all(part => scan.cells[part] is :blocked)
  }
}
