import ./helpers { grid_of, letters }

fn blocked_regions(rows: [Text], joined: Joined) -> List<Text> {
  grid = grid_of(rows)
  letters(grid.shape, of_cells(grid.shape, joined, cell => grid.cells[cell] is :blocked).labels)
}

test "cells that meet at a corner are joined only if that's asked for" {
  rows: List<Text> = ["#..#", "##.#", "..#."]
  expect blocked_regions(rows, :by_sides) == ["a..b", "aa.b", "..c."]
  expect blocked_regions(rows, :by_corners_too) == ["a..a", "aa.a", "..a."]
}

test "a group that's in two parts is two regions" {
  shape = Shape { width: 5, height: 1 }
  found = find(Groups { shape, joined: :by_sides, of: [7, 7, 3, 7, none] })
  expect found.members() == [[0, 1], [2], [3]]
}
