import ./helpers { grid_of, letters }

fn drawn(rows: [Text], dock: Int?, zones: [Int]) -> List<Text> {
  rooms = Rooms(Floor(grid_of(rows), dock), zones)
  letters(rooms.floor.grid.shape, rooms.parts.labels)
}

test "a zone that's in two parts becomes two rooms, and shut-off floor gets none" {
  expect drawn(["....#.."], 0, [5, 6, 5, 5, 5, 5, 5]) == ["abcc..."]
}

test "floor that's only met at a corner isn't reachable" {
  expect drawn([".#", "#."], 0, [0, 0, 0, 0]) == ["a.", ".."]
}

test "a missing dock goes in the largest part, and a buried one on the nearest floor" {
  expect Floor(grid_of([".##..."]), none).dock == 4
  expect Floor(grid_of([".##..."]), 1).dock == 0
  expect Floor(grid_of([".##..."]), 2).dock == 3
  expect drawn(["#?"], 0, [0, 0]) == [".."]
}
