import ./helpers { floor_with_island, grid_of, two_rooms }

fn passages_in(grid: Grid, settings: Settings = Settings {}) -> List<Passage> {
  no_marks = List.filled(grid.cells.size, false)
  found = islands.find(grid, Frame(0.0), settings.furniture_cm, no_marks)
  survey(grid, found, Frame(0.0), settings).passages
}

fn verdicts(grid: Grid, settings: Settings) -> List<Verdict> {
  passages_in(grid, settings).map(passage => passage.verdict)
}

test "a doorway is measured, and cut from one jamb to the other" {
  [doorway] = passages_in(grid_of(two_rooms(8))) else panic("there's one doorway")
  expect (doorway.width_cm, doorway.side_cm, doorway.verdict) == (80, 200, :cut)
  expect doorway.cells.sorted() == List.filled_by(8, n => (6 + n) * 43 + 21)
}

test "a passage is left open if it's too wide, or if the floor doesn't widen enough beyond it" {
  grid = grid_of(two_rooms(10))
  expect verdicts(grid, Settings { doorway_cm: 100, widening_percent: 100 }) == [:cut]
  expect verdicts(grid, Settings { doorway_cm: 99 }) == [:too_wide]
  expect verdicts(grid, Settings { widening_percent: 110 }) == [:no_widening]
}

test "the gaps round an island are doorways only if it counts as a wall" {
  grid = floor_with_island().grid
  expect verdicts(grid, Settings { furniture_cm: 90 }) == []
  expect verdicts(grid, Settings { furniture_cm: 80 }) == [:cut, :cut]
  expect verdicts(grid, Settings { furniture_cm: 80, doorway_cm: 50 }) == [:too_wide, :way_round]
}
