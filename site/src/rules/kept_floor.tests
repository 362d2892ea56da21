import random
import ./cleanup { clean }
import ./clearance { diameter_cm }
import ./drawn
import ./grid_text
import ./helpers { grid_of }
import ./regions { Regions }
import ./shape { Shape, side_steps }

test "the floor that the dock stands on is never dropped as a scrap" {
  for outside in ["#", "?"] {
    rows: List<Text> = [
      outside.repeat(4),
      "{outside}..{outside}",
      "{outside}..{outside}",
      outside.repeat(4),
    ]
    plan = convert(Home { grid: grid_of(rows, cell_cm: 50), dock: 5 }, Settings {})
    expect plan.total_m2() == 1.0
  }
}

// Every spot where the robot stands on free cells alone, in groups that it can drive between.
fn places(grid: Grid, robot_cm: Int) -> Regions {
  spots = Shape { width: 2 * grid.shape.width + 1, height: 2 * grid.shape.height + 1 }
  space = clearance.measure(grid.shape, cell => grid.cells[cell] is not :free)
  regions.of_cells(spots, :by_sides, at => {
    diameter_cm(space.square_at(Spot { x: spots.column(at), y: spots.row(at) }), grid.cell_cm)
      >= robot_cm
  })
}

// Sealing may fill a nook that the robot's edge could poke into, but it mustn't part any two
// places.
test "sealing cracks shuts no way that even the smallest robot could take" (seed: u32) {
  set_time_limit(120s)
  var rng = random.new(seed)
  scan = Grid { ..drawn.study(seed).home.grid, cell_cm: rng.between(2, 15) }
  sealed = clean(scan, Settings { speck_cells: 0, crack_cm: 15 })
  robot_cm = rng.between(20, 30)
  (before, after) = (places(scan, robot_cm), places(sealed, robot_cm))
  for group in before.members() {
    expect Set.of(group.filter_map(spot => after.labels[spot])).size <= 1
  }
}

test "wherever the robot can drive from the dock on the scan, it's in a room" (seed: u32) {
  set_time_limit(120s)
  study = drawn.study(seed)
  (scan, robot_cm) = (study.home.grid, study.settings.robot_cm)
  groups = places(scan, robot_cm)
  group = groups.members().first() else return
  cells = group.map(at => {
    spots = groups.groups.shape
    scan.shape.cell_at(spots.column(at) / 2, spots.row(at) / 2) else panic("it's on the grid")
  })

  plan = convert(Home { grid: scan, dock: cells[0] }, study.settings)
  expect cells.all(cell => plan.room_at(cell) is not none)
}

test "a dock in a slot that's sealed comes out on its own side of the wall" {
  home = grid_text.read("""
    cell 10 cm
    ?.......?
    ?.......?
    LLLLLLLLL
    #D......#
    #####...#
    #####...#
    #########
    """)
  plan = convert(home, Settings {})
  expect plan.rooms.floor.dock == home.grid.shape.cell_at(5, 3)
  expect plan.rooms.at(6, 4) is not none and plan.rooms.at(1, 1) is none
}

// How many steps over the scan's free cells it takes to get to each one that can be got to.
fn steps_from(scan: Grid, start: Int) -> Map<Int, Int> {
  var steps = Map<Int, Int>(), waiting = Deque<(Int, Int)>()
  waiting.push_back((start, 0))
  while waiting.pop_front() is some((cell, count)) {
    if scan.cells[cell] is not :free or steps.has(cell) { continue }
    steps[cell] = count
    for next in side_steps.filter_map(step => scan.shape.neighbor(cell, step)) {
      waiting.push_back((next, count + 1))
    }
  }

  steps
}

// The dock goes on a cell that cleanup closes if there is one, since few others would move.
test "cleanup moves a dock only over the floor, and no further than it has to" {
  set_time_limit(120s)
  var moves = 0
  for seed in 0..300 {
    study = drawn.study(seed)
    (scan, cleaned) = (study.home.grid, clean(study.home.grid, study.settings))
    floor = List.filled_by(scan.cells.size, cell => cell).filter(cell => scan.cells[cell] is :free)
    closed = floor.filter(cell => cleaned.cells[cell] is not :free)
    choices = if closed.is_empty() { floor } else { closed }
    if choices.is_empty() { continue }
    dock = choices[seed % choices.size]
    plan = convert(Home { grid: scan, dock }, study.settings)
    steps = steps_from(scan, dock)
    still_free = steps.keys().filter(cell => plan.cleaned().cells[cell] is :free)
    fewest = still_free.filter_map(cell => steps.get(cell)).min() else continue
    expect steps.get(plan.rooms.floor.dock else panic("there's floor")) == fewest
    if fewest > 0 { moves += 1 }
  }

  expect moves >= 30
}
