// Runs all the stages, and keeps what each one found.
import graph
import ./boxes
import ./cleanup { is_faithful, keeps_open_floor }
import ./corrected { Corrected }
import ./correction { Correction, Corrections, Outcome, Refusal, max_corrections }
import ./direction { Direction }
import ./doors
import ./floor { Floor }
import ./gaps { are_complete }
import ./grid { Grid }
import ./ground { Grounds }
import ./home { Home }
import ./islands { Islands }
import ./names { PlacedPin }
import ./openings { Opening, gaps_of }
import ./outlines { Outline }
import ./passages { Passage }
import ./point { Frame, Point, center_of }
import ./regions { Regions }
import ./rooms { Rooms }
import ./settings { Settings }
import ./shape { side_steps }
import ./space { Space, measure_space }
import ./spots { Spot }
import ./zones

// `heart` is a roomy cell near the middle. A room `is_linked` if doors lead to it from the dock's
// room.
pub data Room {
  cell_count: Int,
  heart: Int,
  pins: List<PlacedPin>,
  door_count: Int,
  is_linked: Bool,
}

// A room's number is its place in `names`, `details` and `outlines`. `as_cut` has the rooms that
// the stages made, before any join or divide. `merged` has the groups of pins that have shared a
// room ever since then, and `divided` has the spots where divides made border.
pub data Plan {
  scan: Grid,
  settings: Settings,
  direction: Direction,
  degrees: F64,
  islands: Islands,
  widths_cm: List<Int>,
  passages: List<Passage>,
  as_cut: Regions,
  outcomes: List<Outcome>,
  pins: List<PlacedPin>,
  merged: List<List<PlacedPin>>,
  divided: Set<Spot>,
  rooms: Rooms,
  space: Space,
  names: List<Text>,
  details: List<Room>,
  openings: List<Opening>,
  outlines: List<Outline>,
}

pub fn convert(home: Home, settings: Settings) -> Plan {
  claim result.scan == home.grid and identical(result.settings, settings)
  claim is_faithful(home.grid, result.rooms.floor.grid)
  claim keeps_open_floor(home.grid, result.rooms.floor.grid, settings.crack_cm, home.dock)
  claim identical(result.space, measure_space(result.rooms))
  claim every gap in gaps_of(result.openings) {
    gap.is_safe(result.grounds(), settings.robot_cm)
      and gap.is_true_to_span(home.grid.cell_cm, result.divided, settings.robot_cm)
  }

  claim are_complete(gaps_of(result.openings), result.grounds(), settings.robot_cm)

  // Each gap that's found is in exactly one opening.
  claim is_permutation(
    gaps_of(result.openings),
    doors.find(result.grounds(), result.divided, settings.robot_cm),
  )

  claim result.names.size == result.rooms.count()
  claim every later in 0..result.names.size {
    every earlier in 0..later { result.names[earlier] != result.names[later] }
  }

  // The rooms are those that can be reached from the home's own dock, if it's on the floor.
  claim if home.dock is some(dock) and result.rooms.floor.grid.cells.get(dock) == :free {
    result.rooms.floor.dock == dock
  }

  // No room takes in a cell that was scanned as unexplored or as a locked wall.
  claim every at, cell in home.grid.cells {
    if cell is :unexplored | :locked { result.rooms.of(at) is none }
  }

  // The cleaned grid and the reachable floor owe nothing to the corrections.
  claim identical(result.rooms.floor, find_floor(home.grid, home.dock, settings))

  floor = find_floor(home.grid, home.dock, settings)
  found_direction = direction.find(floor.grid)
  degrees = settings.wall_degrees else found_direction.degrees
  is_marked = boxes.marks(home.corrections, floor.grid, Frame(degrees))
  found_islands = islands.find(floor.grid, Frame(degrees), settings.furniture_cm, is_marked)
  survey = passages.survey(floor.grid, found_islands, Frame(degrees), settings)
  zoned = zones.cut_floor(floor, survey.passages, settings.smallest_room_m2)
  cut_rooms = Rooms(floor, zoned.of)
  as_cut = copy cut_rooms.parts
  pins = names.placed(home.pins, cut_rooms, found_islands)
  Corrected { rooms: found_rooms, outcomes, merged, divided } =
    take corrected.apply_all(cut_rooms, home.corrections, pins, Frame(degrees))
  space = measure_space(found_rooms)
  gaps = doors.find(Grounds(found_rooms, home.grid, space), divided, settings.robot_cm)
  found_openings = openings.gather(gaps, home.grid.cell_cm)
  Plan {
    scan: home.grid,
    settings,
    direction: found_direction,
    degrees,
    islands: found_islands,
    widths_cm: survey.widths_cm,
    passages: zoned.passages,
    as_cut,
    outcomes,
    pins,
    merged,
    divided,
    names: names.for_rooms(found_rooms, pins),
    details: describe(found_rooms, pins, survey.widths_cm, found_openings),
    outlines: outlines.of(found_rooms, found_islands, Frame(degrees), settings.tolerance_cm),
    rooms: found_rooms,
    space,
    openings: found_openings,
  }
}

// Whatever corrections a home has, its plan has the same grids, and the same cells in some room.
pub proof fn corrections_keep_the_floor(home: Home, others: Corrections, settings: Settings) {
  claim if convert(home, settings) returns plan
      and convert(Home { ..home, corrections: others }, settings) returns other {
    plan.scan == other.scan
      and plan.rooms.floor.grid == other.rooms.floor.grid
      and every cell in 0..home.grid.cells.size {
        (plan.rooms.of(cell) is none) == (other.rooms.of(cell) is none)
      }
  }
}

fn find_floor(scan: Grid, dock: Int?, settings: Settings) -> Floor {
  cleaned = cleanup.clean(scan, settings, dock: dock)
  Floor(cleaned, dock_after_cleanup(scan, dock, cleaned))
}

// A dock that's been sealed in comes out over the floor that was scanned, since the nearest free
// cell may be behind a wall.
fn dock_after_cleanup(scan: Grid, given: Int?, cleaned: Grid) -> Int? {
  claim if given is some(dock) and cleaned.cells.get(dock) == :free { result == dock }

  dock = try given
  if cleaned.cells.get(dock) == :free { return dock }
  way_out = graph.first_reachable(
    [dock],
    cell => cleaned.cells[cell] is :free,
    cell => {
      beside = side_steps.filter_map(step => scan.shape.neighbor(cell, step))
      beside.filter(next => scan.cells[next] is :free)
    },
  )

  way_out else dock
}

fn describe(rooms: Rooms, pins: [PlacedPin], widths_cm: [Int], openings: [Opening]) -> List<Room> {
  members = rooms.parts.members()
  pins_inside = names.pins_by_room(rooms, pins)
  behind = behind_doors(rooms, openings)
  linked = linked_rooms(rooms, behind)
  List.filled_by(rooms.count(), room => Room {
    cell_count: members[room].size,
    heart: heart_of(rooms.floor.grid, members[room], widths_cm),
    pins: pins_inside[room],
    door_count: behind[room].size,
    is_linked: linked.has(room),
  })
}

// For each room, the one that's behind each of its doors.
fn behind_doors(rooms: Rooms, openings: [Opening]) -> List<List<Int>> {
  var behind = List.filled(rooms.count(), List<Int>())
  for opening in openings {
    if not opening.is_door() { continue }
    behind[opening.from].push(opening.to)
    behind[opening.to].push(opening.from)
  }

  behind
}

fn linked_rooms(rooms: Rooms, behind: [List<Int>]) -> Set<Int> {
  dock = rooms.floor.dock else return Set()
  start = rooms.of(dock) else panic("the dock is reachable, so it's in a room")
  graph.reachable([start], room => behind[room])
}

pub fn heart_of(grid: Grid, cells: [Int], widths_cm: [Int]) -> Int {
  var sum = Point { x: 0.0, y: 0.0 }, widest = 0
  for cell in cells {
    sum = sum.plus(center_of(grid.shape, cell))
    widest = max(widest, widths_cm[cell])
  }

  middle = sum.times(1.0 / F64(cells.size))
  roomy = cells.filter(cell => 4 * widths_cm[cell] >= 3 * widest)
  roomy.min_by(cell => center_of(grid.shape, cell).distance_to(middle))
    else panic("a room has cells")
}

pub fn Plan.cleaned(self) -> read Grid { @rooms.floor.grid }

pub fn Plan.grounds(self) -> Grounds { Grounds(@rooms, @scan, @space) }

pub fn Plan.area_m2(self, room: Int) -> F64 { @scan.square_meters(@details[room].cell_count) }

pub fn Plan.total_m2(self) -> F64 { @scan.square_meters(@details.sum(room => room.cell_count)) }

pub fn Plan.doors(self) -> List<Opening> { @openings.filter(opening => opening.is_door()) }

// Fails unless there's room for one more correction, and this one would be applied.
pub fn Plan.check_new(self, correction: Correction) {
  if @outcomes.size >= max_corrections { fail Refusal.too_many }
  var tried = copy @rooms
  match corrected.apply(edit tried, correction, Frame(@degrees)) {
    :applied => {}
    :not_needed => fail Refusal.not_needed
    :not_applied(reason) => fail Refusal.not_applied(reason)
  }
}

// Whether joins have done away with most of the border that this cut made. Its ends don't decide
// that, since they may touch another cut.
pub fn Plan.overrules(self, passage: Passage) -> Bool {
  if passage.verdict is not :cut { return false }
  var sides = 0, joined = 0
  for cell in passage.cells {
    here = @as_cut.labels[cell] else continue
    for step in side_steps {
      next = @scan.shape.neighbor(cell, step) else continue
      if (@as_cut.labels[next] else continue) == here { continue }
      sides += 1
      if @rooms.of(next) == @rooms.of(cell) { joined += 1 }
    }
  }

  2 * joined > sides
}

// Returns none for a cell that's in no room, or isn't on this grid at all.
pub fn Plan.room_at(self, cell: Int) -> Int? { try @rooms.parts.labels.get(cell) }

pub fn Plan.name_at(self, cell: Int) -> Text? { @names[try @room_at(cell)] }
